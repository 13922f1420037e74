// Runs the built program on 1,000 miles of line, a day's readings and a long log.
import io
import ./driver

const miles = 1000
const minutes = 24 * 60
const past_restrictions = 25_000

fn main() {
  var stretches = "", works = "", sensors = ""
  for mile in 0..miles {
    stretches.add("Mile {mile},{mile}m,{mile}m40ch,45,50,60,55,20\n")
    works.add("Tamping,{mile}m10ch,{mile}m20ch,2000-01-01,,5\n")
    sensors.add("S{mile},{mile}m20ch\n")
  }

  driver.save_desk(stretches, works, sensors)

  now = Clock.now()
  io.save_with(
    "readings.csv",
    add => for minute in reverse 0..minutes {
      at = "{now - 1m * minute}"
      for mile in 0..miles { add("{at},S{mile},51\n") }
    },
  )

  io.save_with("log.csv", add => {
    add("time,action,number,from,to,measure\n")
    for number in 1..=past_restrictions {
      add("{now},imposed,{number},0m,1m,20 mph\n{now},lifted,{number},0m,1m,20 mph\n")
    }
  })

  driver.run([
    :see("2000 TO IMPOSE"),
    :press("ini"),
    :see("R25002 imposed: 20 mph, 0m0220y–0m0440y"),
    :report("S0", 20),
    :see("can lift"),
    :press("ly"),
    :see("R25002 lifted"),
  ])

  // With the longest wait, the 51 that has just ended holds R25001 across a restart.
  policy = io.read_text("policy.json")
  io.save("policy.json", policy.replace("}", `, "cooling_margin_c": 20, "cooling_minutes": 120 }`))
  io.save("readings.csv", "")
  driver.run([:see("R25001 60 mph   0m0000y–0m0880y    wait 1")])

  // In the evening, everything on the line can be lifted.
  io.save("policy.json", policy)
  var log = io.read_text("log.csv"), readings = ""
  for mile in 0..miles {
    log.add("{Clock.now()},imposed,{25_003 + mile},{mile}m,{mile}m40ch,patrol\n")
    readings.add("{Clock.now()},S{mile},20\n")
  }

  io.save("log.csv", log)
  io.save("readings.csv", readings)
  driver.run([
    :see("1001 in force"),
    :press("a"),
    :see("993 more are left"),
    :press("y"),
    :see("P25008 and P25009 lifted."),
    :see("993 in force"),
  ])
}
