// Ends the built program in each way, for the driver to check that the terminal is put back.
import io
import ./driver { Ending }

fn main() {
  driver.save_desk("Cutting,0m,1m,45,50,60,55,20\n", "", "C,0m880y\n")
  for ending in Ending.all { driver.run([:see("1 TO IMPOSE")], ending) }

  // Being stopped in the middle of the question doesn't confirm a lift.
  driver.run([:see("1 TO IMPOSE"), :press("i"), :see("R1 imposed"), :report("C", 30)])
  for ending in [Ending.ctrl_c, :sigterm] {
    driver.run([:see("can lift"), :press("l"), :see("Lift R1?")], ending)
  }

  if io.read_text("log.csv").contains("lifted") { panic("R1 was lifted") }
}
