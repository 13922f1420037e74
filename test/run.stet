// Takes the built program through a restriction's life, with a restart in the middle.
import io
import ./driver

fn main() {
  driver.save_desk("Cutting,0m,1m,45,50,60,55,20\n", "", "C,0m880y\n")
  driver.run([
    :see("No fresh reading from C"),
    :report("C", 56),
    :see("20 mph"),
    :press("nip"),
    :see("R1 inspected"),
  ])

  driver.run([
    :see("1 in force"),
    :report("C", 30),
    :see("can lift"),
    :press("ly"),
    :see("R1 lifted"),
  ])

  actions = io.read_text("log.csv").lines().map(line => "{line.split(',').list()[1]}").join(" ")
  if actions != "action imposed inspected lifted" { panic("the log has {actions}") }
}
