// Runs the built program on the odd things that a logger can leave as readings.csv.
import file_details
import ./driver

fn main() {
  driver.save_desk("Cutting,0m,1m,45,50,60,55,20\n", "", "C,0m880y\n")

  file_details.make_pipe("readings.csv", 0x180)
  driver.run([:see("Can't read readings.csv"), :press("i"), :see("R1 imposed")])
}
