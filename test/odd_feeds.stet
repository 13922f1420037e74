// Runs the built program on the odd things that a logger can leave as readings.csv.
import file_details
import io
import ./driver

fn main() {
  driver.save_desk("Cutting,0m,1m,45,50,60,55,20\n", "", "C,0m880y\n")

  file_details.make_pipe("readings.csv", 0x180)
  driver.run([:see("Can't read readings.csv"), :press("i"), :see("R1 imposed")])

  // If its file is emptied, a logger that writes on from where it was leaves a hole of zeros.
  io.remove("readings.csv")
  io.open_to_write("readings.csv").resize(600_000_000)
  driver.run([:see("1 in force"), :report("C", 56), :see("56.0")])
}
