// Runs the built program on a desk whose log is a link to another file in its folder.
import file_details
import io
import ./driver

fn main() {
  driver.save_desk("Cutting,0m,1m,45,50,60,55,20\n", "", "C,0m880y\n")
  io.save("july.csv", "time,action,number,from,to,measure\n")
  file_details.make_symlink("july.csv", "log.csv")
  driver.run([:see("1 TO IMPOSE"), :press("i"), :see("R1 imposed")])

  if not io.read_text("july.csv").contains("imposed") { panic("july.csv wasn't saved") }
}
