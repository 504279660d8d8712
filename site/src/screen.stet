// Which shape of room suits the window.
import ./layout { Shape }

pub var shape = shape_of_window()

fn shape_of_window() -> Shape {
  (width, height) = Window.size()

  // These are phones that either of the larger rooms would overflow.
  if 640 <= width < 1000 and height < 500 { return :sideways }
  if width < 500 and height < 780 { return :short }
  if width < 700 or height > width + 100 { :tall } else { :wide }
}

task follow_window {
  loop {
    await Window.wait_for(["resize"])
    @shape = shape_of_window()
  }
}
