// Which shape of room suits the window.
import ./layout { Shape }

pub var shape = shape_of_window()

fn shape_of_window() -> Shape {
  (width, height) = Window.size()
  if width < 700 or height > width + 100 { :tall } else { :wide }
}

task follow_window {
  loop {
    await Window.wait_for(["resize"])
    @shape = shape_of_window()
  }
}
