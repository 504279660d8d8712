import json
import test_tabs { BoundingBox, BrowserTab, css, wait }
import ./cakes { Cake }
import ./helpers { party_after }
import ./player { open_saved }
import ./saves { Saves }

with test_tabs

// Opens the birthday party just as the last of these guests has come.
fn open_on_phone(width: Int, height: Int, guests: Int) -> BrowserTab {
  rounds = List.filled_by(guests - 2, round => Cake.birthday.known_division(round + 2).join(" "))
  var saves = Saves()
  saves.remember(party_after(:birthday, rounds), false)
  tab = open_saved(json.encode(saves))
  tab.resize(width, height)
  tab
}

fn is_within(box: BoundingBox, width: Int, height: Int) -> Bool {
  0.0 <= box.x <= F64(width) - box.width and 0.0 <= box.y <= F64(height) - box.height
}

test "the letters on the stand can be seen on a small phone, either way up" {
  (width, height) = each((360, 640), (844, 390))
  tab = open_on_phone(width, height, 5)
  tab.press("right")
  tab.press("delete")
  wait(2s)
  controls = tab.bounding_box(css(".controls"))
  letters = tab.bounding_boxes(css(`.tile[aria-label$="stand"]`))
  expect letters.size == 6
  for letter in letters {
    expect is_within(letter, width, height) and not letter.overlaps(controls)
  }
}
