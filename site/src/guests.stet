// The guests, in the order that they arrive.

pub table Guest | title: Str {
  bear          | "Bruno"
  fox           | "Fern"
  rabbit        | "Hazel"
  frog          | "Pip"
  cat           | "Mabel"
}

pub fn name_of(guest: Int) -> Text { Guest.all[guest].title }
