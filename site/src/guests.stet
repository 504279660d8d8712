// The guests, in the order that they arrive.

pub table Guest | title: Str | greeting: Str               | thanks: Str            | grumble: Str {
  bear          | "Bruno"    | "I skipped lunch for this." | "Now that's a slice!"  | "Hmph. It was bigger before."
  fox           | "Fern"     | "Is that cake I smell?"     | "Exquisite, darling."  | "I was going to eat that."
  rabbit        | "Hazel"    | "Am I late? Is there cake?" | "Ooh, for me?"         | "Oh. No, it's fine. Really."
  frog          | "Pip"      | "I was just hopping by!"    | "Better than flies!"   | "I only just got that!"
  cat           | "Mabel"    | "I assume I was invited."   | "This will do nicely." | "I shall remember this."
}

pub fn name_of(guest: Int) -> Text { Guest.all[guest].title }
