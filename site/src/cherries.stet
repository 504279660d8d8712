// The three prizes that a finished party can win.
import ./party { Party }

pub table Cherry | title: Str {
  peace          | "No arguments"
  par            | "As good as the baker"
  unaided        | "No hints"
}

pub fn Cherry.is_won(self, party: Party, had_hint: Bool) -> Bool {
  party.is_over() and match self {
    :peace => not party.had_argument()
    :par => party.grumbles() <= party.cake.par()
    :unaided => not had_hint
  }
}

pub fn count_won(party: Party, had_hint: Bool) -> Int {
  Cherry.all.count(cherry => cherry.is_won(party, had_hint))
}
