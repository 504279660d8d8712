// The three prizes that a finished party can win.
import ./party { Party, round_count }
import ./scoring

pub table Cherry | title: Str {
  peace          | "No arguments"
  par            | "As good as the baker"
  unaided        | "No hints"
}

pub fn Cherry.is_won(self, party: Party) -> Bool {
  // Nothing is won before the last round is served, and no prize is withheld that was earned.
  spec is_finished = party.served.size == round_count
  spec was_peaceful = every plates in party.served { scoring.gap(plates.portions()) < 3 }
  claim if self == :peace { result == (is_finished and was_peaceful) }
  claim if self == :par {
    result == (is_finished and party.grumbles() <= party.cake.par())
  }

  claim if self == :unaided { result == (is_finished and not party.had_hint) }

  party.is_over() and match self {
    :peace => not party.had_argument()
    :par => party.grumbles() <= party.cake.par()
    :unaided => not party.had_hint
  }
}

pub fn count_won(party: Party) -> Int {
  claim result
    == Int(Cherry.peace.is_won(party))
      + Int(Cherry.par.is_won(party))
      + Int(Cherry.unaided.is_won(party))

  Cherry.all.count(cherry => cherry.is_won(party))
}
