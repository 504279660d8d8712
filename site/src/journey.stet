// Which letters changed plates between two rounds.
import ./scoring

pub data Spot { guest: Int, index: Int }
pub data Handover { letter: u8, from: Spot, to: Spot }

// This goes by the words alone, as the score does, and not by which tile the player happened to
// move.
pub fn handovers(before: [Text], after: [Text]) -> List<Handover> {
  var arrivals = surplus(after, before)
  var found = List<Handover>()
  for (letter, from) in surplus(before, after) {
    at = arrivals.find_where(arrival => arrival.0 == letter) else panic("a letter has vanished")
    found.push(Handover { letter, from, to: arrivals.remove(at).1 })
  }

  found
}

// The letters that each guest has in `portions` and doesn't have in `others`.
fn surplus(portions: [Text], others: [Text]) -> List<(u8, Spot)> {
  var letters = List<(u8, Spot)>()
  for guest, word in portions {
    for index, is_unmatched in scoring.unmatched(word, others.get(guest) else "") {
      if is_unmatched { letters.push((word[index], Spot { guest, index })) }
    }
  }

  letters
}
