// The cakes, roughly from the easiest to the hardest, and the baker's own way to divide each one.
import ./division { fewest_guests, most_guests }
import ./scoring

pub const letter_count = 18

pub type GuestCount = Int where fewest_guests <= it <= most_guests

// A cake's first two words run clockwise round its top, which is turned to hide where they begin.
pub table Cake | title: Str   | turn: Int {
  birthday     | "Birthday"   | 13
  seaside      | "Seaside"    | 4
  teatime      | "Teatime"    | 11
  garden       | "Garden"     | 6
  circus       | "Circus"     | 15
  stargazing   | "Stargazing" | 3
  concert      | "Concert"    | 14
  safari       | "Safari"     | 7
  whodunit     | "Whodunit"   | 12
  winter       | "Winter"     | 5
  halloween    | "Halloween"  | 16
  wedding      | "Wedding"    | 2
}

// The divisions for two, three, four and five guests. Each lists its words in the guests' order.
table recipe(cake: Cake) -> Str {
  :birthday   => "chocolate streamers, locate streams chore, locate stem core rash, lot stem core rash ace"
  :seaside    => "sandcastle seashore, candles ashore asset, canes shore asset lad, can sore asset lad she"
  :teatime    => "lavender shortbread, reveal shorted brand, leave short brand red, eve short bran red lad"
  :garden     => "sunflower gardeners, flower gardens nurse, flower rang sure send, flew rag sure send nor"
  :circus     => "trampoline acrobats, mortal acrobat spine, moral actor spine bat, moral act spin bat ore"
  :stargazing => "starlight telescope, slight steeple actor, sight sleep actor let, sigh sleep act let rot"
  :concert    => "orchestra conductor, carrot conduct horse, cart count horse cord, cart con horse cod rut"
  :safari     => "rhinoceros anteater, erosion neater chart, noise eater chart nor, noise ate cart nor her"
  :whodunit   => "inspector mysteries, inspect misery store, spent miser store icy, spent rim sore icy set"
  :winter     => "fireplace hibernate, pierce beneath flair, piece bent flair hare, piece bet far hare nil"
  :halloween  => "nightmare scarecrow, migrate screw anchor, grate screw acorn him, grate sew corn him car"
  :wedding    => "sweetheart marriage, heater migrate swear, eater grate swear him, ear grate wear him set"
}

pub fn Cake.known_division(self, guests: GuestCount) -> List<Text> {
  var portions = List<Text>()
  for word in recipe(self).split(',').list()[guests - fewest_guests].words() { portions.push(word) }
  portions
}

// The letters as they're iced, clockwise from the top.
pub fn Cake.letters(self) -> Text {
  ring = @known_division(fewest_guests).join("")
  "{ring[@turn..]}{ring[..@turn]}"
}

// What the baker's divisions cost in the round for this many guests.
pub fn Cake.bakers_grumbles(self, guests: GuestCount) -> Int {
  before = if guests == fewest_guests { List<Text>() } else { @known_division(guests - 1) }
  scoring.grumbles(before, @known_division(guests))
}

// The score to match.
pub fn Cake.par(self) -> Int {
  var total = 0
  for guests in fewest_guests..=most_guests { total += @bakers_grumbles(guests) }
  total
}

pub fn Cake.next(self) -> Cake { Cake.all[(Int(self) + 1) % Cake.all.size] }
