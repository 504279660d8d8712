// The cakes, and the baker's own way to divide each one.
import time { Date }
import ./division { fewest_guests, most_guests }
import ./scoring

pub const letter_count = 18

const first_year = 2027
pub const first_day: CakeDay = Date { year: first_year, month: 1, day: 1 }

pub type GuestCount = Int where fewest_guests <= it <= most_guests

// A date that has a cake.
pub type CakeDay = Date where it.year >= first_year

pub type Cake = classic(Classic) | daily(CakeDay)

// The twelve, roughly from the easiest to the hardest.
pub table Classic | title: Str   | turn: Int {
  birthday        | "Birthday"   | 13
  seaside         | "Seaside"    | 4
  teatime         | "Teatime"    | 11
  garden          | "Garden"     | 6
  circus          | "Circus"     | 15
  stargazing      | "Stargazing" | 3
  concert         | "Concert"    | 14
  safari          | "Safari"     | 7
  whodunit        | "Whodunit"   | 12
  winter          | "Winter"     | 5
  halloween       | "Halloween"  | 16
  wedding         | "Wedding"    | 2
}

table classic_divisions(cake: Classic) -> Str {
  :birthday   => "chocolate streamers, locate streams chore, locate stem core rash, lot stem core rash ace"
  :seaside    => "sandcastle seashore, candles ashore asset, canes shore asset lad, can sore asset lad she"
  :teatime    => "lavender shortbread, reveal shorted brand, leave short brand red, eve short bran red lad"
  :garden     => "sunflower gardeners, flower gardens nurse, flower rang sure send, flew rag sure send nor"
  :circus     => "trampoline acrobats, mortal acrobat spine, moral actor spine bat, moral act spin bat ore"
  :stargazing => "starlight telescope, slight steeple actor, sight sleep actor let, sigh sleep act let rot"
  :concert    => "orchestra conductor, carrot conduct horse, cart count horse cord, cart con horse cod rut"
  :safari     => "rhinoceros anteater, erosion neater chart, noise eater chart nor, noise ate cart nor her"
  :whodunit   => "inspector mysteries, inspect misery store, spent miser store icy, spent rim sore icy set"
  :winter     => "fireplace hibernate, pierce beneath flair, piece bent flair hare, piece bet far hare nil"
  :halloween  => "nightmare scarecrow, migrate screw anchor, grate screw acorn him, grate sew corn him car"
  :wedding    => "sweetheart marriage, heater migrate swear, eater grate swear him, ear grate wear him set"
}

// The divisions are for two, three, four and five guests, and list their words in the guests'
// order. The first two words run clockwise round the cake, which is turned to hide where they
// begin.
data Recipe { turn: Int, divisions: Text }

// There's a line for each day from the first, and then they come round again. Saves name a date and
// its tiles, so adding, moving or changing a line would spoil them.
const daily_text: Str = embed "daily_recipes.txt"
const daily_recipes: List<Recipe> = daily_text.lines().map(parse_recipe)

fn parse_recipe(line: Str) -> Recipe {
  (turn, some(divisions)) = line.cut(' ') else panic("a recipe has no words")
  Recipe { turn: turn.to_int() else panic("a recipe has no turn"), divisions }
}

fn days_since_first(day: CakeDay) -> Int { time.days_between(first_day, day) }

fn Cake.recipe(self) -> Recipe {
  match self {
    :classic(classic) => Recipe { turn: classic.turn, divisions: classic_divisions(classic) }
    :daily(day) => daily_recipes[days_since_first(day) % daily_recipes.size]
  }
}

// What the cake goes by in a save or a link, such as "winter" or "2027-03-01".
pub fn Cake.name(self) -> Text {
  match self {
    :classic(classic) => classic.name
    :daily(day) => "{day}"
  }
}

pub fn Cake.from_name(name: Str) -> Cake? {
  // Each cake is found by its own name, and by no other spelling.
  claim every cake: Cake { (result == cake) == (cake.name() == name) }

  if Classic.from_name(name) is some(classic) { return Cake.classic(classic) }
  Cake.daily(try CakeDay.of(try Date.parse(name)))
}

pub fn Cake.title(self) -> Text {
  match self {
    :classic(classic) => classic.title
    :daily(day) => "{time.month_names[day.month - 1]} {day.day}, {day.year}"
  }
}

// Whose colors the cake is iced in. The days borrow those of the twelve in turn.
pub fn Cake.colors(self) -> Classic {
  match self {
    :classic(classic) => classic
    :daily(day) => Classic.all[days_since_first(day) % Classic.all.size]
  }
}

pub fn Cake.known_division(self, guests: GuestCount) -> List<Text> {
  divisions = @recipe().divisions
  var portions = List<Text>()
  for word in divisions.split(',').list()[guests - fewest_guests].words() { portions.push(word) }
  portions
}

// The letters as they're iced, clockwise from the top.
pub fn Cake.letters(self) -> Text {
  ring = @known_division(fewest_guests).join("")
  turn = @recipe().turn
  "{ring[turn..]}{ring[..turn]}"
}

// What the baker's divisions cost in the round for this many guests.
pub fn Cake.bakers_grumbles(self, guests: GuestCount) -> Int {
  before = if guests == fewest_guests { List<Text>() } else { @known_division(guests - 1) }
  scoring.grumbles(before, @known_division(guests))
}

// The score to match.
pub fn Cake.par(self) -> Int {
  var total = 0
  for guests in fewest_guests..=most_guests { total += @bakers_grumbles(guests) }
  total
}

pub fn Classic.next(self) -> Classic { Classic.all[(Int(self) + 1) % Classic.all.size] }
