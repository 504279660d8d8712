// Which cakes may be opened, from the calendar or by a link.
part of saves

// Only looking at a cake doesn't begin it.
pub fn Saves.has_begun(self, cake: Cake) -> Bool {
  if @bests.has(cake.name()) { return true }
  saved = @progress.get(cake.name()) else return false
  saved.had_hint or not saved.served.is_empty() or saved.plates.any(ids => not ids.is_empty())
}

// A player who flies west may have begun a day that hasn't come yet.
pub fn Saves.can_open(self, day: CakeDay, today: Date) -> Bool {
  spec name = Cake.daily(day).name()
  claim if day <= today { result }

  // Nobody gets an early look at a cake, or is shut out of one that they've served a round of.
  claim if day > today and not @progress.has(name) and not @bests.has(name) { not result }
  claim if @progress.get(name) is some(saved) and saved.served.size > 0 { result }

  day <= today or @has_begun(:daily(day))
}

// It's none if no day's cake can be opened, as before 2027.
pub fn Saves.last_day_to_open(self, today: Date) -> CakeDay? {
  played = @progress.keys().filter_map(name => Date.parse(name))
  (played + [today]).filter_map(date => CakeDay.of(date)).filter(day => @can_open(day, today)).max()
}

// The cake that a link with this name opens, or none if the link can't be followed.
pub fn Saves.linked_cake(self, name: Str, today: Date) -> Cake? {
  claim if result is some(cake) { cake.name() == name }
  claim every classic: Classic {
    if classic.name == name { result == Cake.classic(classic) }
  }

  claim every day: CakeDay {
    if Cake.daily(day).name() == name and @can_open(day, today) { result == Cake.daily(day) }
  }

  // A link gives nobody an early look at a cake.
  claim if result is some(:daily(day)) and day > today {
    @progress.has(name) or @bests.has(name) or @day == day
  }

  cake = try Cake.from_name(name)
  if cake is :daily(day) and cake != @last_open() and not @can_open(day, today) { return none }
  cake
}
