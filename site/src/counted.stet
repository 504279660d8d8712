// The days whose cakes were finished on their own dates, and the streaks that they make.
import json { Json }
import time { Date, DayNumber }
import ./party { Party, round_count }

pub type CountedDays { numbers: Set<DayNumber> = Set() }
  // Nothing takes a day back.
  claim every method {
    every number in old @numbers { @numbers.has(number) }
  }

pub CountedDays is Json

pub fn CountedDays.new() -> CountedDays { CountedDays {} }

pub fn CountedDays.has(self, day: Date) -> Bool { @numbers.has(day.day_number()) }

// `party` has served a round just now.
pub fn CountedDays.note_round(edit self, party: Party, today: Date) {
  spec is_on_time = party.served.size == round_count and party.cake is :daily(day) and day == today
  claim every number: DayNumber {
    @numbers.has(number)
      == ((old @numbers).has(number) or (is_on_time and number == today.day_number()))
  }

  if party.is_over() and party.cake is :daily(day) and day == today {
    @numbers.add(day.day_number())
  }
}

// Takes in the days that other tabs have counted.
pub fn CountedDays.merge(edit self, theirs: CountedDays) {
  claim every number: DayNumber {
    @numbers.has(number) == ((old @numbers).has(number) or theirs.numbers.has(number))
  }

  for number in theirs.numbers { @numbers.add(number) }
}

// The run that ends today, or yesterday if today hasn't counted yet.
pub fn CountedDays.streak(self, today: Date) -> Int {
  spec last = if @has(today) { today.day_number() } else { today.day_number() - 1 }
  claim result >= 0 and @is_run(last, result) and not @has_number(last - result)

  @run_ending(if @has(today) { today.day_number() } else { today.day_number() - 1 })
}

pub fn CountedDays.longest_run(self) -> Int {
  claim result == 0 or any last in @numbers { @is_run(last, result) }
  claim result >= 0 and every last in @numbers { not @is_run(last, result + 1) }

  var longest = 0
  for last in @numbers {
    // No run that ends at a day that's been looked at is longer.
    invariant longest >= 0 and every end in @numbers {
      if not _rest.has(end) and not @has_number(end + 1) { not @is_run(end, longest + 1) }
    }

    if not @has_number(last + 1) { longest = max(longest, @run_ending(last)) }
  }

  prove every last in @numbers { not @is_run(last, longest + 1) } by {
    every_run_has_an_end(self, last, longest + 1)
  }

  longest
}

// So it's enough to measure back from each day that the next one doesn't follow.
proof fn every_run_has_an_end(days: CountedDays, last: DayNumber, length: Int) {
  require days.numbers.has(last)
  require every end in days.numbers { days.has_number(end + 1) or not days.is_run(end, length) }
  claim not days.is_run(last, length)

  if days.has_number(last + 1) { every_run_has_an_end(days, last + 1, length) }
}

fn CountedDays.run_ending(self, last: Int) -> Int {
  claim result >= 0 and @is_run(last, result) and not @has_number(last - result)

  var length = 0
  while @has_number(last - length) { length += 1 }
  length
}

fn CountedDays.has_number(self, number: Int) -> Bool {
  DayNumber.of(number) is some(day) and @numbers.has(day)
}

// Each of the `length` days up to `last` has counted.
spec fn CountedDays.is_run(self, last: Int, length: Int) -> Bool {
  every number: Int {
    if last - length < number <= last { @has_number(number) }
  }
}
