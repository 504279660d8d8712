import ./helpers { day_of, known_party }

fn counted_on(dates: Str) -> CountedDays {
  var counted = CountedDays()
  for date in dates.words() {
    counted.note_round(known_party(:daily(day_of(date))), day_of(date))
  }

  counted
}

test "only the last round of today's cake counts" {
  today = day_of("2027-03-02")
  var counted = CountedDays()
  counted.note_round(known_party(:classic(:birthday)), today)
  counted.note_round(known_party(:daily(today), rounds: 3), today)
  for date in ["2027-03-01", "2027-03-03", "2028-03-02"] {
    counted.note_round(known_party(:daily(day_of(date))), today)
  }

  expect counted == CountedDays()
  counted.note_round(known_party(:daily(today)), today)
  expect counted.has(today) and counted.streak(today) == 1 and counted.longest_run() == 1
}

test "a run goes on over the end of a year and a leap day, in whatever order it was counted" {
  counted = counted_on("2028-03-01 2027-12-31 2028-02-28 2028-01-01 2028-02-29")
  streaks = "2027-12-30 2028-01-01 2028-01-02 2028-01-03 2028-02-29 2028-03-02 2028-03-03 9999-12-31".words()
    .list()
    .map(date => counted.streak(day_of(date)))
  expect streaks == [0, 2, 2, 0, 2, 3, 0, 0] and counted.longest_run() == 3
  expect json.decode<CountedDays>(json.encode(counted)) == counted
}

test "the streak and the longest run agree with reading along a row of days" (row: List<Bool>) {
  var counted = CountedDays(), run = 0, longest = 0
  for at, has_counted in row {
    if has_counted { counted.numbers.add(day_of("2027-01-01").day_number() + at) }
  }

  for at, has_counted in row {
    today = Date.from_day_number(day_of("2027-01-01").day_number() + at)
    expect counted.streak(today) == run + Int(has_counted)
    run = if has_counted { run + 1 } else { 0 }
    longest = max(longest, run)
  }

  expect counted.longest_run() == longest
}
