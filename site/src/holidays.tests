import ./days

fn day_of(year: Int, month: Int, day: Int) -> Int { time.Date { year, month, day }.day_number() }

fn holidays_in(year: Int) -> List<Int> {
  var found = List<Int>()
  for day in day_of(year, 1, 1)..=day_of(year, 12, 31) {
    if holiday_on(day) is not none { found.push(day) }
  }

  found
}

test "2027 has its eight holidays, and two substitutes" {
  expect holidays_in(2027).map(day => "{days.short_name(day)}: {holiday_on(day)?.label else ""}")
    == [
      "Fri 1 Jan: New Year’s Day",
      "Fri 26 Mar: Good Friday",
      "Mon 29 Mar: Easter Monday",
      "Mon 3 May: Early May bank holiday",
      "Mon 31 May: Spring bank holiday",
      "Mon 30 Aug: Summer bank holiday",
      "Sat 25 Dec: Christmas Day",
      "Sun 26 Dec: Boxing Day",
      "Mon 27 Dec: Christmas Day (substitute)",
      "Tue 28 Dec: Boxing Day (substitute)",
    ]
}

test "Easter is right at its earliest and latest, and in the years that simple rules miss" {
  for (year, month, day) in [
    (2000, 4, 23), (2038, 4, 25), (2049, 4, 18), (2076, 4, 19), (2285, 3, 22),
  ] {
    expect easter_sunday(year) == day_of(year, month, day)
  }
}

// Another way to Easter, from Meeus's Astronomical Algorithms, with his letters.
fn easter_by_meeus(year: Int) -> Int {
  (a, b, c) = (year % 19, year / 100, year % 100)
  g = (b - (b + 8) / 25 + 1) / 3
  h = (19 * a + b - b / 4 - g + 15) % 30
  l = (32 + 2 * (b % 4) + 2 * (c / 4) - h - c % 4) % 7
  n = h + l - 7 * ((a + 11 * h + 22 * l) / 451) + 114
  day_of(year, n / 31, n % 31 + 1)
}

fn mondays_of(year: Int, month: Int) -> List<Int> {
  List.filled_by(31, at => day_of(year, month, at + 1)).filter(day => weekday(day) == 1)
}

// A plain model, which lists the eight holidays and then adds their substitutes.
fn listed_holidays(year: Int) -> List<Int> {
  (easter, may, august) = (easter_by_meeus(year), mondays_of(year, 5), mondays_of(year, 8))
  named = [
    day_of(year, 1, 1), easter - 2, easter + 1, may[0], may[may.size - 1], august[august.size - 1],
    day_of(year, 12, 25), day_of(year, 12, 26),
  ]
  var all = List<Int>()
  all.extend(named)
  for day in named.filter(day => weekday(day) >= 6) {
    var next = day
    while weekday(next) >= 6 or all.has(next) { next += 1 }

    all.push(next)
  }

  all.sorted()
}

test "every year that a plan can reach has just the eight holidays and their substitutes" {
  for year in 1997..=3000 { expect holidays_in(year) == listed_holidays(year) }
}
