import ./helpers { day_off, march }

fn draft(name: Str, first: Str, last: Str = "") -> Draft {
  Draft { name, first: time.Date.parse(first), last: time.Date.parse(last) }
}

test "a name is trimmed, and an empty last day means one day" {
  expect draft("\u{a0} Funeral\t", "2027-03-17").entry() == day_off(17, 17)
}

test "an entry may go right up to each limit" {
  for letter in ["x", "é", "e\u{301}", "👍🏽"] {
    expect draft(" {letter.repeat(40)} ", "2027-03-17").entry().name == letter.repeat(40)
    expect draft(letter.repeat(41), "2027-03-17").entry() fails Refusal.long_name
  }

  expect draft("x", "2027-03-01", last: "2027-03-31").entry() == day_off(1, 31, name: "x")
  expect draft("x", "2027-03-01", last: "2027-03-01").entry().last == march(1)
  expect draft("x", each("2000-01-01", "2999-12-31")).entry() succeeds
}

test "anything else is refused with its own reason" {
  expect draft(" \u{3000} ", "2027-03-17").entry() fails Refusal.no_name
  expect draft("x", "", last: "2027-03-17").entry() fails Refusal.no_first_day
  expect draft("x", "2027-03-10", last: "2027-03-09").entry() fails Refusal.backward
  expect draft("x", "2027-03-01", last: "2027-04-01").entry() fails Refusal.too_long
  expect draft("x", "1999-12-31").entry() fails Refusal.far_year
  expect draft("x", "2999-12-31", last: "3000-01-01").entry() fails Refusal.far_year
}

test "an entry that's opened and saved is unchanged" (
  first: i8,
  length: u8,
  kind: Kind,
  is_ticked: Bool,
) {
  entry = day_off(first, Int(first) + length % 31, kind: kind, is_ticked: is_ticked)
  expect draft_of(entry).entry() == entry
}
