import ./fixtures { in_miles, small_household }

fn commute_of(people: List<PersonId>) -> Line {
  Line { ..small_household().lines["commute"], people }
}

test "joining a trip adds each person once, and never leaves anyone out" {
  home = small_household()
  expect combined(home, commute_of(["ann"]), commute_of(["ann", "cy"])).people == ["ann", "cy"]
  for everyones in [commute_of([]), commute_of(["someone who left"])] {
    expect home.sharers(combined(home, everyones, commute_of(["cy"]))) == ["ann", "bo", "cy"]
    expect home.sharers(combined(home, commute_of(["cy"]), everyones)) == ["ann", "bo", "cy"]
  }
}

test "a seat that's on both copies of a flight counts once" {
  home = small_household()
  holiday = home.lines["holiday"]
  expect combined(home, holiday, holiday) == holiday
  expect combined(home, holiday, Line { ..holiday, people: ["bo", "cy"] }).seats == 3
  expect combined(home, holiday, Line { ..holiday, people: [] }).seats == 2
}

test "two one-seat flights that name nobody leave one seat" {
  home = small_household()
  flight = Line { ..home.lines["holiday"], seats: 1, people: [] }
  expect combined(home, flight, flight) == flight
}

test "an unknown trip takes the copy's route and seats, and keeps its own name and section" {
  home = small_household()
  (drive, flight) = (commute_of(["ann", "bo"]), home.lines["holiday"])
  unknown = Line {
    ..drive,
    category: :purchases,
    factor: household.FactorId(each("deleted", "gas")),
  }

  expect combined(home, unknown, flight) == Line { ..flight, name: "Commute", category: :purchases }
  expect combined(home, Line { ..flight, factor: none }, drive) == Line { ..drive, name: "Holiday" }
}

test "an unknown flight takes the copy's route, and everyone keeps their seat" {
  home = small_household()
  holiday = home.lines["holiday"]
  own = Line { ..holiday, amount: 900, seats: 1, people: ["cy"] }
  expect combined(home, Line { ..holiday, factor: none }, own)
    == Line { ..own, seats: 3, people: ["ann", "bo", "cy"] }
}

test "if neither trip has a figure, the twin stays as it is" {
  home = small_household()
  twin = Line { ..commute_of(["ann", "bo"]), factor: none }
  expect combined(home, twin, Line { ..home.lines["holiday"], factor: "deleted" }) == twin
}

test "merging leaves one trip, with the people and the coupons of both" {
  var home = small_household()
  home.lines["second"] = home.lines["commute"]
  home.coupons["less"].lines = ["second"]
  home.coupons["switch"].lines = ["second", "commute"]
  merge(edit home, "second", "commute", commute_of(["cy"]))

  var expected = small_household()
  expected.lines["commute"].people = ["ann", "cy"]
  expect home == expected
}

test "a trip isn't lost by merging it with itself, or with one that has gone" {
  var home = small_household()
  merge(edit home, "commute", LineId(each("commute", "gone")), commute_of(["cy"]))
  expect home == small_household()
}

test "a shared trip's number keeps its unit, and seats join across miles and km" {
  home = small_household()
  holiday = home.lines["holiday"]
  own = Line { ..holiday, amount: 1250, seats: 1, people: ["cy"] }
  shared = Line { ..holiday, seats: 3, people: ["ann", "bo", "cy"] }
  expect combined(home, holiday, in_miles(own)) == shared
  expect combined(home, in_miles(holiday), own) == in_miles(shared)

  taken = Line { ..shared, amount: 1250 }
  expect combined(home, Line { ..holiday, factor: none }, in_miles(own)) == in_miles(taken)
  expect combined(home, in_miles(Line { ..holiday, factor: none }), own) == taken
}
