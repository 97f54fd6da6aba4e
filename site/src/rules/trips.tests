import ./fixtures { in_miles, small_household }

test "a trip is recognised by its name or by its route" {
  home = small_household()
  holiday = home.lines["holiday"]
  expect twins_of(home, "new", Line { ..holiday, name: " HOLIDAY", amount: 1900 }) == ["holiday"]
  expect twins_of(home, "new", Line { ..holiday, name: "Spain", seats: 1 }) == ["holiday"]
  expect twins_of(home, "new", Line { ..holiday, name: "Spain", amount: 900 }) == []
  expect twins_of(home, "new", Line { ..holiday, name: "Spain", times_a_year: 2 }) == []
  expect twins_of(home, "new", Line { ..holiday, name: "Spain", factor: none }) == []
  expect twins_of(home, "new", home.lines["heating"]) == []
  expect twins_of(home, "holiday", holiday) == []
}

test "a trip with the same route is offered before one with the same name" {
  home = small_household()
  expect twins_of(home, "new", Line { ..home.lines["holiday"], name: "Commute" })
    == ["holiday", "commute"]
}

test "a trip that was called different is asked about again if its name or route changes" {
  var home = small_household()
  second = Line { ..home.lines["commute"], amount: 30 }
  expect not save_line(edit home, "second", second, ["holiday"])
  expect save_line(edit home, "second", second, ["commute"])
  expect save_line(edit home, "second", Line { ..second, people: ["bo"] }, [])
  expect not save_line(edit home, "second", home.lines["commute"], [])
  expect save_line(edit home, "second", Line { ..second, name: "Work", amount: 50 }, ["commute"])
  expect not save_line(edit home, "second", home.lines["commute"], [])
}

fn commute_of(people: List<PersonId>) -> Line {
  Line { ..small_household().lines["commute"], people }
}

test "joining a trip adds each person once, and never leaves anyone out" {
  home = small_household()
  expect combined(home, commute_of(["ann"]), commute_of(["ann", "cy"])).people == ["ann", "cy"]
  for everyones in [commute_of([]), commute_of(["someone who left"])] {
    expect home.sharers(combined(home, everyones, commute_of(["cy"]))) == ["ann", "bo", "cy"]
    expect home.sharers(combined(home, commute_of(["cy"]), everyones)) == ["ann", "bo", "cy"]
  }
}

test "a seat that's on both copies of a flight counts once" {
  home = small_household()
  holiday = home.lines["holiday"]
  expect combined(home, holiday, holiday) == holiday
  expect combined(home, holiday, Line { ..holiday, people: ["bo", "cy"] }).seats == 3
  expect combined(home, holiday, Line { ..holiday, people: [] }).seats == 2
}

test "two one-seat flights that name nobody leave one seat" {
  home = small_household()
  flight = Line { ..home.lines["holiday"], seats: 1, people: [] }
  expect combined(home, flight, flight) == flight
}

test "an unknown trip takes the copy's route and seats, and keeps its own name and section" {
  home = small_household()
  (drive, flight) = (commute_of(["ann", "bo"]), home.lines["holiday"])
  unknown = Line {
    ..drive,
    category: :purchases,
    factor: household.FactorId(each("deleted", "gas")),
  }

  expect combined(home, unknown, flight) == Line { ..flight, name: "Commute", category: :purchases }
  expect combined(home, Line { ..flight, factor: none }, drive) == Line { ..drive, name: "Holiday" }
}

test "an unknown flight takes the copy's route, and everyone keeps their seat" {
  home = small_household()
  holiday = home.lines["holiday"]
  own = Line { ..holiday, amount: 900, seats: 1, people: ["cy"] }
  expect combined(home, Line { ..holiday, factor: none }, own)
    == Line { ..own, seats: 3, people: ["ann", "bo", "cy"] }
}

test "if neither trip has a figure, the twin stays as it is" {
  home = small_household()
  twin = Line { ..commute_of(["ann", "bo"]), factor: none }
  expect combined(home, twin, Line { ..home.lines["holiday"], factor: "deleted" }) == twin
}

test "merging leaves one trip, with the people and the coupons of both" {
  var home = small_household()
  home.lines["second"] = home.lines["commute"]
  home.coupons["less"].lines = ["second"]
  home.coupons["switch"].lines = ["second", "commute"]
  merge(edit home, "second", "commute", commute_of(["cy"]))

  var expected = small_household()
  expected.lines["commute"].people = ["ann", "cy"]
  expect home == expected
}

test "a trip isn't lost by merging it with itself, or with one that has gone" {
  var home = small_household()
  merge(edit home, "commute", LineId(each("commute", "gone")), commute_of(["cy"]))
  expect home == small_household()
}

test "a route is recognised by its true distance, with a factor or without" {
  var home = small_household()
  home.lines["commute"].amount = 1005.84
  drive = Line { ..home.lines["commute"], name: "Work" }
  var miles = in_miles(drive)
  if each(false, true) {
    home.lines["commute"].factor = none
    miles = Line { ..drive, unit: :mile, factor: none }
  }

  expect twins_of(home, "new", miles) == []
  expect twins_of(home, "new", Line { ..miles, amount: each(624.5, 625, 625.5) }) == ["commute"]
  expect twins_of(home, "new", Line { ..miles, amount: each(624.49, 625.51) }) == []
}

test "only miles beside km have any leeway" {
  var home = small_household()
  drive = Line { ..home.lines["commute"], name: "Work", factor: none }
  home.lines["commute"] = Line { ..drive, name: "Commute", unit: :mile }
  expect twins_of(home, "new", Line { ..drive, unit: :seat_km, amount: 80 }) == ["commute"]
  expect twins_of(home, "new", Line { ..drive, unit: :litre, amount: 80 }) == []
  expect twins_of(home, "new", Line { ..drive, unit: :mile, amount: 50.01 }) == []
}

test "a trip that's put into miles is asked about just if that gives it a new twin" {
  var home = small_household()
  home.lines["commute"].amount = each(1005.84, 1005.5)
  second = Line { ..home.lines["commute"], name: "Work", amount: 1005.84 }
  was_asked = not twins_of(home, "second", second).is_empty()
  home.lines["second"] = second
  expect save_line(edit home, "second", in_miles(Line { ..second, amount: 625 }), []) == was_asked
}

test "a trip is asked about again if only its unit changes" {
  var home = small_household()
  second = Line { ..home.lines["commute"], amount: 30 }
  expect save_line(edit home, "second", second, ["commute"])
  expect not save_line(edit home, "second", in_miles(second), [])
}

test "a shared trip's number keeps its unit, and seats join across miles and km" {
  home = small_household()
  holiday = home.lines["holiday"]
  own = Line { ..holiday, amount: 1250, seats: 1, people: ["cy"] }
  shared = Line { ..holiday, seats: 3, people: ["ann", "bo", "cy"] }
  expect combined(home, holiday, in_miles(own)) == shared
  expect combined(home, in_miles(holiday), own) == in_miles(shared)

  taken = Line { ..shared, amount: 1250 }
  expect combined(home, Line { ..holiday, factor: none }, in_miles(own)) == in_miles(taken)
  expect combined(home, in_miles(Line { ..holiday, factor: none }), own) == taken
}
