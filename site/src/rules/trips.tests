import ./fixtures { in_miles, small_household }

test "a trip is recognised by its name or by its route" {
  home = small_household()
  holiday = home.lines["holiday"]
  expect twins_of(home, "new", Line { ..holiday, name: " HOLIDAY", amount: 1900 }) == ["holiday"]
  expect twins_of(home, "new", Line { ..holiday, name: "Spain", seats: 1 }) == ["holiday"]
  expect twins_of(home, "new", Line { ..holiday, name: "Spain", amount: 900 }) == []
  expect twins_of(home, "new", Line { ..holiday, name: "Spain", times_a_year: 2 }) == []
  expect twins_of(home, "new", Line { ..holiday, name: "Spain", factor: none }) == []
  expect twins_of(home, "new", home.lines["heating"]) == []
  expect twins_of(home, "holiday", holiday) == []
}

test "a trip with the same route is offered before one with the same name" {
  home = small_household()
  expect twins_of(home, "new", Line { ..home.lines["holiday"], name: "Commute" })
    == ["holiday", "commute"]
}

test "a trip that was called different is asked about again if its name or route changes" {
  var home = small_household()
  second = Line { ..home.lines["commute"], amount: 30 }
  expect not save_line(edit home, "second", second, ["holiday"])
  expect save_line(edit home, "second", second, ["commute"])
  expect save_line(edit home, "second", Line { ..second, people: ["bo"] }, [])
  expect not save_line(edit home, "second", home.lines["commute"], [])
  expect save_line(edit home, "second", Line { ..second, name: "Work", amount: 50 }, ["commute"])
  expect not save_line(edit home, "second", home.lines["commute"], [])
}

test "a route is recognised by its true distance, with a factor or without" {
  var home = small_household()
  home.lines["commute"].amount = 1005.84
  drive = Line { ..home.lines["commute"], name: "Work" }
  var miles = in_miles(drive)
  if each(false, true) {
    home.lines["commute"].factor = none
    miles = Line { ..drive, unit: :mile, factor: none }
  }

  expect twins_of(home, "new", miles) == []
  expect twins_of(home, "new", Line { ..miles, amount: each(624.5, 625, 625.5) }) == ["commute"]
  expect twins_of(home, "new", Line { ..miles, amount: each(624.49, 625.51) }) == []
}

test "only miles beside km have any leeway" {
  var home = small_household()
  drive = Line { ..home.lines["commute"], name: "Work", factor: none }
  home.lines["commute"] = Line { ..drive, name: "Commute", unit: :mile }
  expect twins_of(home, "new", Line { ..drive, unit: :seat_km, amount: 80 }) == ["commute"]
  expect twins_of(home, "new", Line { ..drive, unit: :litre, amount: 80 }) == []
  expect twins_of(home, "new", Line { ..drive, unit: :mile, amount: 50.01 }) == []
}

test "a trip that's put into miles is asked about just if that gives it a new twin" {
  var home = small_household()
  home.lines["commute"].amount = each(1005.84, 1005.5)
  second = Line { ..home.lines["commute"], name: "Work", amount: 1005.84 }
  was_asked = not twins_of(home, "second", second).is_empty()
  home.lines["second"] = second
  expect save_line(edit home, "second", in_miles(Line { ..second, amount: 625 }), []) == was_asked
}

test "a trip is asked about again if only its unit changes" {
  var home = small_household()
  second = Line { ..home.lines["commute"], amount: 30 }
  expect save_line(edit home, "second", second, ["commute"])
  expect not save_line(edit home, "second", in_miles(second), [])
}
