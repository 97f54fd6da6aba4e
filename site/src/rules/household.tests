import ./fixtures { small_household }

test "a line has no factor if that's missing, deleted or in another unit" {
  var home = small_household()
  expect home.factor_of(home.lines["commute"])?.name == "Petrol car"
  expect home.factor_of(home.lines["logs"]) is none
  expect home.factor_of(Line { ..home.lines["commute"], unit: :mile }) is none
  home.remove_factor("petrol")
  expect home.factor_of(home.lines["commute"]) is none
}

test "when someone leaves, their lines go to those who are left" {
  var home = small_household()
  home.remove_person("ann")
  expect home.sharers(home.lines["holiday"]) == ["bo"]
  expect home.sharers(home.lines["commute"]) == ["bo", "cy"]
}

test "a deleted line comes off its coupons" {
  var home = small_household()
  home.remove_line("heating")
  expect home.lines.keys() == ["commute", "holiday", "logs"]
  expect home.coupons["attic"].lines == ["logs"]
}

test "a household reads back from JSON, unless it breaks a limit" {
  text = json.encode(small_household())
  expect json.try_decode<Household>(text) == small_household()
  expect json.try_decode<Household>(text.replace(`"low":0.200`, `"low":0.900`)) is none
  expect json.try_decode<Household>(text.replace(`"percent":40`, `"percent":140`)) is none
  expect json.try_decode<Household>(`{}`) is none
}
