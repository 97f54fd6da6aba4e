// Spots a trip that's entered twice, as when two people each enter their holiday.
import unicode
import ./household { Household, Line, LineId, ticks_per_mile, ticks_per_unit }

// In the units of `length`.
const half_a_mile = 50 * ticks_per_mile

fn is_trip(line: Line) -> Bool { line.category == :trips or line.unit.is_distance() }

fn has_same_name(a: Line, b: Line) -> Bool { unicode.name_key(a.name) == unicode.name_key(b.name) }

// Miles are turned into km here even if the line has no factor yet.
fn length(trip: Line) -> Int {
  trip.amount.units * (if trip.unit == :mile { ticks_per_mile } else { ticks_per_unit })
}

// They have one factor and frequency, and their lengths are at most `leeway` apart.
fn is_route_within(a: Line, b: Line, leeway: Int) -> Bool {
  a.factor == b.factor
    and (length(a) - length(b)).abs() <= leeway
    and a.times_a_year == b.times_a_year
}

// Someone who converts a distance rounds it, so miles and km needn't be quite equal.
fn may_be_one_route(a: Line, b: Line) -> Bool {
  is_converted = (a.unit, b.unit) is (:mile, :km | :seat_km) | (:km | :seat_km, :mile)
  is_route_within(a, b, if is_converted { half_a_mile } else { 0 })
}

fn look_alike(a: Line, b: Line) -> Bool {
  // A distance is a journey, whichever section it's entered in.
  spec are_journeys = [a, b].all(it => it.category == :trips or it.unit is :km | :mile | :seat_km)
  spec is_one_route = (a.factor, a.times_a_year) == (b.factor, b.times_a_year) and is_as_far(a, b)
  claim if are_journeys and is_one_route { result }

  // Otherwise it takes a name, so 25 miles isn't mistaken for 25 km.
  claim if result and not is_one_route { has_same_name(a, b) }

  is_trip(a) and is_trip(b) and (may_be_one_route(a, b) or has_same_name(a, b))
}

// The claims measure for themselves, in hundredths of a millimetre, and not by the code's ticks.
const exact_km = 100 * 1_000_000
const exact_mile = 100 * 1_609_344

spec fn exact_length(trip: Line) -> Int {
  trip.amount.units * (if trip.unit == :mile { exact_mile / 100 } else { exact_km / 100 })
}

// Only miles beside km have the half mile. Any other two, such as both in km, have to be equal.
spec fn is_as_far(a: Line, b: Line) -> Bool {
  is_within_half_a_mile(a, b) or is_within_half_a_mile(b, a) or exact_length(a) == exact_length(b)
}

spec fn is_within_half_a_mile(miles: Line, metric: Line) -> Bool {
  miles.unit == :mile
    and metric.unit is :km | :seat_km
    and (exact_length(miles) - exact_length(metric)).abs() <= exact_mile / 2
}

// A trip doesn't go unnoticed because someone converted it, to the nearest mile or the nearest km.
pub proof fn rounding_hides_no_trip(miles: Line, metric: Line) {
  require miles.unit == :mile and metric.unit is :km | :seat_km
  require miles.factor == metric.factor and miles.times_a_year == metric.times_a_year

  spec nearest_mile = (exact_length(metric) + exact_mile / 2) / exact_mile
  spec nearest_km = (exact_length(miles) + exact_km / 2) / exact_km
  claim if miles.amount.units == 100 * nearest_mile or metric.amount.units == 100 * nearest_km {
    look_alike(miles, metric) and look_alike(metric, miles)
  }
}

// Finds the other lines that may be the same journey as `trip`, which is to be saved under `id`.
pub fn twins_of(home: Household, id: LineId, trip: Line) -> List<LineId> {
  claim every other: LineId {
    result.has(other)
      == (other != id and home.lines.get(other) is some(it) and look_alike(it, trip))
  }

  // Unnamed trips take their factor's name, so a route is the better sign, and comes first.
  home.lines.keys()
    .filter(other => other != id and look_alike(home.lines[other], trip))
    .sorted_by(other => not may_be_one_route(home.lines[other], trip))
}

// Whether the line is already saved with this name and route, so that any question has been asked.
// No rounding is allowed for, and even the same distance in another unit can look like a trip that
// it didn't before.
pub fn is_settled(home: Household, id: LineId, line: Line) -> Bool {
  saved = home.lines.get(id) else return false
  is_trip(saved) == is_trip(line)
    and is_route_within(saved, line, 0)
    and has_same_name(saved, line)
    and twins_of(home, id, line).all(twin => look_alike(home.lines[twin], saved))
}

// Adds or replaces a line. Returns false if it has a twin, and nobody has said that they differ.
pub fn save_line(edit home: Household, id: LineId, line: Line, differs_from: [LineId]) -> Bool {
  spec before = (old home).lines
  spec is_answered = twins_of(old home, id, line).all(twin => differs_from.has(twin))
  claim result == (is_answered or is_settled(old home, id, line))
  claim if result { home.lines.get(id) == line } else { identical(home, old home) }
  claim every other: LineId { other == id or home.lines.get(other) == before.get(other) }

  // Neither adding nor editing makes a second copy of a trip unasked.
  claim every other, it in before {
    was_alike = before.get(id) is some(was) and look_alike(it, was)
    if result and other != id and look_alike(it, line) { differs_from.has(other) or was_alike }
  }

  is_in_doubt = twins_of(home, id, line).any(twin => not differs_from.has(twin))
  if is_in_doubt and not is_settled(home, id, line) { return false }
  home.lines[id] = line
  true
}
