// Spots a trip that's entered twice, as when two people each enter their holiday.
import unicode
import ./household { Household, Line, LineId, ticks_per_mile, ticks_per_unit }

// In the units of `length`.
const half_a_mile = 50 * ticks_per_mile

fn is_trip(line: Line) -> Bool { line.category == :trips or line.unit.is_distance() }

fn has_same_name(a: Line, b: Line) -> Bool { unicode.name_key(a.name) == unicode.name_key(b.name) }

// Miles are turned into km here even if the line has no factor yet.
fn length(trip: Line) -> Int {
  trip.amount.units * (if trip.unit == :mile { ticks_per_mile } else { ticks_per_unit })
}

fn has_same_route(a: Line, b: Line) -> Bool {
  a.factor == b.factor and length(a) == length(b) and a.times_a_year == b.times_a_year
}

// Someone who converts a distance rounds it, so miles and km needn't be quite equal.
fn has_like_route(a: Line, b: Line) -> Bool {
  is_converted = (a.unit, b.unit) is (:mile, :km | :seat_km) | (:km | :seat_km, :mile)
  leeway = if is_converted { half_a_mile } else { 0 }
  a.factor == b.factor
    and (length(a) - length(b)).abs() <= leeway
    and a.times_a_year == b.times_a_year
}

fn look_alike(a: Line, b: Line) -> Bool {
  // A distance is a journey, whichever section it's entered in.
  spec are_journeys = [a, b].all(it => it.category == :trips or it.unit is :km | :mile | :seat_km)
  spec is_one_route = (a.factor, a.times_a_year) == (b.factor, b.times_a_year) and is_as_far(a, b)
  claim if are_journeys and is_one_route { result }

  // Otherwise it takes a name, so 25 miles isn't mistaken for 25 km.
  claim if result and not is_one_route { has_same_name(a, b) }

  is_trip(a) and is_trip(b) and (has_like_route(a, b) or has_same_name(a, b))
}

spec fn is_as_far(a: Line, b: Line) -> Bool {
  if is_within_half_a_mile(a, b) or is_within_half_a_mile(b, a) { return true }
  match (a.unit == :mile, b.unit == :mile) {
    (true, false) => a.amount.units * 1_609_344 == b.amount.units * 1_000_000
    (false, true) => a.amount.units * 1_000_000 == b.amount.units * 1_609_344
    else => a.amount == b.amount
  }
}

spec fn is_within_half_a_mile(miles: Line, metric: Line) -> Bool {
  miles.unit == :mile
    and metric.unit is :km | :seat_km
    and (miles.amount.units - 50) * 1_609_344 <= metric.amount.units * 1_000_000
    and metric.amount.units * 1_000_000 <= (miles.amount.units + 50) * 1_609_344
}

// A trip doesn't go unnoticed because someone converted it, to the nearest mile or the nearest km.
pub proof fn rounding_hides_no_trip(miles: Line, metric: Line) {
  require miles.unit == :mile and metric.unit is :km | :seat_km
  require miles.factor == metric.factor and miles.times_a_year == metric.times_a_year

  spec nearest_mile = (metric.amount.units * 1_000_000 + 80_467_200) / 160_934_400
  spec nearest_km = (miles.amount.units * 1_609_344 + 50_000_000) / 100_000_000
  claim if miles.amount.units == 100 * nearest_mile or metric.amount.units == 100 * nearest_km {
    look_alike(miles, metric) and look_alike(metric, miles)
  }
}

// Finds the other lines that may be the same journey as `trip`, which is to be saved under `id`.
pub fn twins_of(home: Household, id: LineId, trip: Line) -> List<LineId> {
  claim every other: LineId {
    result.has(other)
      == (other != id and home.lines.get(other) is some(it) and look_alike(it, trip))
  }

  // Unnamed trips take their factor's name, so a route is the better sign, and comes first.
  home.lines.keys()
    .filter(other => other != id and look_alike(home.lines[other], trip))
    .sorted_by(other => not has_like_route(home.lines[other], trip))
}

// Whether the line is already saved with this name and route, so that any question has been asked.
// The same distance in another unit can look like a trip that it didn't before.
pub fn is_settled(home: Household, id: LineId, line: Line) -> Bool {
  saved = home.lines.get(id) else return false
  is_trip(saved) == is_trip(line)
    and has_same_route(saved, line)
    and has_same_name(saved, line)
    and twins_of(home, id, line).all(twin => look_alike(home.lines[twin], saved))
}

// Adds or replaces a line. Returns false if it has a twin, and nobody has said that they differ.
pub fn save_line(edit home: Household, id: LineId, line: Line, differs_from: [LineId]) -> Bool {
  spec before = (old home).lines
  spec is_answered = twins_of(old home, id, line).all(twin => differs_from.has(twin))
  claim result == (is_answered or is_settled(old home, id, line))
  claim if result { home.lines.get(id) == line } else { identical(home, old home) }
  claim every other: LineId { other == id or home.lines.get(other) == before.get(other) }

  // Neither adding nor editing makes a second copy of a trip unasked.
  claim every other, it in before {
    was_alike = before.get(id) is some(was) and look_alike(it, was)
    if result and other != id and look_alike(it, line) { differs_from.has(other) or was_alike }
  }

  is_in_doubt = twins_of(home, id, line).any(twin => not differs_from.has(twin))
  if is_in_doubt and not is_settled(home, id, line) { return false }
  home.lines[id] = line
  true
}
