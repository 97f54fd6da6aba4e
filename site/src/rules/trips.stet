// Spots a trip that's entered twice, as when two people each enter their holiday.
import unicode
import ./household { Household, Line, LineId, PersonId }

fn has_same_name(a: Line, b: Line) -> Bool { unicode.name_key(a.name) == unicode.name_key(b.name) }

fn has_same_route(a: Line, b: Line) -> Bool {
  a.factor == b.factor and a.amount == b.amount and a.times_a_year == b.times_a_year
}

fn look_alike(a: Line, b: Line) -> Bool {
  // A distance is a journey, whichever section it's entered in.
  spec are_journeys = [a, b].all(it => it.category == :trips or it.unit is :km | :mile | :seat_km)
  spec is_one_route = (a.factor, a.amount, a.times_a_year) == (b.factor, b.amount, b.times_a_year)
  claim if are_journeys and is_one_route { result }

  a.category == :trips and b.category == :trips and (has_same_route(a, b) or has_same_name(a, b))
}

// Finds another line that's probably the same journey as `trip`, which is to be saved under `id`.
pub fn twin_of(home: Household, id: LineId, trip: Line) -> LineId? {
  claim if result is some(twin) {
    twin != id and home.lines.get(twin) is some(line) and look_alike(line, trip)
  } else {
    every other, line in home.lines { other == id or not look_alike(line, trip) }
  }

  // Unnamed trips take their factor's name, so a route is the better sign.
  var namesake: LineId? = none
  for other, line in home.lines {
    if other == id or not look_alike(line, trip) { continue }
    if has_same_route(line, trip) { return other }
    if namesake is none { namesake = other }
  }

  namesake
}

// Whether the line is already saved with this name and route, so that any question has been asked.
pub fn is_settled(home: Household, id: LineId, line: Line) -> Bool {
  saved = home.lines.get(id) else return false
  saved.category == line.category and has_same_route(saved, line) and has_same_name(saved, line)
}

// Adds or replaces a line. Returns false if it has a twin, and nobody has said that they differ.
pub fn save_line(edit home: Household, id: LineId, line: Line, differs_from: LineId?) -> Bool {
  spec twin = twin_of(old home, id, line)
  claim result == (twin is none or twin == differs_from or is_settled(old home, id, line))
  claim if result { home.lines.get(id) == line } else { identical(home, old home) }
  claim every other: LineId {
    other == id or home.lines.get(other) == (old home).lines.get(other)
  }

  // Neither adding nor editing makes a second copy of a trip unasked.
  claim if result and not is_settled(old home, id, line) {
    every other, it in home.lines {
      other == id or other == differs_from or not look_alike(it, line)
    }
  }

  if twin_of(home, id, line) is some(found) and found != differs_from {
    if not is_settled(home, id, line) { return false }
  }

  home.lines[id] = line
  true
}

// Makes one trip of two. The twin gains these people, and any coupons of the line that goes.
pub fn merge(edit home: Household, id: LineId, twin: LineId, people: [PersonId]) {
  spec before = (old home).lines
  claim every other: LineId {
    is_copy = other == id and id != twin and before.has(twin)
    home.lines.has(other) == (before.has(other) and not is_copy)
  }

  // Only names are added, so what's left weighs what it did.
  claim every other, line in home.lines {
    before.get(other) is some(was) and line == Line { ..was, people: line.people }
  }

  if id == twin or not home.lines.has(twin) { return }
  home.join(twin, people)
  for _, edit coupon in home.coupons {
    if coupon.lines.has(id) and not coupon.lines.has(twin) { coupon.lines.push(twin) }
  }

  home.remove_line(id)
}
