// Makes one trip of two, once the family has said that they're the same.
import ./household { Coupon, CouponId, Household, Line, LineId, PersonId, most_seats }

// The twin gains the people, seats and coupons of the line that goes, and its route too if only
// that has a figure.
pub fn merge(edit home: Household, id: LineId, twin: LineId, trip: Line) {
  spec before = (old home).lines
  claim every other: LineId {
    is_copy = other == id and id != twin and before.has(twin)
    home.lines.has(other) == (before.has(other) and not is_copy)
  }

  claim every other, line in home.lines {
    before.get(other) is some(was)
      and if other == twin and id != twin {
        is_both(line, was, trip, old home)
      } else {
        line == was
      }
  }

  // The trip that's left has a figure if either had one.
  claim if id != twin and before.get(twin) is some(was) and home.lines.get(twin) is some(left) {
    (home.factor_of(left) is none)
      == ((old home).factor_of(was) is none and (old home).factor_of(trip) is none)
  }

  // A coupon on either trip is on the one that's left.
  claim every key, was in (old home).coupons {
    is_moved = before.has(twin) and was.lines.has(id)
    home.coupons.get(key) is some(coupon)
      and coupon.lines.has(twin) == (was.lines.has(twin) or is_moved)
  }

  if id == twin or not home.lines.has(twin) { return }
  home.lines[twin] = combined(home, home.lines[twin], trip)
  extend_coupons(edit home.coupons, id, twin)
  home.remove_line(id)
}

fn extend_coupons(edit coupons: Map<CouponId, Coupon>, from: LineId, to: LineId) {
  claim every key, was in old coupons {
    coupons.get(key) is some(it) and it.lines.has(to) == (was.lines.has(to) or was.lines.has(from))
  }

  for _, edit coupon in coupons {
    if coupon.lines.has(from) and not coupon.lines.has(to) { coupon.lines.push(to) }
  }
}

fn combined(home: Household, twin: Line, trip: Line) -> Line {
  claim is_both(result, twin, trip, home)

  // A line that names nobody who still lives here is everyone's.
  are_named = [twin, trip].all(line => home.people.keys().any(id => line.people.has(id)))
  newcomers = trip.people.filter(id => not twin.people.has(id))
  has_only_figure = home.factor_of(trip) is not none and home.factor_of(twin) is none
  kept = if has_only_figure {
    Line { ..trip, name: twin.name, category: twin.category }
  } else {
    twin
  }

  shared = Line { ..kept, people: if are_named { twin.people + newcomers } else { [] } }
  if twin.counted_unit() != :seat_km or trip.counted_unit() != :seat_km { return shared }

  // If either had too few seats there's no telling whose they were, so they may be the same ones.
  larger = max(twin.seats, trip.seats)
  if home.lacks_seats(twin) or home.lacks_seats(trip) { return Line { ..shared, seats: larger } }
  Line { ..shared, seats: home.sharers(shared).size.clamp(larger, most_seats) }
}

// The most seats that a form takes. The claim has its own copy, so that it checks the code's.
const seat_limit = 99

// Nobody is left off a merged trip or loses their seat, and no seat is made up or counted twice.
spec fn is_both(merged: Line, twin: Line, trip: Line, home: Household) -> Bool {
  travellers = home.sharers(merged)
  has_everyone = every person: PersonId {
    travellers.has(person) == (home.sharers(twin).has(person) or home.sharers(trip).has(person))
  }

  if not has_everyone { return false }

  // The route is the twin's, unless that would lose the only figure.
  source = if home.factor_of(twin) is none and home.factor_of(trip) is not none {
    trip
  } else {
    twin
  }

  expected = Line {
    ..twin,
    factor: source.factor,
    unit: source.unit,
    converted_to: source.converted_to,
    amount: source.amount,
    times_a_year: source.times_a_year,
    people: merged.people,
    seats: merged.seats,
  }

  if merged != expected { return false }
  if twin.counted_unit() != :seat_km or trip.counted_unit() != :seat_km {
    return merged.seats == source.seats
  }

  larger = max(twin.seats, trip.seats)
  were_seated = home.sharers(twin).size <= twin.seats and home.sharers(trip).size <= trip.seats
  larger <= merged.seats <= (if were_seated { max(larger, travellers.size) } else { larger })
    and if were_seated { merged.seats >= min(travellers.size, seat_limit) }
}
