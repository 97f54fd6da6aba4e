// How a line is measured. A saved line has this as `unit` and `converted_to`, for the sake of older
// pages.
import ./household { Line, Unit }

pub table Distance | unit: Unit {
  km               | :km
  mile             | :mile
}

// Its number is in `unit`, and its factor is `per` some unit. Those are the same, except that a
// factor per km or seat-km takes a number of km or of miles.
pub type Measure { pub readonly unit: Unit, pub readonly per: Unit }
  claim if @per is :km | :seat_km { @unit is :km | :mile } else { @unit == @per }

pub fn Measure.new(per: Unit, distance: Distance = :km) -> Measure {
  Measure { unit: if per is :km | :seat_km { distance.unit } else { per }, per }
}

pub fn Measure.of(line: Line) -> Measure {
  claim result.unit == (if line.unit == :seat_km { :km } else { line.unit })
  claim result.per == line.counted_unit()

  Measure(line.counted_unit(), if line.unit == :mile { :mile } else { :km })
}

// A line's `unit` and `converted_to`.
pub fn Measure.as_saved(self) -> (Unit, Unit?) {
  if @unit == :mile and @per != :mile { (:mile, @per) } else { (@per, none) }
}

pub fn Measure.is_by_seat(self) -> Bool { @per == :seat_km }

pub fn Measure.distance(self) -> Distance? {
  match @unit {
    :km => :km
    :mile => :mile
    else => none
  }
}
