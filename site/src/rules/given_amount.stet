// The number in a line's form, with the unit that the family gave it. Choosing a factor changes
// nothing here. Its unit is passed in as `per`, which is none for a line with no factor.
import ./household { Amount, Line, Unit }

// Each menu sets just one of these fields, so looking at a choice and going back leaves no trace.
pub type GivenAmount {
  pub readonly number: Amount?,
  pub readonly measured_in: Unit,
  // What seat-km stands for, whenever that's what it's measured in.
  is_seat_in_miles: Bool,
  // What a distance would be typed in, while it's measured in something that isn't one.
  is_next_in_miles: Bool = false,
}

// The fields of a line that say how much of it there is each time.
pub data EachTime { amount: Amount, unit: Unit, converted_to: Unit? }

pub fn GivenAmount.blank(unit: Unit) -> GivenAmount {
  GivenAmount { number: none, measured_in: unit, is_seat_in_miles: false }
}

pub fn GivenAmount.saved_in(line: Line) -> GivenAmount {
  claim result.number == line.amount and result.unit() == plain(line.unit)

  GivenAmount {
    number: line.amount,
    measured_in: if line.converted_to == :seat_km { :seat_km } else { line.unit },
    is_seat_in_miles: line.unit == :mile,
  }
}

// What the number is a number of. A distance by the seat is in km or miles.
pub fn GivenAmount.unit(self) -> Unit {
  if @measured_in == :seat_km { distance(@is_seat_in_miles) } else { @measured_in }
}

pub fn GivenAmount.fits(self, per: Unit?) -> Bool {
  wanted = per else return true
  if wanted is :km | :seat_km { @measured_in.is_distance() } else { @unit() == wanted }
}

// The unit that's shown beside the number's field.
pub fn GivenAmount.field_unit(self, per: Unit?) -> Unit {
  claim if @fits(per) { result == @unit() }

  wanted = per else return @unit()
  if wanted is not (:km | :seat_km) { return wanted }
  if @measured_in.is_distance() { @unit() } else { distance(@is_next_in_miles) }
}

pub fn GivenAmount.each_time(self, per: Unit?) -> EachTime? {
  spec is_convertible = @unit() is :km | :mile and per is some(:km | :seat_km)
  claim (result is not none)
    == (@number is not none and (per is none or per == @unit() or is_convertible))

  // A number is never counted in a unit that it wasn't given, and always in its factor's.
  claim if result is some(found) {
    found.amount == @number
      and plain(found.unit) == @unit()
      and (found.converted_to else found.unit) == (per else @measured_in)
  }

  if not @fits(per) { return none }
  counted = per else @measured_in
  if @unit() == :mile and counted != :mile {
    EachTime { amount: try @number, unit: :mile, converted_to: counted }
  } else {
    EachTime { amount: try @number, unit: counted, converted_to: none }
  }
}

// Takes what's in the field. While a number that doesn't fit is held back, only a number replaces
// it.
pub fn GivenAmount.enter(edit self, typed: Amount?, per: Unit?) {
  claim if typed is not none or (old self).fits(per) {
    @number == typed and @unit() == (old self).field_unit(per) and @fits(per)
  } else {
    identical(self, old self)
  }

  if typed is none and not @fits(per) { return }
  shown = @field_unit(per)
  @number = typed
  @measured_in = if (per else @measured_in) == :seat_km { :seat_km } else { shown }
  @is_seat_in_miles = shown == :mile
}

// A choice under "Measured in".
pub fn GivenAmount.measure_in(edit self, chosen: Unit) {
  claim @number == old @number and (chosen == :seat_km or @unit() == chosen)

  @measured_in = chosen
}

// A choice under "Unit of distance", which says nothing of a number that isn't a distance.
pub fn GivenAmount.choose_distance(edit self, is_in_miles: Bool) {
  claim @number == old @number and @field_unit(:km) == distance(is_in_miles)
  claim (old @measured_in).is_distance() or @unit() == (old self).unit()

  match @measured_in {
    :km | :mile => @measured_in = distance(is_in_miles)
    :seat_km => @is_seat_in_miles = is_in_miles
    else => @is_next_in_miles = is_in_miles
  }
}

fn distance(is_in_miles: Bool) -> Unit {
  if is_in_miles { :mile } else { :km }
}

spec fn plain(unit: Unit) -> Unit {
  if unit == :seat_km { :km } else { unit }
}

pub proof fn looking_leaves_no_trace(given: GivenAmount, unit: Unit, is_in_miles: Bool) {
  claim after_unit(after_unit(given, unit), given.measured_in) == given
  claim after_distance(after_distance(given, is_in_miles), given.field_unit(:km) == :mile) == given
}

fn after_unit(take given: GivenAmount, unit: Unit) -> GivenAmount {
  given.measure_in(unit)
  given
}

fn after_distance(take given: GivenAmount, is_in_miles: Bool) -> GivenAmount {
  given.choose_distance(is_in_miles)
  given
}
