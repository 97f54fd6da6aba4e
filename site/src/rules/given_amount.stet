// The number in a line's form, with the unit that the family gave it. Choosing a factor changes
// nothing here. Its unit is passed in as `per`, which is none for a line with no factor.
import ./household { Amount, Line, Unit }
import ./measure { Distance, Measure }

pub type GivenAmount {
  pub readonly number: Amount?,
  // What the number is in, and how the line is measured if it has no factor.
  pub readonly measure: Measure,
  // What the menus offer: seat-km under "Measured in" gives the first, and "Unit of distance" shows
  // the second while the number isn't a distance.
  seat_distance: Distance = :km,
  next_distance: Distance = :km,
  // How many numbers have been replaced while they were held back.
  replaced: Int = 0,
}
  // Only a factor turns miles into plain km.
  claim @measure.is_by_seat() or @measure.per == @measure.unit
  claim if @measure.is_by_seat() { @measure.unit == @seat_distance.unit }

// The fields of a line that say how much of it there is each time.
pub data EachTime { amount: Amount, unit: Unit, converted_to: Unit? }

pub fn GivenAmount.blank(unit: Unit) -> GivenAmount {
  GivenAmount { number: none, measure: Measure(unit) }
}

pub fn GivenAmount.saved_in(line: Line) -> GivenAmount {
  claim result.number == line.amount and result.measure.unit == Measure.of(line).unit

  var given = GivenAmount.blank(line.unit)
  given.set(line.amount, Measure.of(line))
  given
}

// How the line is measured beside a factor. The number's field is in this measure's unit.
pub fn GivenAmount.beside(self, per: Unit?) -> Measure {
  claim result.per == (per else @measure.per)

  if per is some(unit) { Measure(unit, @distance()) } else { @measure }
}

// What "Unit of distance" shows.
pub fn GivenAmount.distance(self) -> Distance { @measure.distance() else @next_distance }

// A number that doesn't fit the factor is held back: it's kept, but it isn't in the field.
pub fn GivenAmount.fits(self, per: Unit?) -> Bool {
  spec is_convertible = @measure.unit is :km | :mile and per is some(:km | :seat_km)
  claim result == (per is none or per == @measure.unit or is_convertible)

  @beside(per).unit == @measure.unit
}

pub fn GivenAmount.held_back(self, per: Unit?) -> Amount? {
  if @fits(per) { none } else { @number }
}

// Which number the field is for. While one is held back, it's for the one that will replace that.
pub fn GivenAmount.field_key(self, per: Unit?) -> Int {
  if @held_back(per) is none { @replaced } else { @replaced + 1 }
}

pub fn GivenAmount.each_time(self, per: Unit?) -> EachTime? {
  claim (result is not none) == (@number is not none and @fits(per))

  // A number is never counted in a unit that it wasn't given, and always in its factor's.
  claim if result is some(found) {
    found.amount == @number
      and (if found.unit == :seat_km { :km } else { found.unit }) == @measure.unit
      and (found.converted_to else found.unit) == @beside(per).per
  }

  if not @fits(per) { return none }
  (unit, converted_to) = @beside(per).as_saved()
  EachTime { amount: try @number, unit, converted_to }
}

// Takes what's in the field. While a number is held back, only a number replaces it.
pub fn GivenAmount.enter(edit self, typed: Amount?, per: Unit?) {
  claim if typed is not none or (old self).fits(per) {
    @number == typed and @measure.unit == (old self).beside(per).unit and @fits(per)
  } else {
    identical(self, old self)
  }

  // So the field isn't drawn afresh under someone's fingers.
  claim @field_key(per) == (old self).field_key(per)

  if typed is none and not @fits(per) { return }
  if @held_back(per) is not none { @replaced += 1 }
  @set(typed, @beside(per))
}

// Typing seats makes a distance one by the seat, so that they're kept if it loses its factor.
pub fn GivenAmount.count_seats(edit self) {
  claim @number == old @number and @measure.unit == old @measure.unit

  if @measure.distance() is some(distance) { @set(@number, Measure(:seat_km, distance)) }
}

// A choice under "Measured in".
pub fn GivenAmount.measure_in(edit self, chosen: Unit) {
  claim @number == old @number and (chosen == :seat_km or @measure.unit == chosen)

  @measure = if chosen == :seat_km { Measure(chosen, @seat_distance) } else { Measure(chosen) }
}

// A choice under "Unit of distance", which says nothing of a number that isn't a distance.
pub fn GivenAmount.choose_distance(edit self, chosen: Distance) {
  claim @number == old @number and @beside(:km).unit == chosen.unit
  claim (old @measure.unit).is_distance() or @measure == old @measure

  match @measure.per {
    :km | :mile => @measure = Measure(chosen.unit)
    :seat_km => @set(@number, Measure(:seat_km, chosen))
    else => @next_distance = chosen
  }
}

fn GivenAmount.set(edit self, number: Amount?, measure: Measure) {
  @number = number
  @measure = if measure.is_by_seat() { measure } else { Measure(measure.unit) }
  @seat_distance = measure.distance() else :km
}

pub proof fn looking_leaves_no_trace(given: GivenAmount, unit: Unit, distance: Distance) {
  claim after_unit(after_unit(given, unit), given.measure.per) == given
  claim after_distance(after_distance(given, distance), given.distance()) == given
}

fn after_unit(take given: GivenAmount, unit: Unit) -> GivenAmount {
  given.measure_in(unit)
  given
}

fn after_distance(take given: GivenAmount, distance: Distance) -> GivenAmount {
  given.choose_distance(distance)
  given
}
