// All that a family has entered. This is what's saved, and every figure is worked out from it.
import json { Json }

pub type PersonId = distinct Text
pub type FactorId = distinct Text
pub type LineId = distinct Text
pub type CouponId = distinct Text

pub table Category | title: Str   | noun: Str   | usual_unit: Unit {
  trips            | "Trips"      | "trip"      | :km
  bills            | "Fuel bills" | "fuel bill" | :kwh
  meals            | "Meals"      | "meal"      | :portion
  purchases        | "Purchases"  | "purchase"  | :item
}

// A car's kilometre carries everyone in it, while a seat-km is one ticket's.
pub table Unit | one: Str  | many: Str {
  km           | "km"      | "km"
  mile         | "mile"    | "miles"
  seat_km      | "seat-km" | "seat-km"
  kwh          | "kWh"     | "kWh"
  litre        | "litre"   | "litres"
  gallon       | "gallon"  | "gallons"
  cubic_metre  | "m³"      | "m³"
  therm        | "therm"   | "therms"
  kg           | "kg"      | "kg"
  portion      | "portion" | "portions"
  item         | "item"    | "items"
  night        | "night"   | "nights"
}

pub fn Unit.is_distance(self) -> Bool { self is :km | :mile | :seat_km }

// The limits are far above what a household uses, and keep the arithmetic from overflowing.
pub type TwoPlaces = Decimal(2)
pub type ThreePlaces = Decimal(3)
pub type Amount = TwoPlaces where 0 < it <= 1_000_000, "Enter a number above 0, up to 1,000,000."
pub type Ratio = TwoPlaces where 0 < it <= 100, "Enter a number above 0, up to 100."
pub type KgPerUnit = ThreePlaces where 0 <= it <= 100_000, "Enter a number from 0 to 100,000."
pub type Times = Int where 1 <= it <= 2000, "Enter a whole number from 1 to 2,000."
pub const most_seats = 99
pub type Seats = Int where 1 <= it <= most_seats, "Enter a whole number from 1 to 99."
pub type Percent = Int where 1 <= it <= 100, "Enter a whole number from 1 to 100."
pub type Price = Int where 0 <= it <= 1_000_000, "Enter a whole number from 0 to 1,000,000."

// Amounts are worked out in ticks, which are so small that 0.01 miles is a whole number of a km's.
pub type Ticks = Int where it >= 0
pub const ticks_per_unit = 1_562_500
pub const ticks_per_mile = ticks_per_unit * 1_609_344 / 1_000_000

pub data Factor { name: Text, category: Category, unit: Unit, low: KgPerUnit, high: KgPerUnit }
  where low <= high

pub data Line {
  name: Text,
  category: Category,
  unit: Unit,
  factor: FactorId? = none,
  amount: Amount,
  times_a_year: Times = 1,
  seats: Seats = 1,
  // This only says who the line is split between. If it names nobody, that's everyone.
  people: List<PersonId> = [],
  // What its miles are turned into, for a factor per km or seat-km. `unit` still says miles, so an
  // older page that drops this field lists the line as unknown, and doesn't take its miles for km.
  converted_to: Unit? = none,
} where converted_to is none or (unit == :mile and converted_to is some(:km | :seat_km))

// Each `from` unit that's given up becomes `ratio` units of the factor `to`.
pub data Swap { from: Unit, to: FactorId, ratio: Ratio = 1 }

// A planned change, which takes `percent` of some lines away, or swaps it for something else.
pub data Coupon {
  name: Text,
  lines: List<LineId>,
  percent: Percent,
  swap: Swap? = none,
  is_clipped: Bool = false,
  // What it costs up front. It's none if that's unknown, which isn't the same as free.
  price: Price? = none,
  // Coupons with the same number are alternatives. A number that no other coupon has means nothing.
  choice: Int? = none,
}

pub data Household {
  name: Text,
  people: Map<PersonId, Text>,
  factors: Map<FactorId, Factor>,
  lines: Map<LineId, Line>,
  coupons: Map<CouponId, Coupon>,
  budget: Price? = none,
} where has_no_clash(coupons), "two coupons that are alternatives are both clipped"

fn has_no_clash(coupons: Map<CouponId, Coupon>) -> Bool {
  coupons.all((id, coupon) => {
    not coupon.is_clipped
      or coupon.choice is none
      or coupons.all((other, it) => not it.is_clipped or it.choice != coupon.choice or other == id)
  })
}

pub Household is Json

pub fn Line.in_a_year(self) -> TwoPlaces { @amount * @times_a_year * @seats }

// The unit that its factor and its swaps have to be in.
pub fn Line.counted_unit(self) -> Unit { @converted_to else @unit }

// Its amount in the counted unit.
pub fn Line.ticks_each_time(self) -> Ticks {
  ticks = if @converted_to is none { ticks_per_unit } else { ticks_per_mile }
  @amount.units * (ticks / 100)
}

// A year of it, in hundred-millionths of the counted unit.
pub spec fn Line.exact_year(self) -> Int {
  millionths = if @unit == :mile and @counted_unit() != :mile { 1_609_344 } else { 1_000_000 }
  @amount.units * millionths * @times_a_year * @seats
}

// It's none if the line never had a factor, or if that has since been deleted. A factor that's in
// another unit says nothing about the line either.
pub fn Household.factor_of(self, line: Line) -> Factor? {
  claim (result is none)
    == not @factors.any((id, it) => line.factor == id and it.unit == line.counted_unit())
  claim if result is not none { line.factor is some(id) and result == @factors.get(id) }

  factor = try @factors.get(try line.factor)
  if factor.unit == line.counted_unit() { factor } else { none }
}

// Whether a swap from this unit may cover the line. An unknown one in miles may yet get a factor
// per km, or one per mile.
pub fn Household.suits_swap(self, line: Line, from: Unit) -> Bool {
  is_undecided = line.unit == :mile and line.converted_to != :seat_km and @factor_of(line) is none
  if is_undecided { from is :km | :mile } else { from == line.counted_unit() }
}

pub fn Household.clipped(self) -> List<CouponId> {
  claim every id: CouponId {
    result.has(id) == (@coupons.get(id) is some(it) and it.is_clipped)
  }

  claim @are_compatible(result)

  @coupons.filter((_, coupon) => coupon.is_clipped).keys()
}

pub fn Household.coupon_names(self, ids: [CouponId]) -> List<Text> {
  ids.filter_map(id => @coupons.get(id)?.name)
}

pub fn Household.lines_of(self, coupon: Coupon) -> List<Line> {
  claim result.size == @lines.keys().count(id => coupon.lines.has(id))
  claim every id, line in @lines {
    if coupon.lines.has(id) { result.has(line) }
  }

  @lines.filter((id, _) => coupon.lines.has(id)).values()
}

// The section that gives a coupon or a set its colour, which is that of its first line.
pub fn Household.section_of(self, ids: [CouponId]) -> Category? {
  ids.filter_map(id => @coupons.get(id)).flat_map(coupon => @lines_of(coupon)).first()?.category
}

pub fn Household.sharers(self, line: Line) -> List<PersonId> {
  spec names_nobody = not @people.keys().any(id => line.people.has(id))
  claim result == @people.keys().filter(id => names_nobody or line.people.has(id))

  named = @people.keys().filter(id => line.people.has(id))
  if named.is_empty() { @people.keys() } else { named }
}

// Naming more people never adds seats, so the page points out when there seem to be too few.
pub fn Household.lacks_seats(self, line: Line) -> Bool {
  line.counted_unit() == :seat_km and line.seats < @sharers(line).size
}

// The person's lines stay on the receipt, and are split between those who are left.
pub fn Household.remove_person(edit self, id: PersonId) {
  @people.retain((other, _) => other != id)
  for _, edit line in @lines { line.people.retain(other => other != id) }
}

pub fn Household.remove_line(edit self, id: LineId) {
  claim every key, was in old @coupons {
    @coupons.get(key) is some(coupon) and coupon.lines == was.lines.filter(other => other != id)
  }

  @lines.retain((other, _) => other != id)
  for _, edit coupon in @coupons { coupon.lines.retain(other => other != id) }
}

pub fn Household.remove_factor(edit self, id: FactorId) {
  @factors.retain((other, _) => other != id)
}

pub fn Household.remove_coupon(edit self, id: CouponId) {
  @coupons.retain((other, _) => other != id)
}

pub fn Household.are_alternatives(self, a: CouponId, b: CouponId) -> Bool {
  a != b and @coupons.get(a)?.choice is some(choice) and @coupons.get(b)?.choice == choice
}

// No two of them are from one choice.
pub spec fn Household.are_compatible(self, ids: [CouponId]) -> Bool {
  every a in ids {
    every b in ids { not @are_alternatives(a, b) }
  }
}

pub fn Household.alternatives(self, id: CouponId) -> List<CouponId> {
  claim every other: CouponId { result.has(other) == @are_alternatives(id, other) }

  if @coupons.get(id)?.choice is none { return [] }
  @coupons.keys().filter(other => @are_alternatives(id, other))
}

// Clipping a coupon unclips its alternatives.
pub fn Household.set_clipped(edit self, id: CouponId, is_clipped: Bool) {
  claim @coupons.keys() == (old @coupons).keys()
  claim every key, was in old @coupons {
    is_displaced = is_clipped and (old self).are_alternatives(id, key)
    is_on = if key == id { is_clipped } else { was.is_clipped and not is_displaced }
    @coupons.get(key) == Coupon { ..was, is_clipped: is_on }
  }

  others = @alternatives(id)
  for key, edit coupon in @coupons {
    stays_on = coupon.is_clipped and not (is_clipped and others.has(key))
    coupon.is_clipped = if key == id { is_clipped } else { stays_on }
  }
}

pub fn Household.clip_only(edit self, ids: [CouponId]) {
  claim @is_with_only(old self, ids)

  for id, edit coupon in @coupons { coupon.is_clipped = ids.has(id) }
}

pub fn Household.with_only(take self, ids: [CouponId]) -> Household {
  claim result.is_with_only(old self, ids)

  @clip_only(ids)
  self
}

// Just these coupons are clipped, and the figures' other inputs are as they were.
pub spec fn Household.is_with_only(self, before: Household, ids: [CouponId]) -> Bool {
  identical(@lines, before.lines)
    and identical(@factors, before.factors)
    and @coupons.keys() == before.coupons.keys()
    and every id, was in before.coupons {
      @coupons.get(id) == Coupon { ..was, is_clipped: ids.has(id) }
    }
}

// The alternatives that a coupon gets by naming these. One from another choice brings the rest.
pub fn Household.joined_by(self, id: CouponId, named: [CouponId]) -> List<CouponId> {
  claim every other: CouponId {
    is_brought =
      named.any(it => it != id and not @are_alternatives(id, it) and @are_alternatives(it, other))
    result.has(other) == (other != id and @coupons.has(other) and (named.has(other) or is_brought))
  }

  newcomers = named.filter(it => it != id and not @are_alternatives(id, it))
  @coupons.keys().filter(
    other => other != id and (named.has(other) or newcomers.any(it => @are_alternatives(it, other)))
  )
}

// Adds or replaces a coupon. Its choice goes by the alternatives that are named.
pub fn Household.save_coupon(edit self, id: CouponId, coupon: Coupon, named: [CouponId]) {
  spec joined = (old self).joined_by(id, named)
  spec earliest = joined.first_where(it => (old @coupons).get(it)?.is_clipped == true)
  claim @coupons.get(id) is some(saved) and saved == Coupon { ..coupon, choice: saved.choice }
  claim every other: CouponId { @are_alternatives(id, other) == joined.has(other) }
  claim every key, was in old @coupons {
    stays_on = not coupon.is_clipped and earliest == key
    key == id
      or (@coupons.get(key) is some(now)
        and now
          == (if joined.has(key) {
            Coupon { ..was, choice: now.choice, is_clipped: stays_on }
          } else {
            was
          }))
  }

  others = @joined_by(id, named)
  choice = if others == @alternatives(id) { @coupons.get(id)?.choice } else { @unused_choice() }
  prove every other in others { choice is not none and other != id and @coupons.has(other) }
  kept: CouponId? = if coupon.is_clipped {
    id
  } else {
    others.first_where(it => @coupons.get(it)?.is_clipped == true)
  }

  @coupons[id] = coupon
  put_in_choice(edit @coupons, others + [id], choice, kept)
}

fn put_in_choice(
  edit coupons: Map<CouponId, Coupon>,
  ids: [CouponId],
  choice: Int?,
  clipped: CouponId?,
) {
  claim coupons.keys() == (old coupons).keys()
  claim every id, was in old coupons {
    coupons.get(id)
      == (if ids.has(id) { Coupon { ..was, choice, is_clipped: clipped == id } } else { was })
  }

  for id, edit coupon in coupons {
    if ids.has(id) { (coupon.choice, coupon.is_clipped) = (choice, clipped == id) }
  }
}

fn Household.unused_choice(self) -> Int {
  claim every _, it in @coupons { it.choice != result }

  var number = 1
  while @coupons.any((_, it) => it.choice == number) { number += 1 }
  number
}
