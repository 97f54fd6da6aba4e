// The swap in a coupon's form: what it's for, and the ratios that the family gave it.
import ./household { Coupon, FactorId, Household, Line, Ratio, Swap, Unit }
import ./refusal { Refusal }

// What's chosen for a coupon that only uses less.
const no_swap: FactorId = ""

// The unit that's given up, and the one that's used instead.
pub type Units = (Unit, Unit)

pub type GivenSwap {
  pub readonly to: FactorId,
  saved_from: Unit?,
  // A ratio that was given for one pair of units means nothing for another.
  ratios: Map<Units, Ratio?> = Map(),
  has_lost_factor: Bool = false,
}

pub fn GivenSwap.saved_in(coupon: Coupon, home: Household) -> GivenSwap {
  swap = coupon.swap else return GivenSwap { to: no_swap, saved_from: none }
  var given = GivenSwap { to: swap.to, saved_from: swap.from }
  given.has_lost_factor = given.is_deleted(home)
  if home.factors.get(swap.to) is some(factor) { given.enter((swap.from, factor.unit), swap.ratio) }
  given
}

pub fn GivenSwap.is_deleted(self, home: Household) -> Bool {
  @to != no_swap and not home.factors.has(@to)
}

// Another tab may have deleted the factor that this one replaces.
pub fn GivenSwap.choose(edit self, to: FactorId, home: Household) {
  if @is_deleted(home) { @has_lost_factor = true }
  @to = to
}

// It's none until there are lines and a factor.
pub fn GivenSwap.units(self, lines: [Line], home: Household) -> Units? {
  first = try lines.first()
  to = try home.factors.get(@to)?.unit

  // Only unknown lines in miles suit more than one unit. The saved unit comes first, so that
  // reopening a coupon changes nothing. The new factor's is next, since then the ratio can be 1.
  // Failing those it's km, which is what such a line's factor is likeliest to be per.
  preferred: List<Unit?> = [@saved_from, to, :km]
  suited = copy preferred.filter_map(it => it).first_where(it => suits_all(lines, it, home))
  (suited else first.counted_unit(), to)
}

// The ratio for a deleted factor may have been anything, so after that 1 would only be a guess.
pub fn GivenSwap.ratio(self, units: Units) -> Ratio? {
  if @ratios.get(units) is some(given) { return given }
  if units.0 == units.1 and not @has_lost_factor { 1 } else { none }
}

pub fn GivenSwap.enter(edit self, units: Units, ratio: Ratio?) { @ratios[units] = ratio }

// The swap to save, which is none for a coupon that only uses less.
pub fn GivenSwap.read(self, lines: [Line], home: Household) -> Swap? {
  if @to == no_swap { return none }
  units = @units(lines, home) else fail Refusal("Its factor has been deleted, so choose another.")
  if not suits_all(lines, units.0, home) { fail mismatch(lines) }
  ratio = @ratio(units) else fail Refusal("Say how much of the new thing it takes.")
  Swap { from: units.0, to: @to, ratio }
}

fn suits_all(lines: [Line], from: Unit, home: Household) -> Bool {
  lines.all(line => home.suits_swap(line, from))
}

fn mismatch(lines: [Line]) -> Refusal {
  if lines.all(line => line.unit == :mile) {
    Refusal("To be swapped together, lines need factors that are per the same unit.")
  } else {
    Refusal("To be swapped together, lines have to be measured in the same unit.")
  }
}
