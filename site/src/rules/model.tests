// A slow, plain model of the rules in README.md. It shares no arithmetic with the code or with
// truth.stet, and finds a range by trying every factor at each of its ends.
import big { Integer }
import random
import ./activities { known_year }
import ./estimate { Estimate }
import ./fixtures { in_miles }
import ./household {
  Coupon, CouponId, Factor, FactorId, Household, Line, LineId, PersonId, Price, Swap, ThreePlaces,
  TwoPlaces, Unit,
}
import ./plans { advise, best_plan }
import ./range { Range, parts_per_kg }
import ./ranking { Verdict, verdict }
import ./receipt { Offer, Receipt, try_out }
import ./shares { split }

const most_coupons = 6

// Amounts are counted in units of 10^-40, which is finer than eight percentages need.
fn one_unit() -> Integer { Integer.from_int(10).pow(40) }

fn quotient(a: Integer, b: Integer, rounding: Round) -> Integer {
  a.div_rounded(b, rounding) else panic("no divisor is zero")
}

fn hundredths(amount: Integer, count: Int) -> Integer {
  quotient(amount.mul_int(count), Integer.from_int(100), :floor)
}

fn counted_in(line: Line) -> Unit {
  if line.converted_to is some(unit) { unit } else { line.unit }
}

fn is_known(home: Household, line: Line) -> Bool {
  home.factors.any((id, factor) => line.factor == id and factor.unit == counted_in(line))
}

fn is_known_with(home: Household, line: Line, coupon: Coupon) -> Bool {
  swap = coupon.swap else return is_known(home, line)
  is_known(home, line) and swap.from == counted_in(line) and home.factors.has(swap.to)
}

fn turn(home: Household, coupon: Coupon) -> (Int, Int) {
  swap = coupon.swap else return (0, 0)
  factor = home.factors[swap.to]
  (coupon.percent, swap.ratio.units * (factor.low.units + factor.high.units))
}

// How much of each factor the household uses in a year.
fn usage(home: Household, made: [CouponId]) -> List<(FactorId, Integer)> {
  var used = List<(FactorId, Integer)>()
  for line_id, line in home.lines {
    if not is_known(home, line) { continue }
    coupons = home.coupons.filter(
      (id, it) => made.has(id) and it.lines.has(line_id) and is_known_with(home, line, it)
    )
    var left = hundredths(one_unit(), line.amount.units * line.times_a_year * line.seats)
    if line.unit == :mile and counted_in(line) != :mile {
      left = quotient(left.mul_int(1_609_344), Integer.from_int(1_000_000), :floor)
    }

    for coupon in coupons.values().sorted_by(it => turn(home, it)) {
      if coupon.swap is some(swap) {
        used.push((swap.to, hundredths(hundredths(left, coupon.percent), swap.ratio.units)))
      }

      left = hundredths(left, 100 - coupon.percent)
    }

    used.push((line.factor else panic("it's known"), left))
  }

  used
}

// What one year's usage weighs over another's.
fn excess(
  home: Household,
  year: [(FactorId, Integer)],
  other: [(FactorId, Integer)],
  middle: Round,
) -> Range {
  var cases: List<Integer> = [Integer.from_int(0)]
  for id, factor in home.factors {
    var net = Integer.from_int(0)
    for (used, amount) in year {
      if used == id { net = net.add(amount) }
    }

    for (used, amount) in other {
      if used == id { net = net.sub(amount) }
    }

    cases = cases.map(it => it.add(net.mul_int(factor.low.units)))
      + cases.map(it => it.add(net.mul_int(factor.high.units)))
  }

  cases.sort_with((a, b) => a.compare(b) < 0)
  (least, most) = (cases[0], cases[cases.size - 1])
  Range {
    low: in_parts(least, :floor),
    middle: in_parts(hundredths(least.add(most), 50), middle),
    high: in_parts(most, :ceiling),
  }
}

fn in_parts(grams: Integer, rounding: Round) -> i128 {
  quotient(grams.mul_int(parts_per_kg / 1000), one_unit(), rounding).to_i128() else panic("it fits")
}

fn are_changes_known(home: Household, made: [CouponId], lines: Map<LineId, Line>) -> Bool {
  coupons = made.map(id => home.coupons[id])
  lines.all((id, line) => coupons.all(it => not it.lines.has(id) or is_known_with(home, line, it)))
}

fn is_unknown_swap(home: Household, id: CouponId) -> Bool {
  coupon = home.coupons[id]
  home.lines.any((line_id, line) => {
    coupon.lines.has(line_id) and is_known(home, line) and not is_known_with(home, line, coupon)
  })
}

fn marked(range: Range, are_known: [Bool], is_rest_known: Bool) -> Estimate {
  if is_rest_known and not are_known.has(false) { return :known(range) }
  if are_known.has(true) { :partly_known(range) } else { :unknown }
}

fn total(home: Household, made: [CouponId]) -> Estimate {
  marked(
    excess(home, usage(home, made), [], :ceiling),
    home.lines.map((_, line) => is_known(home, line)),
    are_changes_known(home, made, home.lines),
  )
}

fn is_one_choice(a: Coupon, b: Coupon) -> Bool { a.choice is not none and a.choice == b.choice }

fn worth(home: Household, made: [CouponId], id: CouponId) -> Estimate {
  coupon = home.coupons[id]
  others = made.filter(it => it != id and not is_one_choice(home.coupons[it], coupon))
  lines = home.lines.filter((line_id, _) => coupon.lines.has(line_id))
  saved = excess(home, usage(home, others), usage(home, others + [id]), :floor)
  marked(
    saved,
    lines.map((_, line) => is_known_with(home, line, coupon)),
    are_changes_known(home, others, lines),
  )
}

// Each coupon starts with a label of its own, and each line gives all of its coupons the least.
fn sets_in(home: Household) -> List<List<CouponId>> {
  made = home.coupons.keys().filter(id => home.coupons[id].is_clipped)
  var labels = Map<CouponId, Int>()
  for at, id in made { labels[id] = at }
  for line_id, _ in home.lines {
    joined = made.filter(id => home.coupons[id].lines.has(line_id)).map(id => labels[id])
    least = joined.min() else continue
    for _, edit label in labels {
      if joined.has(label) { label = least }
    }
  }

  List.filled_by(made.size, at => made.filter(id => labels[id] == at)).filter(ids => ids.size > 1)
}

fn worth_together(home: Household, ids: [CouponId]) -> Estimate {
  others = home.coupons.keys().filter(id => home.coupons[id].is_clipped and not ids.has(id))
  var are_known = List<Bool>()
  for line_id, line in home.lines {
    for coupon in ids.map(id => home.coupons[id]) {
      if coupon.lines.has(line_id) { are_known.push(is_known_with(home, line, coupon)) }
    }
  }

  marked(excess(home, usage(home, others), usage(home, others + ids), :floor), are_known, true)
}

// Mostly a small, awkward number, and sometimes one at a limit.
fn draw(edit rng: random.Rng, least: Int, usual: Int, most: Int) -> Int {
  match rng.below(10) {
    0 => least
    1 => most
    else => least + rng.below(usual - least)
  }
}

fn draw_unit(edit rng: random.Rng) -> Unit {
  if rng.below(8) == 0 { :km } else { :seat_km }
}

// Factor 4 has been deleted.
fn draw_factor(edit rng: random.Rng) -> FactorId { FactorId("{rng.below(5)}") }

fn draw_ends(edit rng: random.Rng) -> Factor {
  a = ThreePlaces.units(draw(edit rng, 0, 5000, 100_000_000))
  b = ThreePlaces.units(draw(edit rng, 0, 5000, 100_000_000))
  Factor { name: "", category: :trips, unit: :seat_km, low: min(a, b), high: max(a, b) }
}

// Puts some of the coupons in choices, in half of all households.
fn with_choices(take home: Household, edit rng: random.Rng) -> Household {
  if rng.below(2) == 0 { return home }
  for id in home.coupons.keys() {
    choice = rng.below(4)
    if choice > 1 { continue }
    is_taken = home.coupons.any((_, it) => it.is_clipped and it.choice == choice)
    if is_taken { home.coupons[id].is_clipped = false }
    home.coupons[id].choice = choice
  }

  home
}

fn draw_household(edit rng: random.Rng) -> Household {
  var home = Household { name: "", people: Map(), factors: Map(), lines: Map(), coupons: Map() }
  for id in ["0", "1"] { home.people[PersonId(id)] = "Someone" }
  for at in 0..4 { home.factors[FactorId("{at}")] = draw_ends(edit rng) }

  for at in 0..rng.below(5) {
    home.lines[LineId("{at}")] = Line {
      name: "Line {at}",
      category: :trips,
      unit: draw_unit(edit rng),
      factor: draw_factor(edit rng),
      amount: TwoPlaces.units(draw(edit rng, 1, 5000, 100_000_000)),
      times_a_year: draw(edit rng, 1, 4, 2000),
      seats: draw(edit rng, 1, 4, 99),
      people: [PersonId("{rng.below(3)}")],
    }

    if rng.below(3) == 0 {
      home.lines[LineId("{at}")] = in_miles(home.lines[LineId("{at}")])
    }
  }

  for at in 0..rng.below(most_coupons + 1) {
    swap = Swap {
      from: draw_unit(edit rng),
      to: draw_factor(edit rng),
      ratio: TwoPlaces.units(draw(edit rng, 1, 150, 10_000)),
    }

    home.coupons[CouponId("{at}")] = Coupon {
      name: "Coupon {at}",
      // A file may name a line twice, or one that isn't there.
      lines: List.filled_by(rng.below(5), _ => LineId("{rng.below(3)}")),
      percent: if rng.below(3) == 0 { 37 } else { draw(edit rng, 1, 100, 100) },
      swap: if rng.below(3) == 0 { none } else { swap },
      is_clipped: rng.below(4) > 0,
    }
  }

  with_choices(home, edit rng)
}

// Its lines are of like size, and its coupons mostly have one each. So it often has several sets,
// and ties.
fn draw_contest(edit rng: random.Rng) -> Household {
  var home = Household { name: "", people: Map(), factors: Map(), lines: Map(), coupons: Map() }
  for at in 0..4 {
    low = ThreePlaces.units(100 * at)
    high = low + ThreePlaces.units(50 * rng.below(3))
    home.factors[FactorId("{at}")] = Factor {
      name: "",
      category: :trips,
      unit: :seat_km,
      low,
      high,
    }

    home.lines[LineId("{at}")] = Line {
      name: "Line {at}",
      category: :trips,
      unit: :seat_km,
      factor: if rng.below(4) == 0 { draw_factor(edit rng) } else { "2" },
      amount: 1000,
      times_a_year: 1 + rng.below(3),
    }
  }

  for at in 0..2 + rng.below(7) {
    swap = Swap { from: :seat_km, to: draw_factor(edit rng) }
    home.coupons[CouponId("{at}")] = Coupon {
      name: "Coupon {at}",
      lines: List.filled_by(if rng.below(4) == 0 { 2 } else { 1 }, _ => LineId("{rng.below(4)}")),
      percent: [10, 50, 90, 100][rng.below(4)],
      swap: if rng.below(4) == 0 { swap } else { none },
      is_clipped: rng.below(6) > 0,
    }
  }

  with_choices(home, edit rng)
}

fn draw_either(edit rng: random.Rng) -> Household {
  if rng.below(3) == 0 { draw_household(edit rng) } else { draw_contest(edit rng) }
}

test "every figure on a receipt is the plain model's, at both ends and in the middle" (seed: u32) {
  var rng = random.new(seed)
  for _ in 0..10 {
    home = draw_household(edit rng)
    made = home.coupons.keys().filter(id => home.coupons[id].is_clipped)
    receipt = Receipt(home)
    expect receipt.now == total(home, [])
    expect receipt.planned == total(home, made)
    expect receipt.together == excess(home, usage(home, []), usage(home, made), :floor)
    expect receipt.offers.map(it => it.alone) == home.coupons.map((id, _) => worth(home, [], id))
    expect receipt.offers.map(it => it.adds) == home.coupons.map((id, _) => worth(home, made, id))
    for entry in receipt.entries {
      just_this = Household { ..home, lines: home.lines.filter((id, _) => id == entry.id) }
      expect entry.weights?.planned == total(just_this, made).range()
      expect entry.with_coupons() == total(just_this, made)
    }

    expect receipt.unknown_swaps().map(it => it.id) == made.filter(id => is_unknown_swap(home, id))
  }
}

test "the sets are the plain model's, and with the other coupons make up the whole saving" (
  seed: u32,
) {
  var rng = random.new(seed)
  for _ in 0..10 {
    home = draw_either(edit rng)
    receipt = Receipt(home)
    expect receipt.sets.map(it => it.ids) == sets_in(home)
    expect receipt.sets.map(it => it.saves) == sets_in(home).map(ids => worth_together(home, ids))

    // Each figure has been rounded down, by less than a part.
    lone = receipt.clipped().filter(it => not receipt.sets.any(set => set.ids.has(it.id)))
    savings = receipt.sets.map(it => it.saves) + lone.map(it => it.adds)
    claimed = savings.filter_map(it => it.range()).sum(it => it.middle)
    expect 0 <= receipt.together.middle - claimed < max(savings.size, 1)
  }
}

// What a household's one line would weigh if all of it went to the dirtiest thing that's planned.
fn at_its_dirtiest(home: Household, made: [CouponId]) -> i128 {
  var whole = copy home
  for _, edit coupon in whole.coupons { coupon.percent = 100 }
  years = [total(whole, [])] + made.map(id => total(whole, [id]))
  years.filter_map(it => it.range()?.middle).max() else panic("the line is known")
}

test "no saving on a line is claimed twice, even beside a dirtier swap or a loss" (seed: u32) {
  var rng = random.new(seed)
  for _ in 0..10 {
    home = draw_household(edit rng)
    one_line = Household { ..home, lines: home.lines.filter((id, _) => id == "0") }
    receipt = Receipt(one_line)
    planned = receipt.planned.range() else continue
    claimed = receipt.clipped().filter_map(it => it.adds.range()).sum(it => max(it.middle, 0))
    expect claimed <= at_its_dirtiest(one_line, home.clipped()) - planned.middle
  }
}

test "a coupon's preview is what the receipt shows once it's saved" (seed: u32) {
  var rng = random.new(seed)
  home = draw_household(edit rng)
  last = Receipt(home).offers.last() else return
  var before = copy home
  if each(true, false) { before.remove_coupon(last.id) } else { before.coupons[last.id].lines = [] }

  // A choice may be given a new number.
  preview = try_out(before, last.id, last.coupon, home.alternatives(last.id))
  expect Offer { ..preview, coupon: last.coupon } == last
  expect Coupon { ..preview.coupon, choice: last.coupon.choice } == last.coupon
}

test "a coupon adds just what it would if its alternatives had never been entered" (seed: u32) {
  var rng = random.new(seed)
  home = draw_either(edit rng)
  for offer in Receipt(home).offers {
    var fewer = copy home
    for other in home.alternatives(offer.id) { fewer.remove_coupon(other) }
    expect Receipt(fewer).offers.has(offer)
  }
}

// The same household, once someone has looked up all that was missing.
fn filled_in(take home: Household, edit rng: random.Rng) -> Household {
  home.factors["4"] = draw_ends(edit rng)
  for _, edit line in home.lines {
    if line.unit == :mile { line.converted_to = :seat_km } else { line.unit = :seat_km }
  }

  for _, edit coupon in home.coupons {
    if edit coupon.swap is some(swap) { swap.from = :seat_km }
  }

  home
}

fn estimates(home: Household) -> List<Estimate> {
  receipt = Receipt(home)
  [receipt.now, receipt.planned, receipt.saved(), receipt.total_of(:trips)]
    + receipt.offers.flat_map(it => [it.alone, it.adds])
    + split(home, receipt.entries).flat_map(it => [it.now, it.planned])
}

test "a figure that's shown as complete stays as it is, whatever the unknowns turn out to be" (
  seed: u32,
) {
  var rng = random.new(seed)
  for _ in 0..5 {
    home = draw_household(edit rng)
    found = estimates(filled_in(home, edit rng))
    expect found.all(it => it is :known(_))
    for at, shown in estimates(home) {
      if shown is :known(_) { expect shown == found[at] }
    }
  }
}

test "a distance gives the same figures and the same plan, in miles or in km" (seed: u32) {
  var rng = random.new(seed)
  var metric = with_prices(draw_household(edit rng), edit rng)
  var mixed = copy metric
  for id, edit line in metric.lines {
    // 156.25 miles is 251.46 km, and only its multiples can be typed in both.
    count = draw(edit rng, 1, 20, 3976)
    line = Line {
      ..line,
      unit: counted_in(line),
      converted_to: none,
      amount: TwoPlaces.units(25_146 * count),
    }

    miles = in_miles(Line { ..line, amount: TwoPlaces.units(15_625 * count) })
    mixed.lines[id] = if rng.below(3) == 0 { line } else { miles }
  }

  budget = draw_budget(edit rng)
  expect estimates(mixed) == estimates(metric) and Receipt(mixed).sets == Receipt(metric).sets
  expect advise(mixed, budget) == advise(metric, budget)
}

fn verdict_on(home: Household) -> Verdict? {
  receipt = Receipt(home)
  verdict(receipt.offers, receipt.sets)
}

test "a change that matters most outright still does, whatever the unknowns turn out to be" (
  seed: u32,
) {
  var rng = random.new(seed)
  for _ in 0..20 {
    for home in [draw_household(edit rng), draw_contest(edit rng)] {
      said = verdict_on(home) else continue
      if said.rival is not none { continue }
      receipt = Receipt(filled_in(home, edit rng))
      var saved = Map.of(receipt.sets, it => (it.ids, it.saves))
      for offer in receipt.offers { saved[[offer.id]] = offer.adds }
      for ids, it in saved {
        if are_apart(ids, said.best.ids) { expect is_wholly_below(it, saved[said.best.ids]) }
      }
    }
  }
}

fn are_apart(ids: [CouponId], others: [CouponId]) -> Bool { not ids.any(id => others.has(id)) }

fn is_wholly_below(saving: Estimate, other: Estimate) -> Bool {
  saving is :known(less) and other.range() is some(more) and less.high < more.low
}

test "no verdict, or lack of one, passes over coupons that could save as much together" (
  seed: u32,
) {
  var rng = random.new(seed)
  for _ in 0..10 {
    home = draw_either(edit rng)
    said = verdict_on(home)
    for ids in sets_in(home) {
      saved = worth_together(home, ids)
      if said is some(found) {
        if found.rival is none and are_apart(ids, found.best.ids) {
          expect is_wholly_below(saved, found.best.saves)
        }
      } else {
        expect not (saved.range() is some(range) and range.middle > 0)
      }
    }
  }
}

data Entrant { ids: List<CouponId>, saves: Estimate }

fn Entrant.middle(self) -> i128 { @saves.range()?.middle else i128.min_value() }

fn first_largest(entrants: [Entrant]) -> Entrant? {
  copy entrants.first_where(it => entrants.all(other => other.middle() <= it.middle()))
}

// The winner's coupons, and then its rival's if it has one.
fn named_in_verdict(home: Household) -> List<List<CouponId>> {
  coupons =
    home.coupons.map((id, _) => Entrant { ids: [id], saves: worth(home, home.clipped(), id) })
  sets = sets_in(home).map(ids => Entrant { ids, saves: worth_together(home, ids) })
  top = first_largest(coupons) else return []
  var winner = top
  if first_largest(sets) is some(set) and set.middle() > 0 {
    if are_apart(set.ids, top.ids) and set.middle() > top.middle() { winner = set }
    if coupons.all(it => it.middle() <= 0) { winner = set }
  }

  if winner.middle() <= 0 { return [] }
  is_sure = winner.saves is :known(_) or (winner.ids is [id] and home.coupons[id].swap is none)
  rivals = (coupons + sets)
    .filter(it => are_apart(it.ids, winner.ids))
    .filter(it => not (is_sure and is_wholly_below(it.saves, winner.saves)))
  if first_largest(rivals) is some(rival) { [winner.ids, rival.ids] } else { [winner.ids] }
}

test "the verdict names the plain model's winner and rival" (seed: u32) {
  var rng = random.new(seed)
  for _ in 0..10 {
    home = draw_either(edit rng)
    said = verdict_on(home)
    expect [said?.best, said?.rival].filter_map(it => it?.ids) == named_in_verdict(home)
  }
}

// Few prices are drawn, so that plans often tie.
fn with_prices(take home: Household, edit rng: random.Rng) -> Household {
  for _, edit coupon in home.coupons {
    if rng.below(6) > 0 {
      coupon.price = [0, 0, 100, 200, 300, 1_000_000][rng.below(6)]
    }
  }

  home
}

fn draw_budget(edit rng: random.Rng) -> Price { [0, 199, 200, 300, 500, 1_000_000][rng.below(6)] }

// Twice a year's single figure, unrounded.
fn doubled_weight(home: Household, made: [CouponId]) -> Integer {
  var weight = Integer.from_int(0)
  for (id, amount) in usage(home, made) {
    weight = weight.add(amount.mul_int(home.factors[id].low.units + home.factors[id].high.units))
  }

  weight
}

fn best_of_all(home: Household, budget: Int) -> List<CouponId> {
  var plans: List<(List<CouponId>, Int)> = [([], 0)]
  for id, coupon in home.coupons {
    price = coupon.price else continue
    for (ids, spent) in copy plans {
      has_alternative = ids.any(it => is_one_choice(home.coupons[it], coupon))
      if spent + price <= budget and not has_alternative { plans.push((ids + [id], spent + price)) }
    }
  }

  plans.sort_by(((ids, spent)) => (spent, ids.size, home.coupons.map((id, _) => not ids.has(id))))
  var weighed = plans.map(((ids, _)) => (copy ids, doubled_weight(home, ids)))
  weighed.sort_with((a, b) => a.1.compare(b.1) < 0)
  weighed[0].0
}

test "the best plan is the first of all plans, once the plain model has sorted them" (seed: u32) {
  var rng = random.new(seed)
  for _ in 0..10 {
    home = with_prices(draw_either(edit rng), edit rng)
    budget = draw_budget(edit rng)
    expect best_plan(home, budget) == best_of_all(home, budget)
  }
}

test "no way of clipping saves more for the money than the plan, whose figures are as shown" (
  seed: u32,
) {
  var rng = random.new(seed)
  var home = with_prices(draw_either(edit rng), edit rng)
  budget = draw_budget(edit rng)
  advice = advise(home, budget) else panic("there are few coupons")
  spent = advice.ids.sum(id => Int(home.coupons[id].price else panic("it's priced")))
  expect advice.cost == :known(spent) and spent <= budget
  expect advice.planned == total(home, advice.ids)
  expect advice.saved == worth_together(home.with_only([]), advice.ids)
  expect advice.incomplete
    == home.coupons
      .filter(
        (id, it) => it.price is some(price)
          and price <= budget
          and worth(home, [], id) is not :known(_)
      )
      .keys()

  most = advice.saved.range()?.middle else panic("a plan's coupons are known to save")
  for id in home.coupons.keys() {
    home.set_clipped(id, rng.below(3) == 0)
    receipt = Receipt(home)
    if receipt.cost() is :known(cost) and cost <= budget { expect receipt.together.middle <= most }
  }

  expect advise(home, budget) == advice
}

test "the year that plans are compared on is the same whatever is clipped" (seed: u32) {
  var rng = random.new(seed)
  home = draw_either(edit rng)
  expect known_year(home) == known_year(home.with_only([]))
}
