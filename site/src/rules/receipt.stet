// Adds up a household's year.
import ./activities {
  activity, are_unknown_changes, can_work_out, is_unknown_on, is_year_of, known_year, step_is_known,
  unknown_changes,
}
import ./changes {
  Activity, added_by, are_distinct, credits_fit_the_saving, footprint, idle_coupon_adds_nothing,
  middles_add_up, none_is_dirtier, saving,
}
import ./cost { Cost }
import ./estimate { Estimate }
import ./household { Category, Coupon, CouponId, Household, Line, LineId }
import ./range { Figure, Range, Weight, nothing, parts_per_kg }
import ./sets { add_up, are_the_sets, sets_add_up, sets_among, steps_share_a_line }
import ./truth { credited, is_credit, is_saving, is_total }

part proofs/receipt

// A line's weight as things are, and once the clipped coupons have been made.
pub data Weights { activity: Activity, now: Range, planned: Range }

pub data Entry {
  key id: LineId,
  line: Line,
  weights: Weights?,
  // The clipped coupons that can't be worked out for this line, and are left out of its weight.
  unknown_changes: List<CouponId>,
}

pub type Year = now | planned

pub fn Entry.weight(self, year: Year) -> Range? {
  weights = try @weights
  if year == :now { weights.now } else { weights.planned }
}

// Whether its figure with coupons leaves any coupon out.
pub fn Entry.has_gap(self) -> Bool { not @unknown_changes.is_empty() }

pub fn Entry.with_coupons(self) -> Estimate {
  weights = @weights else return :unknown
  if @has_gap() { :partly_known(weights.planned) } else { :known(weights.planned) }
}

pub spec fn Entry.counted(self, year: Year, figure: Figure) -> Int {
  weights = @weights else return 0
  match year {
    :now => weights.now.at(figure)
    :planned => weights.planned.at(figure)
  }
}

pub data Offer {
  key id: CouponId,
  coupon: Coupon,
  // What it would save if it were the only change.
  alone: Estimate,
  // What it saves, or would if it were clipped, once the other clipped coupons have been made.
  // Its alternatives are left out.
  adds: Estimate,
  // The names of its lines that it can't be worked out for.
  unknown_lines: List<Text>,
}

// Clipped coupons that overlap. They save the year without any of them less the year with them all.
pub data CouponSet { ids: List<CouponId>, saves: Estimate }

pub data Receipt {
  entries: List<Entry>,
  offers: List<Offer>,
  sets: List<CouponSet>,
  now: Estimate,
  planned: Estimate,
  // What the clipped coupons are known to save, all together.
  together: Range,
}

pub fn Receipt.new(home: Household) -> Receipt {
  spec lines = home.lines.values()
  spec unknown = lines.count(line => home.factor_of(line) is none)
  spec year = year_of(result.entries)
  spec claimed = result.clipped().sum(it => it.adds.counted().middle)

  // Every line is listed, and has a weight just if it has a factor.
  claim result.entries.map(it => it.id) == home.lines.keys()
  claim result.entries.map(it => it.line) == lines
  claim every it in result.entries { (it.weights is none) == (home.factor_of(it.line) is none) }

  // Each line names the clipped coupons that can't be worked out for it.
  claim every it in result.entries {
    are_unknown_changes(it.unknown_changes, home, home.clipped(), it.id, it.line)
  }

  // A total never passes for complete while a line or a change to one is unknown, and has no number
  // if all the lines are.
  claim (result.now is :known(_)) == (unknown == 0)
  claim (result.planned is :known(_))
    == (unknown == 0 and are_changes_known(home, home.clipped(), home.lines.keys()))
  claim if result.planned is :known(_) {
    result.offers.all(it => not it.coupon.is_clipped or it.adds is :known(_))
  }

  claim every total in [result.now, result.planned] {
    (total is :unknown) == (0 < unknown and unknown == lines.size)
  }

  // Each line counts once, whoever shares it.
  claim every it in result.entries { is_weighed_right(home, it) }
  claim if result.now.range() is some(now) {
    now.low == lines.sum(line => ends_of(home, line).0)
      and now.high == lines.sum(line => ends_of(home, line).1)
  }

  // Each figure is the true one, for just the coupons that are clipped.
  claim year == known_year(home)
  claim every it in result.entries { is_planned_right(home, home.clipped(), it) }
  claim if result.now.range() is some(now) { is_total(now, year, []) }
  claim if result.planned.range() is some(planned) { is_total(planned, year, home.clipped()) }
  claim if result.saved().range() is some(saved) { is_saving(saved, year, [], home.clipped()) }
  claim result.offers.map(it => it.id) == home.coupons.keys()
  claim result.clipped().map(it => it.id) == home.clipped()
  claim every it in result.offers {
    home.coupons.get(it.id) == it.coupon and is_offer_right(home, year, home.clipped(), it)
  }

  // No saving is claimed twice by the figures that are printed.
  claim if year.all(it => none_is_dirtier(it.rate, it.steps, home.clipped())) {
    claimed <= result.together.middle
  }

  // Nor is one claimed twice by the sets, even beside a dirtier swap.
  claim are_the_sets(result.sets.map(it => it.ids), home, home.clipped())
  claim every it in result.sets { is_set_right(year, home.clipped(), result.offers, it) }
  claim add_up(result.sets.map(it => it.ids), year, home.clipped())

  // The receipt's column adds up, and never to less than nothing.
  claim if result.now.range() is some(now) and result.planned.range() is some(planned) {
    planned.middle == now.middle - result.together.middle
      and planned.middle == now.middle - claimed - result.overlap()
      and 0 <= planned.low <= planned.middle <= planned.high
  }

  made = home.clipped()
  (entries, known) = itemize(home, made)
  unknown_count = entries.size - known.size
  has_gap = entries.any(it => it.has_gap())
  proof gaps_are_found(home, made, entries)
  (now, planned, saved) = (footprint(known, []), footprint(known, made), saving(known, [], made))
  proof middles_add_up(now, saved, planned, known, made)
  proof credits_fit_the_saving(saved, known, made)
  proof steps_have_lines(home, made, entries)
  proof steps_share_their_lines(home, made, entries)
  offers = all_offers(home, known, made)
  prove every it in offers { has_gap or not it.coupon.is_clipped or it.adds is :known(_) } by {
    unknown_offer_leaves_a_gap(home, known, made, it)
  }

  Receipt {
    entries,
    offers,
    sets: all_sets(home, known, made, offers),
    now: Estimate(now, known.size, unknown_count),
    planned: Estimate(planned, known.size, unknown_count).incomplete_if(has_gap),
    together: saved,
  }
}

spec fn year_of(entries: [Entry]) -> [Activity] { entries.filter_map(it => it.weights?.activity) }

// A line's amount times each end of its factor. Who shares the line doesn't come into it.
spec fn ends_of(home: Household, line: Line) -> (Int, Int) {
  factor = home.factor_of(line) else return (0, 0)
  parts_per_gram = line.exact_year() * (parts_per_kg / 1000 / 100_000_000)
  (parts_per_gram * factor.low.units, parts_per_gram * factor.high.units)
}

spec fn is_weighed_right(home: Household, entry: Entry) -> Bool {
  weights = entry.weights else return true
  (low, high) = ends_of(home, entry.line)
  weights.now.low == low and weights.now.high == high
}

spec fn is_planned_right(home: Household, made: [CouponId], entry: Entry) -> Bool {
  weights = entry.weights else return true
  home.lines.get(entry.id) == entry.line
    and is_year_of(weights.activity, home, entry.id, entry.line)
    and is_total(weights.now, [weights.activity], [])
    and is_total(weights.planned, [weights.activity], made)
}

// Each of these coupons can be worked out for each of these lines that it names.
spec fn are_changes_known(home: Household, coupons: [CouponId], lines: [LineId]) -> Bool {
  every id, line in home.lines {
    if lines.has(id) { coupons.all(key => not is_unknown_on(home, key, id, line)) }
  }
}

// A saving is marked as incomplete if any of its lines is unknown, and has no number if all are.
// What it adds is also incomplete if another clipped coupon does something unknown to them.
// Its alternatives are in neither of the years that it's credited with.
spec fn is_offer_right(home: Household, year: [Activity], made: [CouponId], it: Offer) -> Bool {
  opaque

  lines = home.lines_of(it.coupon)
  unknown = lines.filter(line => not can_work_out(home, it.coupon, line))
  beside = made.filter(other => not home.are_alternatives(it.id, other))
  it.unknown_lines == unknown.map(line => line.name)
    and (if it.alone.range() is some(alone) { is_credit(alone, year, [], it.id) })
    and (if it.adds.range() is some(adds) { is_credit(adds, year, beside, it.id) })
    and (it.alone is :known(_)) == unknown.is_empty()
    and (it.adds is :known(_))
      == (unknown.is_empty() and are_changes_known(home, beside, it.coupon.lines))
    and every saved in [it.alone, it.adds] {
      (saved is :unknown) == (0 < unknown.size and unknown.size == lines.size)
    }
}

spec fn is_set_right(year: [Activity], made: [CouponId], offers: [Offer], set: CouponSet) -> Bool {
  opaque

  own = offers.filter(it => set.ids.has(it.id))
  (if set.saves.range() is some(saves) {
    is_saving(saves, year, made.filter(id => not set.ids.has(id)), made)
  })
    and (set.saves is :known(_)) == own.all(it => it.adds is :known(_))
    and (set.saves is :unknown) == (own.size > 0 and own.all(it => it.adds is :unknown))
}

// Returns an entry for every line, and an activity for each one that has a factor.
fn itemize(home: Household, made: [CouponId]) -> (List<Entry>, List<Activity>) {
  spec lines = home.lines.values()
  claim result.0.map(it => it.line) == lines
  claim every it in result.0 { (it.weights is none) == (home.factor_of(it.line) is none) }
  claim every it in result.0 { is_weighed_right(home, it) }
  claim result.0.map(it => it.id) == home.lines.keys()
  claim every it in result.0 { is_planned_right(home, made, it) }
  claim are_gaps_listed(home, made, result.0)
  claim result.1 == year_of(result.0)
  claim result.1 == known_year(home)
  claim result.1.size == lines.size - lines.count(line => home.factor_of(line) is none)
  claim result.1.sum(it => it.lowest()) == lines.sum(line => ends_of(home, line).0)
  claim result.1.sum(it => it.highest()) == lines.sum(line => ends_of(home, line).1)

  var entries = List<Entry>(), known = List<Activity>()
  for id, line in home.lines {
    // Without these, the prover needs its longest search.
    invariant known
      == home.lines.entry_list()[..entries.size].filter_map(it => activity(home, it.key, it.value))
    invariant known.sum(it => it.lowest()) == lines[..entries.size].sum(it => ends_of(home, it).0)
    invariant known.sum(it => it.highest()) == lines[..entries.size].sum(it => ends_of(home, it).1)

    left_out = unknown_changes(home, made, id, line)
    if activity(home, id, line) is some(found) {
      weights = Weights {
        activity: found,
        now: footprint([found], []),
        planned: footprint([found], made),
      }

      entries.push(Entry { id, line, weights, unknown_changes: left_out })
      known.push(found)
    } else {
      entries.push(Entry { id, line, weights: none, unknown_changes: left_out })
    }
  }

  (entries, known)
}

fn all_offers(home: Household, known: [Activity], made: [CouponId]) -> List<Offer> {
  proved require made == home.clipped() and every_step_has_a_line(home, known)
  spec clipped = result.filter(it => it.coupon.is_clipped)
  claim result.map(it => it.id) == home.coupons.keys()
  claim clipped.map(it => it.id) == made
  claim every it in result {
    home.coupons.get(it.id) == it.coupon and is_offer_right(home, known, made, it)
  }

  claim clipped.sum(it => it.adds.counted().middle) == made.sum(id => credited(known, made, id))

  offers = home.coupons.map((id, coupon) => offer(home, known, made, id, coupon))
  proof same_are_clipped(home, offers, offers.size)
  prove every it in offers {
    if it.coupon.is_clipped { it.adds.counted().middle == credited(known, made, it.id) }
  } by {
    offer_is_its_credit(home, known, made, it)
  }

  offers
}

fn offer(
  home: Household,
  known: [Activity],
  made: [CouponId],
  id: CouponId,
  coupon: Coupon,
) -> Offer {
  claim result.id == id and result.coupon == coupon and is_offer_right(home, known, made, result)

  lines = home.lines_of(coupon)
  unknown_lines = lines.filter(line => not can_work_out(home, coupon, line)).map(line => line.name)
  known_count = lines.size - unknown_lines.size
  alternatives = home.alternatives(id)
  beside = made.filter(other => not alternatives.has(other))
  has_gap = home.lines.any((key, line) => {
    coupon.lines.has(key) and not unknown_changes(home, beside, key, line).is_empty()
  })

  prove has_gap == not are_changes_known(home, beside, coupon.lines)
  Offer {
    id,
    coupon,
    alone: Estimate(added_by(known, [], id), known_count, unknown_lines.size),
    adds: Estimate(added_by(known, beside, id), known_count, unknown_lines.size)
      .incomplete_if(has_gap),
    unknown_lines,
  }
}

fn all_sets(
  home: Household,
  known: [Activity],
  made: [CouponId],
  offers: [Offer],
) -> List<CouponSet> {
  proved require are_distinct(made) and known.all(it => steps_share_a_line(home, it))
  claim are_the_sets(result.map(it => it.ids), home, made)
  claim every it in result { is_set_right(known, made, offers, it) }
  claim add_up(result.map(it => it.ids), known, made)

  found = sets_among(home, made)
  proof sets_add_up(found, home, known, made)
  found.map(ids => coupon_set(known, made, offers, ids))
}

fn coupon_set(known: [Activity], made: [CouponId], offers: [Offer], ids: [CouponId]) -> CouponSet {
  claim result.ids == ids and is_set_right(known, made, offers, result)

  saved = saving(known, made.filter(id => not ids.has(id)), made)
  CouponSet { ids, saves: jointly(saved, offers.filter(it => ids.has(it.id))) }
}

// What some coupons save together is incomplete if any of them is, and unknown if they all are.
fn jointly(saved: Range, offers: [Offer]) -> Estimate {
  Estimate(
    saved,
    offers.count(it => it.adds is not :unknown),
    offers.count(it => it.adds is not :known(_)),
  )
}

// What a coupon would be worth if it were saved under this id, with these alternatives named.
pub fn try_out(take home: Household, id: CouponId, coupon: Coupon, named: [CouponId]) -> Offer {
  home.save_coupon(id, coupon, named)
  offer(home, known_year(home), home.clipped(), id, coupon)
}

pub fn Receipt.entries_in(self, category: Category) -> List<Entry> {
  @entries.filter(entry => entry.line.category == category)
}

pub fn Receipt.total_of(self, category: Category) -> Estimate {
  spec own = @entries.filter(it => it.line.category == category)
  claim every figure: Figure {
    result.counted().at(figure) == own.sum(it => it.counted(:now, figure))
  }

  claim (result is :known(_)) == own.all(it => it.weights is not none)
  claim (result is :unknown) == (own.size > 0 and own.all(it => it.weights is none))

  Estimate.sum(@entries_in(category).map(it => it.weight(:now)))
}

pub fn Receipt.unknown_entries(self) -> List<Entry> {
  @entries.filter(entry => entry.weights is none)
}

// The clipped swaps that can't be worked out for some line, though the line has a factor.
pub fn Receipt.unknown_swaps(self) -> List<Offer> {
  @offers.filter(offer => {
    @entries.any(it => it.weights is not none and it.unknown_changes.has(offer.id))
  })
}

pub fn Receipt.clipped(self) -> List<Offer> { @offers.filter(it => it.coupon.is_clipped) }

pub fn Receipt.cost(self) -> Cost { Cost(@clipped().map(it => it.coupon)) }

pub fn Receipt.saved(self) -> Estimate {
  claim if result.range() is some(range) { range == @together }
  claim (result is :known(_)) == @clipped().all(it => it.adds is :known(_))
  claim (result is :unknown) == (@clipped().size > 0 and @clipped().all(it => it.adds is :unknown))

  jointly(@together, @clipped())
}

// The part of the saving that no coupon can claim, because another would have saved it anyway.
pub fn Receipt.overlap(self) -> Weight {
  claim result == @together.middle - @clipped().sum(it => it.adds.counted().middle)

  @together.middle - @clipped().filter_map(it => it.adds.range()).sum(it => it.middle)
}
