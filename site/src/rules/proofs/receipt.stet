// Why the receipt's marks are right. A coupon that's printed as unknown has no step on any line,
// and every change that can't be worked out is listed in an entry.
part of receipt

spec fn every_step_has_a_line(home: Household, year: [Activity]) -> Bool {
  every it in year {
    every step in it.steps { has_a_known_line(home, step.coupon_id) }
  }
}

spec fn has_a_known_line(home: Household, id: CouponId) -> Bool {
  coupon = home.coupons.get(id) else return false
  any line_id, line in home.lines {
    coupon.lines.has(line_id) and can_work_out(home, coupon, line)
  }
}

proof fn steps_have_lines(home: Household, made: [CouponId], entries: [Entry]) {
  require every it in entries { is_planned_right(home, made, it) }
  claim every_step_has_a_line(home, year_of(entries))

  entry = entries.last() else return
  steps_have_lines(home, made, entries[..entries.size - 1])
  weights = entry.weights else return
  prove every step in weights.activity.steps { has_a_known_line(home, step.coupon_id) } by {
    step_is_known(weights.activity, home, entry.id, entry.line, step)
  }
}

proof fn offer_is_its_credit(home: Household, year: [Activity], made: [CouponId], it: Offer) {
  require every_step_has_a_line(home, year) and is_offer_right(home, year, made, it)
  require home.coupons.get(it.id) == it.coupon and made.has(it.id) and home.are_compatible(made)
  claim it.adds.counted().middle == credited(year, made, it.id)

  // None of a clipped coupon's alternatives is clipped, so there are none to leave out.
  prove made.filter(other => not home.are_alternatives(it.id, other)) == made

  if it.adds is :unknown {
    // None of its lines can be worked out, so it has no step.
    prove not has_a_known_line(home, it.id)
    idle_coupon_adds_nothing(year, made, it.id)
  }
}

proof fn same_are_clipped(home: Household, offers: [Offer], count: Int) {
  spec coupons = home.coupons.entry_list()

  require 0 <= count <= offers.size and offers.size == coupons.size
  require every at, it in offers { it.id == coupons[at].key and it.coupon == coupons[at].value }

  claim offers[..count].filter(it => it.coupon.is_clipped).map(it => it.id)
    == coupons[..count].filter(it => it.value.is_clipped).map(it => it.key)

  if count > 0 { same_are_clipped(home, offers, count - 1) }
}

spec fn are_gaps_listed(home: Household, made: [CouponId], entries: [Entry]) -> Bool {
  entries.map(it => it.id) == home.lines.keys()
    and entries.map(it => it.line) == home.lines.values()
    and every it in entries {
      are_unknown_changes(it.unknown_changes, home, made, it.id, it.line)
    }
}

// To find an unknown change, it's enough to look at the entries.
proof fn gaps_are_found(home: Household, made: [CouponId], entries: [Entry]) {
  require are_gaps_listed(home, made, entries)
  claim are_changes_known(home, made, home.lines.keys()) == not entries.any(it => it.has_gap())
}

// A clipped coupon that's incomplete has a line that marks the new total as incomplete too.
proof fn unknown_offer_leaves_a_gap(
  home: Household,
  year: [Activity],
  made: [CouponId],
  it: Offer,
) {
  require home.coupons.get(it.id) == it.coupon and is_offer_right(home, year, made, it)
  require made.has(it.id) == it.coupon.is_clipped
  claim if it.coupon.is_clipped and it.adds is not :known(_) {
    not are_changes_known(home, made, home.lines.keys())
  }

  if it.coupon.is_clipped and not it.unknown_lines.is_empty() {
    prove any id, line in home.lines { is_unknown_on(home, it.id, id, line) }
  }
}

// The coupons that change an activity all name its line.
proof fn steps_share_their_lines(home: Household, made: [CouponId], entries: [Entry]) {
  require every it in entries { is_planned_right(home, made, it) }
  claim year_of(entries).all(it => steps_share_a_line(home, it))

  entry = entries.last() else return
  steps_share_their_lines(home, made, entries[..entries.size - 1])
  weights = entry.weights else return
  prove every step in weights.activity.steps {
    home.coupons.get(step.coupon_id) is some(coupon) and coupon.lines.has(entry.id)
  } by {
    step_is_known(weights.activity, home, entry.id, entry.line, step)
  }
}
