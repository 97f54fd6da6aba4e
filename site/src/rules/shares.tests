import ./fixtures { kg_between, small_household }
import ./household { Percent }
import ./receipt { Receipt }

fn added_up(shares: [Estimate]) -> Range {
  ranges = shares.filter_map(it => it.range())
  Range {
    low: ranges.sum(it => it.low),
    middle: ranges.sum(it => it.middle),
    high: ranges.sum(it => it.high),
  }
}

fn with_people(count: Int) -> Household {
  people = Map.of(List.filled_by(count, at => at), at => (PersonId("{at}"), Text("Someone")))
  Household { ..small_household(), people }
}

type Family = Int where 1 <= it <= 10

test "the shares add up to the household's totals, whoever is on a trip" (
  size: Family,
  picks: List<u8>,
  percent: Percent,
  is_swap: Bool,
) {
  var home = with_people(size)

  // The last of these numbers is someone who has left.
  home.lines["commute"].people = picks.map(pick => PersonId("{Int(pick) % (size + 1)}"))
  for id, edit coupon in home.coupons {
    coupon.percent = percent
    coupon.is_clipped = id != (if is_swap { "less" } else { "switch" })
  }

  receipt = Receipt(home)
  shares = split(home, receipt.entries)
  expect added_up(shares.map(it => it.now)) == kg_between(4800, 7200)
  expect added_up(shares.map(it => it.planned)) == receipt.planned.range()
}

test "a share that doesn't come out even is rounded outward" {
  home = with_people(11)
  share = split(home, Receipt(home).entries)[0].now.range() else panic("three lines are known")
  expect 11 * share.low < kg_between(4800, 7200).low
    and 11 * share.high > kg_between(4800, 7200).high
}

test "someone with only unknown lines has no number, and someone with no lines has zero" {
  var home = small_household()
  home.lines.retain((id, _) => id == "logs")
  expect split(home, Receipt(home).entries).map(it => it.now)
    == [:known(kg_between(0, 0)), :unknown, :known(kg_between(0, 0))]
}
