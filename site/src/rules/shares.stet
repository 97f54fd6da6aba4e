// Each person's part of the household's year.
import ./estimate { Estimate }
import ./household { Household, PersonId }
import ./range { Figure, Range, divided, nothing }
import ./receipt { Entry, Year }

part proofs/shares

pub data Share { key id: PersonId, name: Text, now: Estimate, planned: Estimate }

spec fn Share.of(self, year: Year) -> Estimate {
  if year == :now { @now } else { @planned }
}

// Every line is split evenly between the people who share it.
pub fn split(home: Household, entries: [Entry]) -> List<Share> {
  claim result.map(it => it.id) == home.people.keys()
  claim every it in result {
    every year: Year { is_share(it.of(year), home, entries, it.id, year) }
  }

  // The shares add up to the lines, so a shared trip counts once, and nobody's part is lost.
  claim every year: Year {
    every figure: Figure {
      shared = result.sum(it => it.of(year).counted().at(figure))
      whole = entries.sum(it => it.counted(year, figure))
      if result.size > 0 {
        is_rounded(shared, whole, figure, entries.size * result.size)
      }
    }
  }

  shares = home.people.map((id, name) => {
    Share {
      id,
      name,
      now: share_of(home, entries, id, :now),
      planned: share_of(home, entries, id, :planned),
    }
  })

  proof shares_add_up(home, entries, shares)
  shares
}

// A high end may be a few parts over, and the other figures a few parts under.
spec fn is_rounded(rounded: Int, exact: Int, figure: Figure, most_parts: Int) -> Bool {
  0 <= (if figure == :high { rounded - exact } else { exact - rounded }) <= most_parts
}

spec fn is_share(
  share: Estimate,
  home: Household,
  entries: [Entry],
  id: PersonId,
  year: Year,
) -> Bool {
  opaque

  own = entries.filter(it => home.sharers(it.line).has(id))
  unknown = own.count(it => it.weights is none)
  has_gap = year == :planned and own.any(it => it.unknown_changes.size > 0)
  (share is :known(_)) == (unknown == 0 and not has_gap)
    and (share is :unknown) == (0 < unknown and unknown == own.size)
    and every figure: Figure {
      share.counted().at(figure) == own.sum(it => even_part(home, it, year, figure))
    }
}

spec fn even_part(home: Household, entry: Entry, year: Year, figure: Figure) -> Int {
  people = home.sharers(entry.line).size
  if people == 0 { return 0 }
  divided(entry.counted(year, figure), people, if figure == :high { :up } else { :down })
}

fn share_of(home: Household, entries: [Entry], id: PersonId, year: Year) -> Estimate {
  claim is_share(result, home, entries, id, year)

  var parts = List<Range?>()
  for at, entry in entries {
    spec own = entries[..at].filter(it => home.sharers(it.line).has(id))

    invariant parts.size == own.size
    invariant parts.count(it => it is none) == own.count(it => it.weights is none)
    invariant every figure: Figure {
      parts.sum(it => (it else nothing).at(figure))
        == own.sum(it => even_part(home, it, year, figure))
    }

    sharers = home.sharers(entry.line)
    if sharers.has(id) {
      parts.push(entry.weight(year).map(it => one_part(it, sharers.size)))
    }
  }

  has_gap = year == :planned and entries.any(it => it.has_gap() and home.sharers(it.line).has(id))
  prove has_gap
    == (year == :planned
      and entries
        .filter(it => home.sharers(it.line).has(id))
        .any(it => it.unknown_changes.size > 0))
  Estimate.sum(parts).incomplete_if(has_gap)
}

fn one_part(whole: Range, parts: Int) -> Range {
  proved require parts > 0
  claim result.low == divided(whole.low, parts, :down)
  claim result.middle == divided(whole.middle, parts, :down)
  claim result.high == divided(whole.high, parts, :up)

  Range {
    low: whole.low.floor_div(parts),
    middle: whole.middle.floor_div(parts),
    high: -(-whole.high).floor_div(parts),
  }
}
