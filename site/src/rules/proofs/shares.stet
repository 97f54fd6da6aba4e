// Why the shares add up: a table of people by lines has the same total by its rows as by its
// columns.
part of shares

spec fn cell(home: Household, id: PersonId, entry: Entry, year: Year, figure: Figure) -> Int {
  if home.sharers(entry.line).has(id) { even_part(home, entry, year, figure) } else { 0 }
}

proof fn line_is_shared_out(home: Household, entry: Entry, year: Year, figure: Figure) {
  require home.people.size > 0

  spec shared = home.people.keys().sum(id => cell(home, id, entry, year, figure))
  claim is_rounded(shared, entry.counted(year, figure), figure, home.people.size)

  (sharers, part) = (home.sharers(entry.line), even_part(home, entry, year, figure))
  prove home.people.keys().count(id => sharers.has(id)) == sharers.size
  each_has_a_part(home.people.keys(), sharers, part)
}

proof fn each_has_a_part(people: [PersonId], sharers: [PersonId], part: Int) {
  claim people.sum(id => if sharers.has(id) { part } else { 0 })
    == people.count(id => sharers.has(id)) * part

  if people.size > 0 { each_has_a_part(people[..people.size - 1], sharers, part) }
}

spec fn table_total(home: Household, entries: [Entry], year: Year, figure: Figure) -> Int {
  home.people.keys().sum(id => entries.sum(entry => cell(home, id, entry, year, figure)))
}

proof fn lines_are_shared_out(home: Household, entries: [Entry], year: Year, figure: Figure) {
  require home.people.size > 0

  spec whole = entries.sum(it => it.counted(year, figure))
  claim is_rounded(
    table_total(home, entries, year, figure),
    whole,
    figure,
    entries.size * home.people.size,
  )

  last = entries.last() else return
  earlier = entries[..entries.size - 1]
  lines_are_shared_out(home, earlier, year, figure)
  line_is_shared_out(home, last, year, figure)
  prove table_total(home, entries, year, figure)
    == table_total(home, earlier, year, figure)
      + home.people.keys().sum(id => cell(home, id, last, year, figure))
}

proof fn share_is_its_row(
  share: Estimate,
  home: Household,
  entries: [Entry],
  id: PersonId,
  year: Year,
  figure: Figure,
) {
  require is_share(share, home, entries, id, year)
  claim share.counted().at(figure) == entries.sum(entry => cell(home, id, entry, year, figure))
}

proof fn shares_add_up(home: Household, entries: [Entry], found: [Share]) {
  require found.map(it => it.id) == home.people.keys()
  require every it in found {
    every year: Year { is_share(it.of(year), home, entries, it.id, year) }
  }

  claim every year: Year {
    every figure: Figure {
      shared = found.sum(it => it.of(year).counted().at(figure))
      whole = entries.sum(it => it.counted(year, figure))
      if found.size > 0 { is_rounded(shared, whole, figure, entries.size * found.size) }
    }
  } by {
    prove every it in found {
      it.of(year).counted().at(figure)
        == entries.sum(entry => cell(home, it.id, entry, year, figure))
    } by {
      share_is_its_row(it.of(year), home, entries, it.id, year, figure)
    }

    if found.size > 0 { lines_are_shared_out(home, entries, year, figure) }
  }
}
