import ./fixtures { small_household }
import ./range { parts_per_kg }
import ./receipt { Receipt }

test "the shares add up to the household's total, whoever is on a trip" (picks: List<u8>) {
  names: List<PersonId> = ["ann", "bo", "cy", "someone who left"]
  var home = small_household()
  home.lines["commute"].people = picks.map(pick => names[pick % 4])
  total = split(home, Receipt(home).entries).filter_map(it => it.now.range()).sum(it => it.high)

  // A division by three can drop two parts, which is 20 micrograms.
  expect 0 <= 7200 * parts_per_kg - total <= 2
}
