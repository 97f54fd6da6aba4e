// Each person's part of the household's year.
import ./estimate { Estimate }
import ./household { Household, PersonId }
import ./range { Range }
import ./receipt { Entry }

pub data Share { key id: PersonId, name: Text, now: Estimate, planned: Estimate }

// Every line is split evenly between the people who share it.
pub fn split(home: Household, entries: [Entry]) -> List<Share> {
  home.people.map((id, name) => {
    var now = List<Range?>(), planned = List<Range?>()
    for entry in entries {
      sharers = home.sharers(entry.line)
      if not sharers.has(id) { continue }
      now.push(entry.weights.map(it => one_part(it.now, sharers.size)))
      planned.push(entry.weights.map(it => one_part(it.planned, sharers.size)))
    }

    Share { id, name, now: Estimate.sum(now), planned: Estimate.sum(planned) }
  })
}

fn one_part(whole: Range, parts: Int) -> Range {
  Range { low: whole.low / parts, middle: whole.middle / parts, high: whole.high / parts }
}
