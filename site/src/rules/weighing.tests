const petrol = Rate { factor_id: "petrol", low: 150, high: 250 }
const electric = Rate { factor_id: "electric", low: 20, high: 100 }
const twin_of_petrol = Rate { factor_id: "diesel", low: 150, high: 250 }

fn range_of(amounts: [(Rate, Int)]) -> ExactRange {
  weight_range(amounts.map(((rate, amount)) => Portion { rate, amount: Integer.from_int(amount) }))
}

fn ends(low: Int, high: Int) -> ExactRange {
  ExactRange { low: Integer.from_int(low), high: Integer.from_int(high) }
}

expect range_of([]) == ends(0, 0)
expect range_of([(petrol, 10), (electric, 1)]) == ends(1520, 2600)

test "a swap saves least when the old factor is low and the new one is high" {
  expect range_of([(petrol, 1), (electric, -1)]) == ends(50, 230)
}

test "a factor cancels itself, but not another that has the same ends" {
  expect range_of([(petrol, 1), (petrol, -1)]) == ends(0, 0)
  expect range_of([(petrol, 1), (twin_of_petrol, -1)]) == ends(-100, 100)
}

test "a range is no wider than the factors' ends allow" (amounts: List<(Bool, i16)>) {
  portions = amounts.map(((is_petrol, amount)) => {
    Portion { rate: if is_petrol { petrol } else { electric }, amount: Integer.from_int(amount) }
  })

  var weights = List<Int>()
  for petrol_value in [150, 250] {
    for electric_value in [20, 100] {
      weights.push(amounts.sum(((is_petrol, amount)) => {
        Int(amount) * (if is_petrol { petrol_value } else { electric_value })
      }))
    }
  }

  weights.sort()
  expect weight_range(portions) == ends(weights[0], weights[3])
}
