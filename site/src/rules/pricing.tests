const petrol = Rate { factor_id: "petrol", low: 150, high: 250 }
const electric = Rate { factor_id: "electric", low: 20, high: 100 }
const twin_of_petrol = Rate { factor_id: "diesel", low: 150, high: 250 }

fn price_of(amounts: [(Rate, Int)]) -> Range {
  price(amounts.map(((rate, amount)) => Portion { rate, amount }))
}

expect price_of([]) == Range {}
expect price_of([(petrol, 10), (electric, 1)]) == Range { low: 1520, high: 2600 }

test "a swap saves least when the old factor is low and the new one is high" {
  expect price_of([(petrol, 1), (electric, -1)]) == Range { low: 50, high: 230 }
}

test "a factor cancels itself, but not another that has the same ends" {
  expect price_of([(petrol, 1), (petrol, -1)]) == Range {}
  expect price_of([(petrol, 1), (twin_of_petrol, -1)]) == Range { low: -100, high: 100 }
}

test "a range is no wider than the factors' ends allow" (amounts: List<(Bool, i16)>) {
  portions = amounts.map(((is_petrol, amount)) => {
    Portion { rate: if is_petrol { petrol } else { electric }, amount }
  })

  var weights = List<Int>()
  for petrol_value in [150, 250] {
    for electric_value in [20, 100] {
      weights.push(amounts.sum(((is_petrol, amount)) => {
        Int(amount) * (if is_petrol { petrol_value } else { electric_value })
      }))
    }
  }

  weights.sort()
  expect price(portions) == Range { low: weights[0], high: weights[3] }
}
