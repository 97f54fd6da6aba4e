import ./fixtures { grams_between, kg_between }

const petrol = Rate { factor_id: "petrol", low: 200, high: 300 }
const electric = Rate { factor_id: "electric", low: 40, high: 60 }
const truck = Rate { factor_id: "truck", low: 400, high: 600 }

// 10,000 km, which is 2,000 to 3,000 kg.
const driving = Activity {
  rate: petrol,
  quantity: 10_000 * ticks_per_unit,
  steps: [
    Step { coupon_id: "half", percent: 50 },
    Step { coupon_id: "most", percent: 60 },
    Step {
      coupon_id: "electric",
      percent: 100,
      instead: Replacement { rate: electric, hundredths: 100 },
    },
    Step {
      coupon_id: "truck",
      percent: 100,
      instead: Replacement { rate: truck, hundredths: 100 },
    },
  ],
}

expect footprint([], ["half"]) == kg_between(0, 0)
expect footprint([driving], []) == kg_between(2000, 3000)

test "50% off and 60% off is 80% off, and not 110%" {
  expect footprint([driving], ["half", "most"]) == kg_between(400, 600)
  expect added_by([driving], ["half", "most"], "half") == kg_between(400, 600)
  expect added_by([driving], ["half", "most"], "most") == kg_between(600, 900)
  expect saving([driving], [], ["half", "most"]) == kg_between(1600, 2400)
}

test "driving less adds little once the car is electric" {
  expect added_by([driving], [], "half") == kg_between(1000, 1500)
  expect added_by([driving], ["electric"], "half") == kg_between(200, 300)
  expect added_by([driving], ["half"], "electric") == kg_between(700, 1300)
  expect saving([driving], [], ["half", "electric"]) == kg_between(1700, 2800)
}

test "a swap to something dirtier is a negative saving" {
  expect added_by([driving], [], "truck") == kg_between(-4000, -1000)
  expect added_by([driving], ["truck"], "half") == kg_between(2000, 3000)
}

test "a second swap of everything finds nothing left" {
  expect added_by([driving], ["electric"], "truck") == kg_between(0, 0)
}

test "a share isn't cut to a thousandth of a unit" {
  laptop = Activity {
    rate: Rate { factor_id: "laptop", low: 180_000, high: 400_000 },
    quantity: 33 * ticks_per_unit / 100,
    steps: [Step { coupon_id: "less", percent: 38 }],
  }

  expect added_by([laptop], [], "less") == grams_between(22_572, 50_160)
  expect footprint([laptop], ["less"]) == grams_between(36_828, 81_840)
}

test "forty coupons for 99% off still leave something, and each still adds something" {
  ids = List.filled_by(40, at => CouponId("{at}"))
  piled = Activity { ..driving, steps: ids.map(coupon_id => Step { coupon_id, percent: 99 }) }
  expect footprint([piled], ids) == Range { low: 0, middle: 1, high: 1 }
  expect added_by([piled], ids, "7") == Range { low: 0, middle: 0, high: 1 }
}
