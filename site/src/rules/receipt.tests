import json
import ./fixtures { grams_between, in_miles, kg_between, small_household }
import ./household { Factor, Percent, PersonId, Swap }
import ./range { parts_per_kg }

fn clipping(ids: [CouponId]) -> Household {
  var home = small_household()
  for id in ids { home.set_clipped(id, true) }
  home
}

test "each line is its amount times its factor, and the total leaves the logs unknown" {
  receipt = Receipt(small_household())
  expect receipt.entries.map(it => it.weights?.now)
    == [kg_between(2000, 3000), kg_between(400, 1200), kg_between(2400, 3000), none]
  expect receipt.now == :partly_known(kg_between(4800, 7200))
  expect receipt.planned == receipt.now
}

test "a trip weighs the same whoever shares it" (people: List<PersonId>) {
  var home = clipping(["less"])
  before = Receipt(home)
  home.lines["commute"].people = people + ["bo", "cy"]
  expect (Receipt(home).now, Receipt(home).planned) == (before.now, before.planned)
}

test "coupons on one line are worked out together" {
  receipt = Receipt(clipping(["less", "switch"]))
  expect receipt.planned == :partly_known(kg_between(3040, 4560))
  expect receipt.saved() == :known(kg_between(1640, 2760))
  expect receipt.clipped().map(it => it.alone)
    == [:known(kg_between(800, 1200)), :known(kg_between(1400, 2600))]
  expect receipt.clipped().map(it => it.adds)
    == [:known(kg_between(160, 240)), :known(kg_between(840, 1560))]
  expect receipt.overlap() == 800 * parts_per_kg
}

test "a coupon names the lines that it can't be worked out for" {
  receipt = Receipt(clipping(["attic"]))
  expect receipt.saved() == :partly_known(kg_between(240, 300))
  expect receipt.clipped()[0].unknown_lines == ["Logs"]
}

test "a swap to a deleted factor saves an unknown amount, and not everything" {
  var home = clipping(["switch"])
  home.remove_factor("electric")
  receipt = Receipt(home)
  expect receipt.saved() == :unknown and receipt.planned == receipt.now
}

test "a swap doesn't carry its ratio over to another unit" {
  var home = clipping(["switch"])
  home.lines["commute"] = home.lines["holiday"]
  expect Receipt(home).saved() == :unknown
}

test "with no factors the total is unknown, and with no lines it's zero" {
  var home = small_household()
  home.factors.clear()
  expect Receipt(home).now == :unknown
  home.lines.clear()
  expect Receipt(home).now == :known(kg_between(0, 0))
}

test "a partial swap takes its share before a whole one, and the cleaner of two whole ones wins" {
  var home = clipping(["switch"])
  home.factors["hybrid"] = Factor { ..home.factors["petrol"], low: 0.1, high: 0.2 }
  home.coupons["less"] = Coupon { ..home.coupons["switch"], swap: Swap { from: :km, to: "hybrid" } }
  expect Receipt(home).entries[0].weights?.planned == kg_between(400, 600)
  home.coupons["less"].percent = 50
  expect Receipt(home).entries[0].weights?.planned == kg_between(700, 1300)
}

data DrawnCoupon { percent: Percent, is_swap: Bool, is_clipped: Bool }

fn with_coupons(drawn: [DrawnCoupon]) -> Household {
  var home = Household { ..small_household(), coupons: Map() }
  for at, it in drawn[..min(drawn.size, 6)] {
    home.coupons[CouponId("{at}")] = Coupon {
      name: "Coupon",
      lines: if it.is_swap { ["commute"] } else { ["commute", "heating"] },
      percent: it.percent,
      swap: if it.is_swap { Swap { from: :km, to: "electric", ratio: 1.5 } } else { none },
      is_clipped: it.is_clipped,
    }
  }

  home
}

test "the new total matches a plain model, and no saving is claimed twice" (
  drawn: List<DrawnCoupon>,
) {
  home = with_coupons(drawn)
  var used = 1.0, still_petrol = 1.0
  for _, coupon in home.coupons {
    if not coupon.is_clipped { continue }
    kept = 1.0 - F64(coupon.percent) / 100.0
    if coupon.swap is none { used *= kept } else { still_petrol *= kept }
  }

  expected = 800.0 + used * (2700.0 + 2500.0 * still_petrol + 750.0 * (1.0 - still_petrol))
  receipt = Receipt(home)
  planned = receipt.planned.range() else panic("three lines are known")
  expect (F64(Int(planned.middle)) / F64(parts_per_kg) - expected).abs() < 0.01
  expect receipt.overlap() >= 0
  expect receipt.clipped().filter_map(it => it.adds.range())
    == home.clipped().map(id => added_by(known_year(home), home.clipped(), id))
}

test "beside a dirtier swap, the others claim no more than they take off it" (
  drawn: List<DrawnCoupon>,
  percent: Percent,
) {
  var home = with_coupons(drawn)
  home.coupons["truck"] = Coupon {
    name: "Truck",
    lines: ["commute"],
    percent,
    swap: Swap { from: :km, to: "petrol", ratio: 2 },
    is_clipped: true,
  }

  receipt = Receipt(home)
  claimed = receipt.clipped()
    .filter(it => it.id != "truck")
    .filter_map(it => it.adds.range())
    .sum(it => it.middle)

  // Each percent of the commute that's doubled emits 25 kg more.
  expect claimed <= receipt.together.middle + 25 * percent * parts_per_kg
}

const saved_file = [
  `{"name":"The Lees","people":{"ann":"Ann"},"factors":{`,
  `"a":{"name":"Petrol car","category":"trips","unit":"km","low":0.200,"high":0.300},`,
  `"b":{"name":"Electric car","category":"trips","unit":"km","low":0.040,"high":0.060}},`,
  `"lines":{"c":{"name":"Commute","category":"trips","unit":"km","factor":"a",`,
  `"amount":50.00,"times_a_year":200,"seats":1,"people":["ann"]}},`,
  `"coupons":{"d":{"name":"Switch cars","lines":["c"],"percent":100,`,
  `"swap":{"from":"km","to":"b","ratio":1.00},"is_clipped":true}}}`,
].join("")

expect Receipt(json.decode<Household>(saved_file)).planned == :known(kg_between(400, 600))

test "a file from before there were prices has none, and no choice or budget" {
  home = json.decode<Household>(saved_file)
  expect home.coupons["d"].price is none and home.coupons["d"].choice is none
  expect home.budget is none and Receipt(home).cost() == :unknown
}

test "a mile is 1.609344 km, and a page from before miles finds no factor for it" {
  var home = json.decode<Household>(saved_file)
  home.lines["c"] = in_miles(Line { ..home.lines["c"], amount: 25 })
  file = json.encode(home)
  expect Receipt(json.decode<Household>(file)).now == :known(grams_between(1_609_344, 2_414_016))
  expect Receipt(json.decode<Household>(file.replace(`,"converted_to":"km"`, ""))).now == :unknown
}

test "a file is refused if it converts anything but miles, or to anything but km or seat-km" {
  for (unit, to, is_read) in [("mile", "km", true), ("km", "km", false), ("mile", "kwh", false)] {
    file = saved_file.replace(`"km","factor"`, "\"{unit}\",\"converted_to\":\"{to}\",\"factor\"")
    expect (json.try_decode<Household>(file) is not none) == is_read
  }
}

test "a damaged file is either refused or added up" {
  for at in 0..saved_file.size {
    for damage in ["", "0", "9", "-", "e", "b", "999999999999999999999"] {
      text = "{saved_file[..at]}{damage}{saved_file[at + 1..]}"
      home = json.try_decode<Household>(text) else continue
      expect Receipt(home).entries.size == home.lines.size
    }
  }
}
