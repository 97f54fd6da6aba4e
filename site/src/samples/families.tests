import ../rules/receipt { Receipt }

test "the sample family's only unknown is its firewood, and each of its coupons saves something" {
  receipt = Receipt(sample_household())
  expect receipt.unknown_entries().map(entry => entry.line.name) == ["Firewood"]
  expect receipt.offers.all(offer => offer.alone is :known(saved) and saved.low > 0)
}

expect blank_household().factors.size == Sample.all.size
