import ./samples { day, purchase_of, sample_order }

test "the window closes on the dot, and claims close after the grace days" {
  policy = Policy { window_days: 14, grace_days: 3 }
  purchase = purchase_of(sample_order())
  expect not policy.window_has_closed(purchase, day(14) - 1us)
  expect policy.window_has_closed(purchase, day(14))
  expect not policy.is_too_late_to_claim(purchase, day(17) - 1us)
  expect policy.is_too_late_to_claim(purchase, day(17))
}

test "a category's own window replaces the usual one" {
  policy = Policy { window_days: 14, category_window_days: Map.of_pairs([("food", 2)]) }
  purchase = purchase_of(sample_order())
  expect policy.window(purchase) == 48h
  expect policy.window(Purchase { ..purchase, category: "toys" }) == 336h
}

test "a huge window never closes" {
  policy = Policy { window_days: Int.max_value(), grace_days: Int.max_value() }
  purchase = purchase_of(sample_order())
  expect not policy.window_has_closed(purchase, day(2_000_000))
  expect not policy.is_too_late_to_claim(purchase, day(2_000_000))
}

test "goods are excluded by product or by category" {
  policy = Policy {
    window_days: 14,
    excluded_products: Names(["jam"]),
    excluded_categories: Names(["toys"]),
  }

  purchase = purchase_of(sample_order())
  expect not policy.excludes_goods(purchase)
  expect policy.excludes_goods(Purchase { ..purchase, product: "jam" })
  expect policy.excludes_goods(Purchase { ..purchase, category: "toys" })
}
