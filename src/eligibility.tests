import ./names { Names }
import ./orders { Buyer, Order }
import ./samples {
  day, mixed_order, purchase_of, sample_line, sample_offer, sample_order, sample_policy, stock_on,
}
import ./stock { StockHistory }

fn judge(
  offer: Offer,
  order: Order = sample_order(),
  claimed_at: Moment = day(20),
  policy: Policy = sample_policy(),
) -> List<Reason> {
  purchase = purchase_of(order)
  obstacles(Inquiry { policy, purchase, claimed_at }, offer)
}

test "the policy excludes sellers and labels" {
  expect judge(Offer { ..sample_offer(), labels: Names(["new"]) }) == []
  expect judge(Offer { ..sample_offer(), labels: Names(["new", "clearance"]) }) == [:excluded_label]
  expect judge(Offer { ..sample_offer(), seller: "bazaar" }) == [:excluded_seller]
}

test "an offer has to be open to the buyer" {
  offer = Offer {
    ..sample_offer(),
    regions: Names(["south", "west"]),
    groups: Names(["staff", "students"]),
  }

  student = Order { ..sample_order(), buyer: Buyer { region: "west", groups: Names(["students"]) } }
  expect judge(offer, student) == []
  expect judge(offer) == [:other_region, :not_in_group]
  expect judge(Offer { ..offer, regions: Names([]), groups: Names([]) }, student)
    == [:other_region, :not_in_group]
}

test "minimums and limits are in the offer's own packs" {
  threes = Offer { ..sample_offer(), pack_size: 3 }
  expect judge(Offer { ..threes, min_packs: 4, max_packs: 4 }) == []
  expect judge(Offer { ..threes, min_packs: 5 }) == [:below_minimum]
  expect judge(Offer { ..threes, max_packs: 3 }) == [:above_limit]
}

test "splitting a product over two lines doesn't get around a limit or a short stock" {
  split = Order { ..sample_order(), lines: [sample_line(), sample_line()] }
  expect judge(Offer { ..sample_offer(), max_packs: 2 }, split) == [:above_limit]
  expect judge(Offer { ..sample_offer(), stock: StockHistory([stock_on(0, 2)]) }, split)
    == [:out_of_stock]
}

test "only alike lines help a line to reach a minimum" {
  split = Order { ..sample_order(), lines: [sample_line(), sample_line()] }
  expect judge(Offer { ..sample_offer(), min_packs: each(2, 3, 4) }, split) == []
  expect judge(Offer { ..sample_offer(), min_packs: 5 }, split) == [:below_minimum]
  expect judge(Offer { ..sample_offer(), min_packs: 3 }, mixed_order()) == [:below_minimum]
}

test "an offer has to overlap the window, and begin by the time of the claim" {
  early = Offer { ..sample_offer(), starts_at: day(-5) }
  expect judge(Offer { ..early, ends_at: day(0) }) == [:ended_before_purchase]
  expect judge(Offer { ..early, ends_at: day(0) + 1us }) == []
  expect judge(Offer { ..sample_offer(), starts_at: day(14) - 1us }) == []
  expect judge(Offer { ..sample_offer(), starts_at: day(14) }) == [:after_window]
  expect judge(sample_offer(), claimed_at: day(2)) == []
  expect judge(sample_offer(), claimed_at: day(2) - 1us) == [:after_claim]
}

test "with a window of no days, an offer that was already running isn't said to start late" {
  policy = Policy { ..sample_policy(), window_days: 0 }
  running = Offer { ..sample_offer(), starts_at: day(0) - 1us }
  expect judge(running, claimed_at: day(3), policy: policy) == [:empty_window]
  expect judge(sample_offer(), claimed_at: day(3), policy: policy) == [:after_window]
}

test "the price, the stock and the window have to coincide" {
  restocked = Offer {
    ..sample_offer(),
    stock: StockHistory([stock_on(0, 9), stock_on(2, 1), stock_on(13, 2)]),
  }

  expect judge(restocked) == []
  expect judge(restocked, claimed_at: day(12)) == [:out_of_stock]
  expect judge(Offer { ..restocked, ends_at: day(13) }) == [:out_of_stock]
  expect judge(Offer { ..sample_offer(), stock: StockHistory([stock_on(14, 9)]) })
    == [:out_of_stock]
}
