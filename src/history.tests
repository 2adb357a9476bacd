import ./samples { sample_offer }

test "a product's offers are found in the order that they were given" {
  history = History.new([
    Offer { ..sample_offer(), id: "c" },
    Offer { ..sample_offer(), id: "b", product: "jam" },
    Offer { ..sample_offer(), id: "a" },
  ])
  expect history.offers_for("tea").map(offer => offer.id) == ["c", "a"]
  expect history.offers_for("rice").is_empty()
}

test "two offers can't share an id" {
  expect History.new([
    sample_offer(),
    Offer { ..sample_offer(), product: "jam" },
  ]) fails RepeatedOffer { id: "sale" }
}
