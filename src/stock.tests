import ./offers { Offer }
import ./orders { Order }
import ./samples { boxes, day, offer_at, order_of, stock_on }
import ./shop { Shop }

// The offer has 3 packs from day 0, 4 for the first minute of day 2, and 9 from day 7.
fn briefly_restocked(packs: Int, placed_on: Int = 0) -> Shop {
  sold_out = StockLevel { at: day(2) + 1m, packs: 0 }
  offer = Offer {
    ..offer_at(800),
    stock: StockHistory([stock_on(0, 3), stock_on(2, 4), sold_out, stock_on(7, 9)]),
  }

  Shop.new([offer], Order { ..order_of([boxes("1", packs)]), placed_at: day(placed_on) })
}

test "a restock counts however brief it was" {
  (packs, refund_cents, available_on) = each((3, 600, 1), (4, 800, 2))
  var shop = briefly_restocked(packs)
  decision = shop.ask()
  expect decision.refund_cents == refund_cents and decision.best?.available_at == day(available_on)
}

test "a restock doesn't count if it was before the purchase, too small or after the claim" {
  var shop = each(briefly_restocked(4, placed_on: 3), briefly_restocked(5))
  decision = shop.ask()
  expect decision.refund_cents == 0 and decision.rejected[0].reasons == [:out_of_stock]
}

test "a second claim finds a later restock" {
  var shop = briefly_restocked(5)
  _ = shop.ask()
  decision = shop.ask(on: 7)
  expect decision.refund_cents == 1000 and decision.best?.available_at == day(7)
}

type Packs = Int where 0 <= it <= 9

test "a search finds the level that reading them all would" (daily: List<Packs>, packs: Packs) {
  stock = StockHistory(List.filled_by(daily.size, today => stock_on(today, daily[today])))
  expect stock.first_moment_with(packs, day(-1)) == daily.find_where(n => n >= packs).map(day)
  for since in 0..daily.size {
    wait = daily[since..].find_where(n => n >= packs)
    expect stock.first_moment_with(packs, day(since)) == wait.map(days => day(since + days))
  }
}
