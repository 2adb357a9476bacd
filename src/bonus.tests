// The bonus that a policy adds to the difference.
import ./accounts { Return }
import ./decisions { Decision, Together }
import ./offers { Offer }
import ./orders { Line, Order }
import ./policy { Policy }
import ./samples { boxes, day, offer_at, order_of }
import ./shop { Shop, line_id }

fn bonus_of(bonus_percent: Int) -> Policy { Policy { window_days: 14, bonus_percent } }

fn refund_and_bonus(decision: Decision) -> (Int, Int?) {
  (decision.refund_cents, decision.bonus_cents)
}

test "a claim pays the difference and its bonus, once" {
  var shop = Shop.new(policy: bonus_of(10))
  first = shop.ask()
  expect refund_and_bonus(first) == (880, 80) and first.best?.total_cents == 3200
  again = shop.ask()
  expect refund_and_bonus(again) == (0, 80) and again.already_refunded_cents == 880
}

test "with no bonus in the policy, a decision shows none" {
  var shop = each(Shop.new(), Shop.new(policy: bonus_of(0)))
  expect refund_and_bonus(shop.ask()) == (800, none)
}

test "a further drop pays the further bonus" {
  later = Offer { ..offer_at(700), id: "later", starts_at: day(6) }
  var shop = Shop.new([offer_at(800), later], policy: bonus_of(10))
  expect shop.ask().refund_cents == 880
  expect refund_and_bonus(shop.ask(on: 7)) == (440, 120)
}

test "the bonus is rounded down, and there's none without a difference" {
  (price, refund, bonus) = each((981, 20, 1), (991, 9, 0), (1000, 0, 0))
  var shop = Shop.new([offer_at(price)], order_of([boxes("1")]), bonus_of(10))
  decision = shop.ask()
  expect refund_and_bonus(decision) == (refund, bonus)
  expect (decision.best is none) == (price == 1000)
}

test "alike lines share one bonus" {
  order = order_of([boxes("1"), boxes("2"), boxes("3")])
  var shop = Shop.new([offer_at(2000, pack_size: 3)], order, bonus_of(10))
  for line in order.lines {
    decision = shop.ask(line.id)
    expect refund_and_bonus(decision) == (366, 100)
    expect decision.together == Together { lines: 3, paid_cents: 3000, share_cents: 366 }
  }
}

test "a saving on delivery earns the bonus too, and earlier refunds don't change it" {
  (price, refunded, refund, bonus) = each((800, 250, 1180, 130), (1000, 0, 550, 50))
  order = Order { ..order_of([boxes("1", 4)]), delivery_cents: 500 }
  var shop = Shop.new([offer_at(price)], order, bonus_of(10))
  shop.ledger.record_refund(line_id("1"), refunded)
  expect refund_and_bonus(shop.ask()) == (refund, bonus)
}

test "a return doesn't pay a bonus again" {
  var shop = Shop.new(policy: bonus_of(10))
  expect shop.ask().refund_cents == 880
  expect shop.send_back(1) == Return { refund_cents: 780, value_cents: 1000, kept_packs: 3 }
  decision = shop.ask()
  expect refund_and_bonus(decision) == (0, 60) and decision.already_refunded_cents == 660
}

test "a claim after a return earns the bonus on the kept packs" {
  var shop = Shop.new(policy: bonus_of(10))
  expect shop.send_back(1).refund_cents == 1000
  expect shop.ask().refund_cents == 660
}

test "alike lines share the bonus on their kept packs, and get back just what was paid" {
  var shop = Shop.new(order: order_of([boxes("1", 2), boxes("2", 2)]), policy: bonus_of(10))
  expect shop.send_back(1, "1").refund_cents == 1000
  decisions = shop.ask_all()
  expect decisions.map(refund_and_bonus) == [(220, 60), (440, 60)]
  expect decisions.all(decision => decision.together?.paid_cents == 3000)
  expect shop.send_back(1, "1").refund_cents == 780
  expect shop.send_back(2, "2").refund_cents == 1560
  expect shop.ledger.accounts.values().sum(account => account.refunded_cents) == 4000
}

test "the largest bonus doubles the difference" {
  var shop = Shop.new(policy: bonus_of(100))
  expect refund_and_bonus(shop.ask()) == (1600, 800)
}

test "a raised bonus pays the extra, and a lowered one takes nothing back" {
  var shop = Shop.new(policy: bonus_of(10))
  for (percent, refund, bonus) in [(10, 880, 80), (25, 120, 200), (5, 0, 40)] {
    shop.policy.bonus_percent = percent
    expect refund_and_bonus(shop.ask()) == (refund, bonus)
  }
}

test "the bonus stops at what was paid" {
  (price, refund, bonus) = each((91, 999, 90), (90, 1000, 90), (50, 1000, 50), (0, 1000, 0))
  var shop = Shop.new([offer_at(price)], order_of([boxes("1")]), bonus_of(10))
  expect refund_and_bonus(shop.ask()) == (refund, bonus)
  expect refund_and_bonus(shop.ask()) == (0, bonus)
  expect shop.send_back(1).refund_cents == 1000 - refund
}

test "a bonus that's cut gives each alike line just what it cost, after its coupon" {
  order = order_of([boxes("1", 2), Line { ..boxes("2"), coupon_cents: 300 }])
  var shop = Shop.new([offer_at(200)], order, bonus_of(100))
  shop.ledger.record_refund(line_id("1"), 150)
  expect refund_and_bonus(shop.ask("1")) == (1850, 600)
  second = shop.ask("2")
  expect refund_and_bonus(second) == (700, 600)
  expect second.together == Together { lines: 2, paid_cents: 2700, share_cents: 700 }
}

test "a bonus never makes up a restocking fee" {
  var shop = Shop.new([offer_at(100)], policy: bonus_of(100))
  shop.ledger.record_return(line_id("1"), 1, 900)
  expect refund_and_bonus(shop.ask()) == (3000, 300)
}

test "the largest bonuses are exact" {
  e18 = 1_000_000_000_000_000_000
  (percent, price, refund, bonus) = each((50, 5, 6, 2), (100, 1, 9, 1))
  order = order_of([Line { ..boxes("1"), price_cents: 9 * e18 }])
  var shop = Shop.new([offer_at(price * e18)], order, bonus_of(percent))
  expect refund_and_bonus(shop.ask()) == (refund * e18, bonus * e18)
}
