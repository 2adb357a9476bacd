// The same goods on several lines of an order are judged as one purchase.
import ./accounts { LineId }
import ./history { History }
import ./ledger { Decision, Ledger, Together }
import ./offers { Charge, Offer }
import ./orders { Line, Order }
import ./rejections { Rejection }
import ./samples { boxes, day, offer_at, sample_order, sample_policy }

fn ledger_of(take lines: List<Line>, delivery_cents: Int = 0) -> Ledger {
  var ledger = Ledger.new()
  ledger.add_order(Order { ..sample_order(), lines, delivery_cents })
  ledger
}

fn Ledger.settle_all(edit self, offers: [Offer], day_number: Int = 5) -> List<Decision> {
  history = History.new(offers)
  @accounts.keys().map(id => @settle(id, day(day_number), sample_policy(), history))
}

fn decide(take lines: List<Line>, offers: [Offer]) -> List<Decision> {
  var ledger = ledger_of(lines)
  ledger.settle_all(offers)
}

fn refunds(decisions: [Decision]) -> List<Int> { decisions.map(decision => decision.refund_cents) }

test "alike lines reach a minimum together" {
  decisions = decide(
    [boxes("1", 2), boxes("2", 2)],
    [
      Offer { ..offer_at(800), id: "A", min_packs: 4 },
      Offer { ..offer_at(700), id: "B", min_packs: 5 },
    ],
  )
  expect refunds(decisions) == [400, 400]
  for decision in decisions {
    expect decision.paid_cents == 2000
    expect decision.together == Together { lines: 2, paid_cents: 4000, share_cents: 400 }
    expect decision.best is some(best)
      and (best.offer, best.packs, best.total_cents) == ("A", 4, 3200)
    expect decision.rejected
      == [Rejection { offer: "B", total_cents: 2800, reasons: [:below_minimum] }]
  }
}

test "alike lines fill a twin pack, whether or not the other is claimed" {
  twin = offer_at(1200, pack_size: 2)
  expect refunds(decide([boxes("1"), boxes("2")], [twin])) == [400, 400]

  var ledger = ledger_of([boxes("1"), boxes("2")])
  first = LineId { order: "A", line: "1" }
  decision = ledger.settle(first, day(5), sample_policy(), History.new([twin]))
  expect decision.best is some(best) and (best.packs, best.total_cents) == (1, 1200)
  expect ledger.accounts.values().map(account => account.refunded_cents) == [400, 0]
}

test "alike lines reach free delivery together, or pay for it once" {
  (charge, refund, total) = each(
    (Charge { cents: 499, free_from_cents: 1500 }, 200, 1600),
    (Charge { cents: 300 }, 50, 1900),
  )
  offer = Offer { ..offer_at(800), delivery: :charged(charge) }
  decisions = decide([boxes("1"), boxes("2")], [offer])
  expect refunds(decisions) == [refund, refund]
  expect decisions.all(decision => decision.best?.total_cents == total)
}

test "an offer has to replace a free box too" {
  lines: List<Line> = [boxes("1"), Line { ..boxes("2"), coupon_cents: 1000 }]
  dearer = decide(lines, [offer_at(800)])
  expect refunds(dearer) == [0, 0]
  for decision in dearer {
    expect decision.best is none
    expect decision.together == Together { lines: 2, paid_cents: 1000, share_cents: 0 }
    expect decision.rejected
      == [Rejection { offer: "sale", total_cents: 1600, reasons: [:coupons] }]
  }

  cheaper = decide(lines, [offer_at(400)])
  expect refunds(cheaper) == [200, 0]
  for decision in cheaper {
    expect decision.best is some(best) and (best.packs, best.total_cents) == (2, 800)
  }
}

test "shares are rounded down, and a further drop pays what they've grown by" {
  offers = [
    offer_at(2000, pack_size: 3),
    Offer { ..offer_at(1999, pack_size: 3), id: "later", starts_at: day(6) },
  ]
  var ledger = ledger_of([boxes("1", 2), boxes("2")])
  expect refunds(ledger.settle_all(offers)) == [666, 333]
  later = ledger.settle_all(offers, day_number: 7)
  expect later.map(decision => decision.together?.share_cents) == [667, 333]
  expect refunds(later) == [1, 0]
}

test "an earlier refund counts only against its own line's share" {
  jam = Line { ..boxes("3"), product: "jam" }
  var ledger = ledger_of([boxes("1", 3), boxes("2"), jam], delivery_cents: 500)
  ledger.record_refund(LineId { order: "A", line: "2" }, 500)
  decisions = ledger.settle_all([Offer { ..offer_at(800), delivery: :as_ordered }])
  expect decisions.map(each => (each.paid_cents, each.already_refunded_cents, each.refund_cents))
    == [(3300, 0, 600), (1100, 500, 0), (1100, 0, 0)]
  expect decisions[0].best is some(best) and (best.goods_cents, best.delivery_cents) == (3200, 400)
  expect decisions[1].together == Together { lines: 2, paid_cents: 4400, share_cents: 200 }
}

test "lines of different pack sizes stay apart, except for a limit" {
  lines: List<Line> = [
    Line { ..boxes("1"), pack_size: 500 },
    Line { ..boxes("2"), pack_size: 250, price_cents: 600 },
  ]
  offer = offer_at(800, pack_size: 500)
  decisions = decide(lines, [offer])
  expect refunds(decisions) == [200, 0]
  expect decisions[1].rejected[0].reasons == [:pack_size]
  expect decisions.all(decision => decision.together is none)

  limited = decide(lines, [Offer { ..offer, max_packs: 1 }])
  expect refunds(limited) == [0, 0]
  expect limited[0].rejected[0].reasons == [:above_limit]
}

test "lines of different categories or orders stay apart" {
  var ledger = ledger_of([boxes("1"), Line { ..boxes("2"), category: "gifts" }])
  ledger.add_order(Order { ..sample_order(), id: "B", lines: [boxes("1")] })
  decisions = ledger.settle_all([Offer { ..offer_at(800), min_packs: 2 }])
  expect refunds(decisions) == [0, 0, 0]
}

test "lines at different prices share the drop by what was paid for them" {
  lines: List<Line> = [
    Line { ..boxes("1"), price_cents: 1500 },
    Line { ..boxes("2"), price_cents: 500 },
  ]
  expect refunds(decide(lines, [offer_at(800)])) == [300, 100]
  expect decide(lines, [offer_at(1200)]).all(each => each.best is none and each.rejected == [])
}

test "alike lines that were all free get nothing" {
  gifts = ["1", "2"].map(id => Line { ..boxes(id), price_cents: 0 })
  expect refunds(decide(gifts, [offer_at(0)])) == [0, 0]
}

test "the largest shares are exact" {
  lines = ["1", "2"].map(id => Line { ..boxes(id), price_cents: 4_000_000_000_000_000_000 })
  expect refunds(decide(lines, [offer_at(1_000_000_000_000_000_001, pack_size: 2)]))
    == [3_499_999_999_999_999_999, 3_499_999_999_999_999_999]
}
