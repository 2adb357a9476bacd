// The same goods on several lines of an order are judged as one purchase.
import ./history { History }
import ./ledger { Decision, Ledger, LineId }
import ./offers { Charge, Offer }
import ./orders { Line, Order }
import ./rejections { Rejection }
import ./samples { day, sample_line, sample_offer, sample_order, sample_policy }

// Single boxes of tea, at $10 each.
fn boxes(id: Str, packs: Int = 1) -> Line { Line { ..sample_line(), id, pack_size: 1, packs } }

fn offer_at(price_cents: Int, pack_size: Int = 1) -> Offer {
  Offer { ..sample_offer(), pack_size, price_cents, starts_at: day(1) }
}

fn ledger_of(take lines: List<Line>, delivery_cents: Int = 0) -> Ledger {
  var ledger = Ledger.new()
  ledger.add_order(Order { ..sample_order(), lines, delivery_cents })
  ledger
}

fn Ledger.settle_all(edit self, offers: [Offer], day_number: Int = 5) -> List<Decision> {
  history = History.new(offers)
  @accounts.keys().map(id => @settle(id, day(day_number), sample_policy(), history))
}

fn decide(take lines: List<Line>, offers: [Offer]) -> List<Decision> {
  var ledger = ledger_of(lines)
  ledger.settle_all(offers)
}

fn refunds(decisions: [Decision]) -> List<Int> { decisions.map(decision => decision.refund_cents) }

test "alike lines reach a minimum together" {
  decisions = decide(
    [boxes("1", 2), boxes("2", 2)],
    [
      Offer { ..offer_at(800), id: "A", min_packs: 4 },
      Offer { ..offer_at(700), id: "B", min_packs: 5 },
    ],
  )
  expect refunds(decisions) == [400, 400]
  for decision in decisions {
    expect decision.paid_cents == 2000
    expect decision.best is some(best)
      and (best.offer, best.packs, best.total_cents) == ("A", 4, 3200)
    expect decision.rejected
      == [Rejection { offer: "B", total_cents: 2800, reasons: [:below_minimum] }]
  }
}

test "alike lines fill a twin pack, whether or not the other is claimed" {
  twin = offer_at(1200, pack_size: 2)
  expect refunds(decide([boxes("1"), boxes("2")], [twin])) == [400, 400]

  var ledger = ledger_of([boxes("1"), boxes("2")])
  first = LineId { order: "A", line: "1" }
  decision = ledger.settle(first, day(5), sample_policy(), History.new([twin]))
  expect decision.best is some(best) and (best.packs, best.total_cents) == (1, 1200)
  expect ledger.accounts.values().map(account => account.refunded_cents) == [400, 0]
}

test "alike lines reach free delivery together, or pay for it once" {
  (charge, refund, total) = each(
    (Charge { cents: 499, free_from_cents: 1500 }, 200, 1600),
    (Charge { cents: 300 }, 50, 1900),
  )
  offer = Offer { ..offer_at(800), delivery: :charged(charge) }
  decisions = decide([boxes("1"), boxes("2")], [offer])
  expect refunds(decisions) == [refund, refund]
  expect decisions.all(decision => decision.best?.total_cents == total)
}

test "an offer has to replace a free box too" {
  lines: List<Line> = [boxes("1"), Line { ..boxes("2"), coupon_cents: 1000 }]
  dearer = decide(lines, [offer_at(800)])
  expect refunds(dearer) == [0, 0]
  for decision in dearer {
    expect decision.best is none
    expect decision.rejected
      == [Rejection { offer: "sale", total_cents: 1600, reasons: [:coupons] }]
  }

  cheaper = decide(lines, [offer_at(400)])
  expect refunds(cheaper) == [200, 0]
  for decision in cheaper {
    expect decision.best is some(best) and (best.packs, best.total_cents) == (2, 800)
  }
}
