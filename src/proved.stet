// Rules about several calls of the library. Nothing needs to call these.
part proofs/shares

import ./accounts { Account, LineId }
import ./amounts { Cents }
import ./comparison { Comparison, is_best }
import ./eligibility { Inquiry, counts }
import ./history { History }
import ./joint { alike_shelf_cents, alike_to, alike_units, are_alike, with_costs }
import ./ledger { Ledger, filed_purchases, remembers, share_due }
import ./offers { Offer }
import ./orders { Line, Order, Purchase, are_joined }
import ./policy { Policy }

// Asking twice is never paid twice.
pub fn second_claim_pays_nothing(
  take ledger: Ledger,
  id: LineId,
  claimed_at: Moment,
  policy: Policy,
  history: History,
) -> Bool {
  claim if succeeds { result }

  _ = ledger.settle(id, claimed_at, policy, history)
  ledger.settle(id, claimed_at, policy, history).refund_cents == 0
}

// A buyer who claims early and again later gets just as much as one who waits.
pub fn claiming_early_changes_no_total(
  take ledger: Ledger,
  id: LineId,
  early: Moment,
  late: Moment,
  policy: Policy,
  history: History,
) -> Bool {
  require early <= late
  claim if succeeds { result }

  spec purchase = ledger.accounts.get(id)?.purchase
  by_waiting = ledger.preview(id, late, policy, history)
  first = ledger.settle(id, early, policy, history)
  second = ledger.settle(id, late, policy, history)
  proof if purchase is some(bought) {
    offers = history.offers_for(bought.product)
    best_never_rises(policy, bought, offers, early, first.best, late, second.best)
  }

  second.refund_cents == by_waiting.refund_cents - first.refund_cents
}

proof fn best_never_rises(
  policy: Policy,
  purchase: Purchase,
  offers: [Offer],
  early: Moment,
  early_best: Comparison?,
  late: Moment,
  late_best: Comparison?,
) {
  spec before = Inquiry { policy, purchase, claimed_at: early }
  spec after = Inquiry { policy, purchase, claimed_at: late }

  require early <= late, is_best(before, offers, early_best), is_best(after, offers, late_best)

  claim if early_best is some(was) {
    late_best is some(now) and now.total_cents <= was.total_cents
  }
}

// One of a run of claims. Anything may have changed since the last, and the line may have been
// given another refund.
pub data Attempt {
  line_index: Size,
  other_refund_cents: Cents,
  claimed_at: Moment,
  policy: Policy,
  history: History,
}

// However often and in whatever order alike lines are claimed, those claims never pay more in all
// than the largest joint drop that any of them found.
pub fn alike_lines_share_one_drop(
  take ledger: Ledger,
  order: Order,
  line_index: Size,
  attempts: [Attempt],
) -> Bool {
  require line_index < order.lines.size
  proved require every attempt in attempts {
    attempt.line_index < order.lines.size
      and are_alike(order.lines[line_index], order.lines[attempt.line_index])
  }

  claim if succeeds { result }

  ledger.add_order(order)
  spec purchases = filed_purchases(ledger.accounts, order)
  spec joint_paid = purchases[line_index].joint.cost.paid_cents()
  spec weights = alike_paid(order.lines[line_index], order.lines, purchases)
  spec var received = weights.map(_ => 0)
  proof alike_lines_agree(order.lines, purchases, line_index)
  proof each_is_filed(ledger.accounts, order)

  var total: i128 = 0, largest_drop = 0
  for attempt in attempts {
    invariant has_recorded(ledger.accounts, order, purchases, received)
    invariant largest_drop >= 0 and total == received.sum()

    // No line has had more than its part of the largest drop, and those parts add up to the whole.
    invariant is_within_shares(received, weights, joint_paid, largest_drop)

    at = attempt.line_index
    (refund, drop) = attempt.make(edit ledger, LineId { order: order.id, line: order.lines[at].id })
    spec received = received.with_item_at(at, received[at] + refund)
    largest_drop = max(largest_drop, drop)
    total += refund
  }

  proof shares_add_up(received, weights, joint_paid, largest_drop)
  total <= largest_drop
}

// Returns what the claim paid, and the joint drop that its decision shows.
fn Attempt.make(self, edit ledger: Ledger, id: LineId) -> (Cents, Cents) {
  claim remembers(old ledger.accounts, ledger.accounts)
  claim if old ledger.accounts.get(id) is some(was) {
    ledger.accounts.get(id) is some(now)
      and now.refunded_cents >= was.refunded_cents + result.0
      and (result.0 == 0 or was.refunded_cents + result.0 <= share_due(was.purchase, result.1))
  }

  ledger.record_refund(id, @other_refund_cents) catch _ {}
  decision = ledger.settle(id, @claimed_at, @policy, @history) catch _ { return (0, 0) }
  paid = decision.together?.paid_cents else decision.paid_cents
  (decision.refund_cents, paid - (decision.best?.total_cents else paid))
}

// The seller would have sold just the packs that the best comparison shows, at the time it shows.
pub fn best_could_have_been_bought(
  take ledger: Ledger,
  id: LineId,
  claimed_at: Moment,
  policy: Policy,
  history: History,
) -> Comparison? {
  spec accounts = (old ledger).accounts
  claim if succeeds and result is some(best) {
    any offer in history.offers_for(accounts[id].purchase.product) { would_sell(offer, best) }
  }

  shown = ledger.settle(id, claimed_at, policy, history).best
  spec purchase = accounts[id].purchase
  spec offers = history.offers_for(purchase.product)
  proof best_would_sell(Inquiry { policy, purchase, claimed_at }, offers, shown)
  shown
}

proof fn best_would_sell(inquiry: Inquiry, offers: [Offer], shown: Comparison?) {
  require is_best(inquiry, offers, shown)
  claim if shown is some(best) {
    any offer in offers { would_sell(offer, best) }
  }
}

spec fn would_sell(offer: Offer, best: Comparison) -> Bool {
  offer.id == best.offer
    and best.goods_cents == best.packs * offer.price_cents
    and offer.min_packs <= best.packs
    and (offer.max_packs is not some(most) or best.packs <= most)
    and offer.could_supply(best.packs, best.available_at)
}

// This follows a line all the way from its order and the list of offers to the money.
pub fn no_refund_without_a_drop(
  take ledger: Ledger,
  order: Order,
  line_index: Size,
  claimed_at: Moment,
  policy: Policy,
  offers: [Offer],
) -> Int {
  require line_index < order.lines.size
  claim if succeeds and result > 0 {
    any offer in offers {
      could_earn(offer, order, order.lines[line_index], claimed_at, result)
    }
  }

  line = order.lines[line_index]
  id = LineId { order: order.id, line: line.id }
  history = History.new(offers)
  ledger.add_order(order)
  spec purchase = ledger.accounts[id].purchase
  prove purchase.is_for(order, line)
  refund_cents = ledger.settle(id, claimed_at, policy, history).refund_cents
  spec inquiry = Inquiry { policy, purchase, claimed_at }
  spec same_product = history.offers_for(line.product)
  prove every offer in same_product { offer.product == line.product and offers.has(offer) }
  prove every offer in same_product {
    if counts(inquiry, offer)
        and refund_cents <= purchase.joint.cost.paid_cents() - offer.total_cents(purchase.joint) {
      could_earn(offer, order, line, claimed_at, refund_cents)
    }
  } by {
    saving_needs_a_drop(order, line, purchase, offer)
  }

  refund_cents
}

// The offer is for the line's own product, and was advertised between the order and the claim.
// Unless its price per unit is lower, the refund is no more than the order's delivery charge.
spec fn could_earn(offer: Offer, order: Order, line: Line, claimed_at: Moment, cents: Int) -> Bool {
  offer.product == line.product
    and offer.starts_at <= claimed_at
    and (offer.ends_at is not some(end) or order.placed_at < end)
    and (is_drop(offer, order, line) or cents <= order.delivery_cents)
}

// Whether the offer's price per unit is below the average for the line and those alike to it.
spec fn is_drop(offer: Offer, order: Order, line: Line) -> Bool {
  offer.price_cents * alike_units(line, order.lines)
    < alike_shelf_cents(line, order.lines) * offer.pack_size
}

proof fn saving_needs_a_drop(order: Order, line: Line, purchase: Purchase, offer: Offer) {
  require order.is_valid(), order.lines.has(line), purchase.is_for(order, line)
  claim is_drop(offer, order, line)
    or purchase.joint.cost.paid_cents() - offer.total_cents(purchase.joint) <= order.delivery_cents
}
