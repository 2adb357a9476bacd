// Rules about several calls of the library. Nothing needs to call these.
part proofs/best_offer, proofs/events, proofs/shares

import ./accounts { Account, JointId, LineId, ProductId, joint_id, product_id }
import ./amounts { Cents, Quantity }
import ./comparison { Comparison, is_best }
import ./decisions { Decision }
import ./eligibility { Inquiry, counts }
import ./figures { Figure, figure_in, is_all_kept, kept_part, kept_sum }
import ./history { History }
import ./joint { alike_shelf_cents, alike_units }
import ./kept_totals { replaces, sums_follow }
import ./ledger { Ledger, remembers }
import ./offers { Offer }
import ./orders { Line, Order, Purchase }
import ./policy { Percent, Policy }
import ./refunds { joint_drop, share_due }

// Each of the calls that can change a ledger.
pub type Event =
  | add_order(Order)
  | settle(Claim)
  | settle_return(LineId, packs: Quantity, at: Moment)
  | record_refund(LineId, cents: Cents)
  | record_return(LineId, packs: Quantity, cents: Cents)

// Anything may have changed since the last claim.
pub data Claim { id: LineId, at: Moment, policy: Policy, history: History }

fn Event.line(self) -> LineId? {
  match self {
    :add_order(_) => none
    :settle(request) => request.id
    :settle_return(id, _, _) | :record_refund(id, _) | :record_return(id, _, _) => id
  }
}

fn Event.is_return_of(self, product: ProductId, ledger: Ledger) -> Bool {
  match self {
    :settle_return(id, _, _) | :record_return(id, _, _) =>
      ledger.accounts.get(id) is some(account) and product_id(id, account) == product
    else => false
  }
}

// Whether it's an earlier return that paid less than was due.
fn Event.is_short(self, ledger: Ledger) -> Bool {
  self is :record_return(id, packs, cents)
    and ledger.accounts.get(id) is some(account)
    and packs <= account.kept.packs
    and cents < account.return_of(packs).refund_cents
}

// Makes the call, and returns the cents that it gave back.
fn Event.apply(self, edit ledger: Ledger) -> Cents {
  claim remembers(old ledger.accounts, ledger.accounts)
  claim every id: LineId {
    if old ledger.accounts.get(id) is some(was) {
      if not @is_return_of(product_id(id, was), old ledger) {
        is_judged_as_before(old ledger, ledger, id)
      }
    }
  }

  claim every id: LineId {
    if (old ledger.accounts).has(id) and @line() != id {
      ledger.accounts.get(id) == (old ledger.accounts).get(id)
    }
  }

  claim if @line() is some(id) and old ledger.accounts.get(id) is some(was) {
    ledger.accounts.get(id) is some(now)
      and now.refunded_cents == was.refunded_cents + result
      and (now.shortfall_cents() <= was.shortfall_cents() or @is_short(old ledger))
  }

  {
    match self {
      :add_order(order) => {
        ledger.add_order(order)
        0
      }
      :settle(request) =>
        ledger.settle(request.id, request.at, request.policy, request.history).refund_cents
      :settle_return(id, packs, at) => {
        due = ledger.settle_return(id, packs, at)
        proof return_leaves_other_products(old ledger, ledger, id)
        due.refund_cents
      }
      :record_refund(id, cents) => {
        ledger.record_refund(id, cents)
        cents
      }
      :record_return(id, packs, cents) => {
        ledger.record_return(id, packs, cents)
        proof return_leaves_other_products(old ledger, ledger, id)
        cents
      }
    }
  } catch _ {
    0
  }
}

// Whether a claim on the line is judged as the same purchase, with at least the same refunds.
spec fn is_judged_as_before(earlier: Ledger, later: Ledger, id: LineId) -> Bool {
  earlier.accounts.get(id) is some(was)
    and later.accounts.get(id) is some(now)
    and now.is_same_line(was)
    and now.kept.refunded_cents >= was.kept.refunded_cents
    and identical(later.kept_purchase(id), earlier.kept_purchase(id))
}

// Applies all the events, apart from returns of the product on this line's order.
fn apply_between_claims(events: [Event], id: LineId, edit ledger: Ledger) {
  require ledger.accounts.has(id)
  claim is_judged_as_before(old ledger, ledger, id)
  claim if every event in events { event.line() != id } {
    ledger.accounts.get(id) == (old ledger.accounts).get(id)
  }

  product = product_id(id, ledger.accounts[id])
  for event in events {
    if not event.is_return_of(product, ledger) { _ = event.apply(edit ledger) }
  }
}

// Claims, returns and other refunds never give back more on a line than was paid for it. Once every
// pack is back, with no shortfall, they total exactly that.
pub fn a_line_gets_back_what_was_paid(
  take ledger: Ledger,
  order: Order,
  line_index: Size,
  events: [Event],
) -> Bool {
  require line_index < order.lines.size
  claim if succeeds { result }

  id = LineId { order: order.id, line: order.lines[line_index].id }
  ledger.add_order(order)
  paid_cents = ledger.accounts[id].purchase.cost.paid_cents()
  var total: i128 = 0, had_shortfall = false
  for event in events {
    invariant ledger.accounts.get(id) is some(account)
      and account.purchase.cost.paid_cents() == paid_cents
      and account.refunded_cents == total
      and (had_shortfall or account.shortfall_cents() == 0)

    if event.line() == id and event.is_short(ledger) { had_shortfall = true }
    cents = event.apply(edit ledger)
    if event.line() == id { total += cents }
  }

  is_all_back = ledger.accounts[id].kept.packs == 0
  if is_all_back and not had_shortfall { total == paid_cents } else { total <= paid_cents }
}

// Recording a run's payouts and returns in order is always accepted, and leaves the very same
// ledger, so the next run gives the answers that one long run would.
pub fn payouts_carry_over(start: Ledger, events: [Event]) -> ProofOnly<Bool> {
  claim succeeds and result

  var one_run = copy start, next_run = copy start
  for event in events {
    invariant identical(next_run, one_run)

    match event {
      :settle(request) => {
        decision = one_run.settle(request.id, request.at, request.policy, request.history) catch _ {
          continue
        }

        next_run.record_refund(request.id, decision.refund_cents)
      }
      :settle_return(id, packs, at) => {
        returned = one_run.settle_return(id, packs, at) catch _ { continue }
        prove next_run.accounts.get(id) is some(was)
          and packs <= was.kept.packs
          and returned.refund_cents <= was.unrefunded_cents()
        next_run.record_return(id, packs, returned.refund_cents)
      }
      :add_order(_) | :record_refund(_, _) | :record_return(_, _, _) => {
        _ = event.apply(edit one_run)
        _ = event.apply(edit next_run)
      }
    }
  }

  proof_only(identical(next_run, one_run))
}

// Asking twice is never paid twice.
pub fn second_claim_pays_nothing(
  take ledger: Ledger,
  id: LineId,
  claimed_at: Moment,
  policy: Policy,
  history: History,
  between: [Event],
) -> Bool {
  claim if succeeds { result }

  _ = ledger.settle(id, claimed_at, policy, history)
  apply_between_claims(between, id, edit ledger)
  ledger.settle(id, claimed_at, policy, history).refund_cents == 0
}

// A buyer who claims early and again later gets just as much as one who waits.
pub fn claiming_early_changes_no_total(
  take ledger: Ledger,
  id: LineId,
  early: Moment,
  late: Moment,
  policy: Policy,
  history: History,
  between: [Event],
) -> Bool {
  require early <= late, between.all(event => event.line() != id)
  claim if succeeds { result }

  spec purchase = ledger.kept_purchase(id)
  by_waiting = ledger.preview(id, late, policy, history)
  first = ledger.settle(id, early, policy, history)
  apply_between_claims(between, id, edit ledger)
  second = ledger.settle(id, late, policy, history)
  proof if purchase is some(bought) {
    offers = history.offers_for(bought.product)
    best_never_rises(policy, bought, offers, early, first.best, late, second.best)

    // The late claim finds the same drop either way, and the early one found no more.
    prove second.best?.total_cents == by_waiting.best?.total_cents
    prove second.already_refunded_cents == by_waiting.already_refunded_cents + first.refund_cents
    prove share_due(bought, joint_drop(bought, first.best, policy))
      <= share_due(bought, joint_drop(bought, second.best, policy))
  }

  second.refund_cents == by_waiting.refund_cents - first.refund_cents
}

// However often and in whatever order alike lines are claimed, those claims never pay more in all
// than the largest joint drop that any of them found. Anything may have happened before the first,
// and anything but a return of their order's product may happen between them.
pub fn alike_lines_share_one_drop(start: Ledger, joint: JointId, events: [Event]) -> Bool {
  claim result

  spec entries = start.accounts.entry_list()
  spec weights = entries.map(entry => kept_paid(joint, entry.key, entry.value))
  spec var received = weights.map(_ => 0)
  proof weights_agree(start, joint)

  product = ProductId { order: joint.order, product: joint.goods.product }
  var ledger = copy start, total: i128 = 0, largest_drop = 0
  for event in events {
    invariant has_recorded(start, ledger, joint, received)
    invariant largest_drop >= 0 and total == received.sum()

    // No line has had more than its part of the largest drop, and those parts add up to the whole.
    invariant is_within_shares(received, weights, weights.sum(), largest_drop)

    if event is :settle(request)
        and start.accounts.get(request.id) is some(account)
        and joint_id(request.id, account) == joint {
      spec at = position_of(start.accounts, request.id)
      (refund, drop) = request.make(edit ledger)
      spec received = received.with_item_at(at, received[at] + refund)
      largest_drop = max(largest_drop, drop)
      total += refund
    } else if not event.is_return_of(product, ledger) {
      _ = event.apply(edit ledger)
    }
  }

  proof shares_add_up(received, weights, weights.sum(), largest_drop)
  total <= largest_drop
}

// Returns what the claim paid, and the joint drop that its decision shows.
fn Claim.make(self, edit ledger: Ledger) -> (Cents, Cents) {
  claim every id: LineId {
    if (old ledger.accounts).has(id) { is_judged_as_before(old ledger, ledger, id) }
  }

  claim if old ledger.accounts.get(@id) is some(was) {
    ledger.accounts.get(@id) is some(now)
      and now.kept.refunded_cents == was.kept.refunded_cents + result.0
      and (result.0 == 0
        or (old ledger).kept_purchase(@id) is some(purchase)
          and now.kept.refunded_cents <= share_due(purchase, result.1))
  }

  decision = ledger.settle(@id, @at, @policy, @history) catch _ { return (0, 0) }
  paid = decision.together?.paid_cents else decision.paid_cents
  difference = paid - (decision.best?.total_cents else paid)
  (decision.refund_cents, difference + (decision.bonus_cents else 0))
}

// A bonus never changes which offer is best, which are rejected and why, or whether a claim is
// refused. And it never leaves the buyer with less.
pub fn a_bonus_changes_only_the_money(
  ledger: Ledger,
  id: LineId,
  claimed_at: Moment,
  policy: Policy,
  bonus_percent: Percent,
  history: History,
) -> Bool {
  require policy.bonus_percent == 0
  claim result

  generous = Policy { ..policy, bonus_percent }
  plain = ledger.preview(id, claimed_at, policy, history) catch refusal {
    _ = ledger.preview(id, claimed_at, generous, history) catch other { return other == refusal }
    return false
  }

  topped_up = ledger.preview(id, claimed_at, generous, history) catch _ { return false }
  prove topped_up.best == plain.best
  prove topped_up.rejected == plain.rejected
  proof if ledger.kept_purchase(id) is some(purchase) {
    prove joint_drop(purchase, plain.best, policy) <= joint_drop(purchase, plain.best, generous)
    prove share_due(purchase, joint_drop(purchase, plain.best, policy))
      <= share_due(purchase, joint_drop(purchase, plain.best, generous))
  }

  topped_up.best == plain.best
    and topped_up.rejected == plain.rejected
    and topped_up.refund_cents >= plain.refund_cents
}

// The seller would have sold just the packs that the best comparison shows, at the time it shows.
pub fn best_could_have_been_bought(
  take ledger: Ledger,
  id: LineId,
  claimed_at: Moment,
  policy: Policy,
  history: History,
) -> Comparison? {
  spec accounts = (old ledger).accounts
  claim if succeeds and result is some(best) {
    any offer in history.offers_for(accounts[id].purchase.product) { would_sell(offer, best) }
  }

  spec kept = ledger.kept_purchase(id)
  shown = ledger.settle(id, claimed_at, policy, history).best
  proof if kept is some(purchase) {
    best_would_sell(
      Inquiry { policy, purchase, claimed_at },
      history.offers_for(purchase.product),
      shown,
    )
  }

  shown
}

spec fn would_sell(offer: Offer, best: Comparison) -> Bool {
  offer.id == best.offer
    and best.goods_cents == best.packs * offer.price_cents
    and offer.min_packs <= best.packs
    and (offer.max_packs is not some(most) or best.packs <= most)
    and offer.could_supply(best.packs, best.available_at)
}

// A refund needs an offer with a lower price per unit than the kept packs, or else it's no more
// than the order's delivery charge and the bonus on that. This follows a line all the way from its
// order and the list of offers to the money, whatever has happened since the order was added.
pub fn no_refund_without_a_drop(
  edit ledger: Ledger,
  order: Order,
  line_index: Size,
  earlier: [Event],
  claimed_at: Moment,
  policy: Policy,
  offers: [Offer],
) -> Int {
  require line_index < order.lines.size

  spec claimed = order.lines[line_index]
  spec claimed_id = LineId { order: order.id, line: claimed.id }
  spec product = ProductId { order: order.id, product: claimed.product }
  claim if succeeds and result > 0 {
    ledger.kept_purchase(claimed_id) is some(kept) and any offer in offers {
      was_on_offer(offer, order, claimed, claimed_at)
        and (result <= with_bonus(policy, order.delivery_cents)
          or is_drop(offer, order, claimed, kept, is_all_kept(ledger.accounts, product)))
    }
  }

  line = order.lines[line_index]
  id = LineId { order: order.id, line: line.id }
  history = History.new(offers)
  ledger.add_order(order)
  spec bought = ledger.accounts[id].purchase
  prove bought.is_for(order, line)
  for event in earlier {
    invariant ledger.accounts.get(id) is some(account) and account.purchase == bought

    _ = event.apply(edit ledger)
  }

  spec kept_before = ledger.kept_purchase(id)
  prove if kept_before is some(kept) {
    figure_in(kept, :delivery_cents) <= figure_in(bought, :delivery_cents) <= order.delivery_cents
  }

  Decision { refund_cents, best, .. } = ledger.settle(id, claimed_at, policy, history)
  spec purchase = kept_before else bought
  prove ledger.kept_purchase(id) == purchase
  spec inquiry = Inquiry { policy, purchase, claimed_at }
  proof drop_has_an_offer(inquiry, offers, history.offers_for(line.product), best, refund_cents)
  prove every offer in offers {
    if covers_refund(inquiry, offer, refund_cents) {
      was_on_offer(offer, order, line, claimed_at)
        and (refund_cents <= with_bonus(policy, order.delivery_cents)
          or is_drop(offer, order, line, purchase, is_all_kept(ledger.accounts, product)))
    }
  }

  refund_cents
}

spec fn with_bonus(policy: Policy, cents: Int) -> Int { cents + policy.full_bonus(cents) }

// The offer is for the line's own product, and was advertised between the order and the claim.
spec fn was_on_offer(offer: Offer, order: Order, line: Line, claimed_at: Moment) -> Bool {
  offer.product == line.product
    and offer.starts_at <= claimed_at
    and (offer.ends_at is not some(end) or order.placed_at < end)
}

// Whether the offer's price per unit is below the kept packs' average. Until some of the product is
// returned, that average can also be read from the order's own lines.
spec fn is_drop(
  offer: Offer,
  order: Order,
  line: Line,
  kept: Purchase,
  is_as_bought: Bool,
) -> Bool {
  is_below_order = offer.price_cents * alike_units(line, order.lines)
    < alike_shelf_cents(line, order.lines) * offer.pack_size
  offer.has_lower_unit_price(kept.joint) and (is_below_order or not is_as_bought)
}
