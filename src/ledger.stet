// The library's entry point. A ledger holds orders, and settles their claims and returns.
part proofs/ledger

import ./accounts { Account, JointId, LineId, Return, joint_id, product_id }
import ./amounts { Cents, Quantity }
import ./decisions { Decision, decide }
import ./eligibility { Inquiry }
import ./figures {
  Figure, bought_sum, figure_in, is_all_kept, is_kept_purchase, kept_sum, line_figure,
}
import ./history { History }
import ./joint { CostedLine, Goods, alike_to, are_alike, with_costs }
import ./kept_totals {
  KeptPurchase, KeptTotals, agrees_after_refund, agrees_after_return, all_kept_is_all_bought,
  no_more_kept_than_bought, replaces, totals_are_sound, untouched_is_all_kept,
}
import ./orders { Cost, Line, Order, OrderError, Purchase, are_joined, units_of }
import ./policy { Policy }
import ./refusals { Refusal, check_claim, check_return, claim_refusal, return_refusal }

pub type Ledger {
  order_ids: Set<Text>,
  pub readonly accounts: Map<LineId, Account>,
  kept_totals: KeptTotals,
}
  claim every id, _ in @accounts { @order_ids.has(id.order) }
  claim @kept_totals.agrees_with(@accounts)
  // Nothing makes the ledger forget a refund or a return, or change what was paid.
  claim every pub method { remembers(old @accounts, @accounts) }

pub spec fn remembers(earlier: Map<LineId, Account>, later: Map<LineId, Account>) -> Bool {
  every id: LineId {
    if earlier.get(id) is some(was) {
      later.get(id) is some(now)
        and now.is_same_line(was)
        and now.kept.packs <= was.kept.packs
        and now.refunded_cents >= was.refunded_cents
    }
  }
}

pub table RefundError | message: Str {
  unknown_line        | "there's no such line"
  more_than_paid      | "the line's refunds would exceed what was paid for it"
  too_many_packs      | "it returns more packs than are still kept"
}

pub fn Ledger.new() -> Ledger {
  claim result.order_ids.is_empty() and result.accounts.is_empty()

  Ledger { order_ids: Set(), accounts: Map(), kept_totals: KeptTotals.new() }
}

pub fn Ledger.add_order(edit self, order: Order) fails OrderError {
  claim never panics
  claim succeeds
    == (order.is_valid()
      and order.lines.all_distinct(line => line.id)
      and not (old @order_ids).has(order.id))
  claim every id: Text {
    @order_ids.has(id) == ((old @order_ids).has(id) or succeeds and id == order.id)
  }

  // Each line gets an account under its own id, and no other account appears or changes.
  claim if succeeds {
    every line in order.lines { is_filed(@accounts, order, line) }
  }

  claim every id: LineId {
    id.order == order.id and order.lines.any(line => line.id == id.line)
      or @accounts.get(id) == (old @accounts).get(id)
  }

  claim if succeeds {
    every id, account in @accounts {
      if id.order == order.id { account.kept.packs == account.bought_packs }
    }
  }

  claim if succeeds { are_joined(filed_purchases(@accounts, order), order.lines) }

  // The most that the order's lines can ever be refunded is what the buyer was charged.
  claim if succeeds {
    order.lines.sum(line => refund_cap(@accounts, order, line)) == order.charged_cents()
  }

  claim if fails { identical(self, old self) }

  if @order_ids.has(order.id) { fail :repeated_order }
  if Set.of(order.lines.map(line => line.id)).size < order.lines.size { fail :repeated_line }
  prove order.lines.all_distinct(line => line.id)
  purchases = order.purchases()
  spec to_file = purchases
  spec parts = with_costs(order.lines, to_file.map(purchase => purchase.cost))

  @order_ids.add(order.id)
  for at, purchase in take purchases {
    invariant remembers(old @accounts, @accounts)
    invariant every i in 0..at {
      @accounts.get(LineId { order: order.id, line: order.lines[i].id }) is some(account)
        and identical(account.purchase, to_file[i])
        and is_new(account, order.lines[i])
    }

    invariant every i in at..order.lines.size {
      not @accounts.has(LineId { order: order.id, line: order.lines[i].id })
    }

    invariant adds_parts(old @accounts, @accounts, order.id, parts[..at])

    invariant every id: LineId {
      id.order == order.id and order.lines.any(line => line.id == id.line)
        or @accounts.get(id) == (old @accounts).get(id)
    }

    id = LineId { order: order.id, line: order.lines[at].id }
    spec before = @accounts
    prove not @accounts.has(id)
    @accounts[id] = Account.new(purchase, order.lines[at])
    proof one_more_part(old @accounts, before, @accounts, order.id, parts, at)
  }

  prove identical(filed_purchases(@accounts, order), to_file)
  proof filing_agrees(@kept_totals, old @accounts, @accounts, order, to_file)
}

// Records money that was given back outside this ledger: for an earlier claim or goodwill. It
// counts against later claims and returns.
pub fn Ledger.record_refund(edit self, id: LineId, cents: Cents) fails RefundError {
  claim never panics
  claim succeeds == (old @accounts.get(id) is some(was) and cents <= was.unrefunded_cents())
  claim if succeeds { adds_refund(old @accounts, @accounts, id, cents) }
  claim if fails { identical(self, old self) }

  account = @accounts.get(id) else fail :unknown_line
  if cents > account.unrefunded_cents() { fail :more_than_paid }
  @add_refund(id, cents)
}

// Records a return that was made outside this ledger, with what was really paid for it. Any more
// than was due counts as a refund on the kept packs, and a shortfall is never paid later.
pub fn Ledger.record_return(edit self, id: LineId, packs: Quantity, cents: Cents)
    fails RefundError {
  claim never panics
  claim succeeds
    == (old @accounts.get(id) is some(was)
      and packs <= was.kept.packs
      and cents <= was.unrefunded_cents())
  claim if succeeds { adds_return(old @accounts, @accounts, id, packs, cents) }
  claim if fails { identical(self, old self) }

  account = @accounts.get(id) else fail :unknown_line
  if packs > account.kept.packs { fail :too_many_packs }
  if cents > account.unrefunded_cents() { fail :more_than_paid }
  @add_return(id, packs, cents)
}

// The purchase that a claim on the line is judged as. It counts only kept packs, on this line and
// on the order's others. It's none if the line is unknown, or has nothing kept.
pub fn Ledger.kept_purchase(self, id: LineId) -> Purchase? {
  claim never panics
  claim (result is not none) == (@accounts.get(id) is some(account) and account.kept.packs > 0)
  claim if result is some(purchase) { is_kept_purchase(purchase, @accounts, id) }
  claim if result is some(purchase) {
    every figure: Figure {
      figure_in(purchase, figure) <= figure_in(@accounts[id].purchase, figure)
    }
  }

  // Until some of the order's product comes back, a line is judged just as it was bought.
  claim if @accounts.get(id) is some(account) and is_all_kept(@accounts, product_id(id, account)) {
    result == account.purchase
  }

  account = try @accounts.get(id)
  if account.kept.packs == 0 { return none }
  proof no_more_kept_than_bought(@accounts, joint_id(id, account))
  proof all_kept_is_all_bought(@accounts, joint_id(id, account))
  @find_kept_purchase(id, account).value()
}

fn Ledger.find_kept_purchase(self, id: LineId, account: Account) -> KeptPurchase {
  from account
  proved require @accounts.get(id) is some(filed) and identical(filed, account),
    account.kept.packs > 0
  claim never panics
  claim is_kept_purchase(result.value(), @accounts, id)

  proof totals_are_sound(@kept_totals, @accounts, id)
  proof untouched_is_all_kept(@kept_totals, @accounts, id)
  @kept_totals.purchase_for(id, account)
}

// Decides a claim without recording its refund, as for a page that shows what could be claimed.
pub fn Ledger.preview(
  self,
  id: LineId,
  claimed_at: Moment,
  policy: Policy,
  history: History,
) -> Decision fails Refusal {
  spec refusal = claim_refusal(@accounts, id, claimed_at, policy)
  claim succeeds == (refusal is none)
  claim if fails given { given == refusal }
  claim if succeeds { @is_right(id, result, claimed_at, policy, history) }
  claim if succeeds { result.refund_cents <= @accounts[id].kept.unrefunded_cents() }

  // Where there's no difference, there's no bonus.
  claim if succeeds and result.best is none {
    result.refund_cents == 0 and (result.bonus_cents else 0) == 0
  }

  account = @accounts.get(id) else fail :unknown_line
  check_claim(account, claimed_at, policy)
  kept = @find_kept_purchase(id, account)
  decide(Inquiry { policy, purchase: kept.value(), claimed_at }, account, history)
}

// Decides a claim and records its refund, which the caller then owes to the buyer.
pub fn Ledger.settle(
  edit self,
  id: LineId,
  claimed_at: Moment,
  policy: Policy,
  history: History,
) -> Decision fails Refusal {
  claim never panics

  spec refusal = claim_refusal(old @accounts, id, claimed_at, policy)
  claim succeeds == (refusal is none)
  claim if fails given { given == refusal }
  claim if succeeds { (old self).is_right(id, result, claimed_at, policy, history) }

  claim if succeeds {
    adds_refund(old @accounts, @accounts, id, result.refund_cents)
  }

  claim keeps_shortfall(old @accounts, @accounts, id)
  claim if fails { identical(self, old self) }

  decision = @preview(id, claimed_at, policy, history)
  @add_refund(id, decision.refund_cents)
  decision
}

// Works out a return without recording it. The store has already accepted the goods, so there's no
// policy to ask.
pub fn Ledger.preview_return(self, id: LineId, packs: Quantity, returned_at: Moment) -> Return
    fails Refusal {
  spec refusal = return_refusal(@accounts, id, packs, returned_at)
  claim never panics
  claim succeeds == (refusal is none)
  claim if fails given { given == refusal }
  claim if succeeds { result.is_for(@accounts[id], packs) }
  claim if succeeds { result.refund_cents <= @accounts[id].kept.unrefunded_cents() }

  account = @accounts.get(id) else fail :unknown_line
  check_return(account, packs, returned_at)
  account.return_of(packs)
}

// Records a return and its refund, which the caller then owes to the buyer.
pub fn Ledger.settle_return(edit self, id: LineId, packs: Quantity, returned_at: Moment) -> Return
    fails Refusal {
  claim never panics

  spec refusal = return_refusal(old @accounts, id, packs, returned_at)
  claim succeeds == (refusal is none)
  claim if fails given { given == refusal }
  claim if succeeds { result.is_for((old @accounts)[id], packs) }
  claim if succeeds {
    adds_return(old @accounts, @accounts, id, packs, result.refund_cents)
  }

  claim keeps_shortfall(old @accounts, @accounts, id)
  claim if fails { identical(self, old self) }

  due = @preview_return(id, packs, returned_at)
  @add_return(id, packs, due.refund_cents)
  due
}

fn Ledger.add_refund(edit self, id: LineId, cents: Cents) {
  proved require @accounts.get(id) is some(account) and cents <= account.unrefunded_cents()
  claim adds_refund(old @accounts, @accounts, id, cents)

  @accounts[id].add_refund(cents)
  proof agrees_after_refund(@kept_totals, old @accounts, @accounts, id)
}

fn Ledger.add_return(edit self, id: LineId, packs: Quantity, cents: Cents) {
  proved require @accounts.get(id) is some(account)
    and packs <= account.kept.packs
    and cents <= account.unrefunded_cents()
  claim adds_return(old @accounts, @accounts, id, packs, cents)

  proof totals_are_sound(@kept_totals, @accounts, id)
  was = @accounts[id]
  @accounts[id].add_return(packs, cents)
  @kept_totals.count_return(id, was, @accounts[id])
  proof agrees_after_return(old @kept_totals, old @accounts, @kept_totals, @accounts, id)
}

spec fn is_filed(accounts: Map<LineId, Account>, order: Order, line: Line) -> Bool {
  accounts.get(LineId { order: order.id, line: line.id }) is some(account)
    and account.purchase.is_for(order, line)
    and is_new(account, line)
}

spec fn is_new(account: Account, line: Line) -> Bool {
  account.pack_size == line.pack_size
    and account.price_cents == line.price_cents
    and account.bought_packs == line.packs
    and account.kept.packs == line.packs
    and account.refunded_cents == 0
}

pub spec fn filed_purchases(accounts: Map<LineId, Account>, order: Order) -> [Purchase] {
  order.lines.filter_map(line => accounts.get(LineId { order: order.id, line: line.id })?.purchase)
}

spec fn refund_cap(accounts: Map<LineId, Account>, order: Order, line: Line) -> Int {
  account = accounts.get(LineId { order: order.id, line: line.id }) else return 0
  account.purchase.cost.paid_cents()
}

// Whether it's the right decision for the line's kept purchase.
spec fn Ledger.is_right(
  self,
  id: LineId,
  decision: Decision,
  claimed_at: Moment,
  policy: Policy,
  history: History,
) -> Bool {
  account = @accounts.get(id) else return false
  purchase = @kept_purchase(id) else return false
  decision.is_right(Inquiry { policy, purchase, claimed_at }, account, history)
}

// No claim or return pays what an earlier return fell short by, or leaves the buyer any shorter.
spec fn keeps_shortfall(
  earlier: Map<LineId, Account>,
  later: Map<LineId, Account>,
  id: LineId,
) -> Bool {
  if earlier.get(id) is some(was) {
    later.get(id) is some(now) and now.shortfall_cents() == was.shortfall_cents()
  }
}

// Whether one line's refunds grew by this much, and no other line changed.
spec fn adds_refund(
  earlier: Map<LineId, Account>,
  later: Map<LineId, Account>,
  id: LineId,
  cents: Int,
) -> Bool {
  changes_only(earlier, later, id) and later[id].follows_refund(earlier[id], cents)
}

spec fn adds_return(
  earlier: Map<LineId, Account>,
  later: Map<LineId, Account>,
  id: LineId,
  packs: Int,
  cents: Int,
) -> Bool {
  changes_only(earlier, later, id) and later[id].follows_return(earlier[id], packs, cents)
}

spec fn changes_only(
  earlier: Map<LineId, Account>,
  later: Map<LineId, Account>,
  id: LineId,
) -> Bool {
  replaces(earlier, later, id)
    and every other: LineId { other == id or later.get(other) == earlier.get(other) }
}
