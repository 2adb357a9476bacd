// The library's entry point. A ledger holds orders and what has been refunded on them.
import ./amounts { Cents }
import ./orders { Order, OrderError, Purchase }

pub data LineId { order: Text, line: Text }

pub type Account { pub readonly purchase: Purchase, pub readonly refunded_cents: Cents }
  // Total refunds on a line never exceed the cents paid for it.
  claim @refunded_cents <= @purchase.cost.paid_cents()

pub type Ledger { order_ids: Set<Text>, pub readonly accounts: Map<LineId, Account> }
  claim every id, _ in @accounts { @order_ids.has(id.order) }
  // Nothing makes the ledger forget a refund, or change what was paid.
  claim every pub method { remembers(old @accounts, @accounts) }

spec fn remembers(earlier: Map<LineId, Account>, later: Map<LineId, Account>) -> Bool {
  every id: LineId {
    if earlier.get(id) is some(was) {
      later.get(id) is some(now)
        and now.purchase == was.purchase
        and now.refunded_cents >= was.refunded_cents
    }
  }
}

pub table RefundError | message: Str {
  unknown_line        | "there's no such line"
  more_than_paid      | "the line's refunds would exceed what was paid for it"
}

pub fn Ledger.new() -> Ledger { Ledger { order_ids: Set(), accounts: Map() } }

pub fn Ledger.add_order(edit self, order: Order) fails OrderError {
  claim if fails { identical(self, old self) }

  if @order_ids.has(order.id) { fail :repeated_order }
  if Set.of(order.lines.map(line => line.id)).size < order.lines.size { fail :repeated_line }
  purchases = order.purchases()

  @order_ids.add(order.id)
  for at, purchase in take purchases {
    invariant remembers(old @accounts, @accounts)

    id = LineId { order: order.id, line: order.lines[at].id }
    @accounts[id] = Account { purchase, refunded_cents: 0 }
  }
}

// Records money that was given back outside this ledger: for an earlier claim, a return or
// goodwill. It counts against later claims.
pub fn Ledger.record_refund(edit self, id: LineId, cents: Cents) fails RefundError {
  claim succeeds == (old @accounts.get(id) is some(was) and cents <= was.unrefunded_cents())
  claim if succeeds { adds_refund(old @accounts, @accounts, id, cents) }
  claim if fails { identical(self, old self) }

  edit account = @accounts.get(id) else fail :unknown_line
  if cents > account.unrefunded_cents() { fail :more_than_paid }
  account.refunded_cents += cents
}

// Whether one line's refunds grew by this much, and no other line changed.
spec fn adds_refund(
  earlier: Map<LineId, Account>,
  later: Map<LineId, Account>,
  id: LineId,
  cents: Int,
) -> Bool {
  earlier.get(id) is some(was)
    and later.get(id) is some(now)
    and now.refunded_cents == was.refunded_cents + cents
    and every other: LineId { other == id or later.get(other) == earlier.get(other) }
}

fn Account.unrefunded_cents(self) -> Int { @purchase.cost.paid_cents() - @refunded_cents }
