// One line's account: what was bought, and the money that has been given back.
import ./amounts { Cents }
import ./orders { Purchase }

pub data LineId { order: Text, line: Text }

pub type Account { pub readonly purchase: Purchase, pub readonly refunded_cents: Cents }
  // Total refunds on a line never exceed the cents paid for it.
  claim @refunded_cents <= @purchase.cost.paid_cents()

internal fn Account.new(take purchase: Purchase) -> Account {
  Account { purchase, refunded_cents: 0 }
}

internal fn Account.unrefunded_cents(self) -> Int {
  claim @refunded_cents + result == @purchase.cost.paid_cents()

  @purchase.cost.paid_cents() - @refunded_cents
}

internal fn Account.add_refund(edit self, cents: Cents) {
  proved require cents <= @unrefunded_cents()

  @refunded_cents += cents
}
