// Lemmas that alike lines' shares add up to no more than the drop.
part of proved

// What was paid for each line that's alike to this one, and 0 for the others.
spec fn alike_paid(line: Line, lines: [Line], purchases: [Purchase]) -> [Int] {
  with_costs(lines, purchases.map(purchase => purchase.cost))
    .map(part => if are_alike(line, part.line) {
      part.cost.shelf_cents - part.cost.coupon_cents + part.cost.delivery_cents
    } else {
      0
    })
}

// Whether no line has received more than its exact part of the drop.
spec fn is_within_shares(received: [Int], weights: [Int], whole: Int, drop: Int) -> Bool {
  received.size == weights.size and every at, cents in received {
    cents == 0 or whole > 0 and cents * whole <= drop * weights[at]
  }
}

// Whether each line's account has its purchase, and refunds of at least what it has received.
spec fn has_recorded(
  accounts: Map<LineId, Account>,
  order: Order,
  purchases: [Purchase],
  received: [Int],
) -> Bool {
  purchases.size == order.lines.size
    and received.size == order.lines.size
    and every at, line in order.lines {
      accounts.get(LineId { order: order.id, line: line.id }) is some(account)
        and account.purchase == purchases[at]
        and 0 <= received[at] <= account.refunded_cents
    }
}

proof fn each_is_filed(accounts: Map<LineId, Account>, order: Order) {
  require every line in order.lines { accounts.has(LineId { order: order.id, line: line.id }) }

  spec purchases = filed_purchases(accounts, order)
  claim purchases.size == order.lines.size
  claim every at, line in order.lines {
    accounts.get(LineId { order: order.id, line: line.id }) is some(account)
      and account.purchase == purchases[at]
  }
}

proof fn alike_lines_agree(lines: [Line], purchases: [Purchase], first: Int) {
  require 0 <= first < lines.size, are_joined(purchases, lines)

  spec weights = alike_paid(lines[first], lines, purchases)
  spec joint_paid = purchases[first].joint.cost.paid_cents()
  claim weights.size == lines.size and weights.sum() == joint_paid
  claim every weight in weights { weight >= 0 }
  claim every at, other in lines {
    if are_alike(lines[first], other) {
      purchases[at].joint.cost.paid_cents() == joint_paid
        and purchases[at].cost.paid_cents() == weights[at]
    }
  }

  spec all = with_costs(lines, purchases.map(purchase => purchase.cost))
  prove every other in lines {
    if are_alike(lines[first], other) { alike_to(other, all) == alike_to(lines[first], all) }
  }

  prove joint_paid == alike_to(lines[first], all)
    .sum(part => part.cost.shelf_cents - part.cost.coupon_cents + part.cost.delivery_cents)
  filter_sum(
    all,
    part => are_alike(lines[first], part.line),
    part => part.cost.shelf_cents - part.cost.coupon_cents + part.cost.delivery_cents,
  )
}

proof fn shares_add_up(received: [Int], weights: [Int], whole: Int, drop: Int) {
  require whole == weights.sum(), every weight in weights { weight >= 0 }, drop >= 0
  require is_within_shares(received, weights, whole, drop)
  claim received.sum() <= drop

  prove every count in 0..=weights.size {
    received[..count].sum() * whole <= drop * weights[..count].sum()
  }
}
