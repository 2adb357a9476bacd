// How a claim's refund is worked out, once its best offer is known. What a return pays is in
// accounts.stet.
import ./amounts { Cents }
import ./comparison { Comparison }
import ./orders { Purchase }
import ./policy { Policy }

pub data Refund {
  bonus_cents: Cents,  // On the whole joint purchase.
  share_cents: Cents,  // The claimed line's share of the difference and the bonus.
  due_cents: Cents,    // That share, less what the line's kept packs have been refunded.
}

pub fn Refund.new(
  purchase: Purchase,
  best: Comparison?,
  policy: Policy,
  refunded_cents: Cents,
) -> Refund {
  spec drop = joint_drop(purchase, best, policy)
  proved require joint_difference(purchase, best) >= 0
  claim never panics
  claim joint_difference(purchase, best) + result.bonus_cents == drop
  claim result.share_cents == share_due(purchase, drop)
  claim result.due_cents == max(result.share_cents - refunded_cents, 0)
  claim result.share_cents <= min(drop, purchase.cost.paid_cents())

  paid_for_all = purchase.joint.cost.paid_cents()
  difference = if best is some(cheaper) { paid_for_all - cheaper.total_cents } else { 0 }
  bonus_cents = bonus_on(difference, paid_for_all, policy)
  share_cents = share_of(difference + bonus_cents, purchase.cost.paid_cents(), paid_for_all)
  Refund { bonus_cents, share_cents, due_cents: max(share_cents - refunded_cents, 0) }
}

// The bonus on a joint purchase's difference. It stops where the two reach what was paid, since
// refunds never exceed that.
fn bonus_on(difference_cents: Cents, paid_cents: Cents, policy: Policy) -> Cents {
  require difference_cents <= paid_cents
  claim result == policy.bonus_due(difference_cents, paid_cents)

  // The store never pays more than it took, or more than twice the difference.
  claim difference_cents + result <= paid_cents and result <= difference_cents

  in_full = difference_cents.mul_div(policy.bonus_percent, 100, :floor) else never
  min(in_full, paid_cents - difference_cents)
}

// One line's share of the joint drop. It's rounded down, and the odd cents aren't handed out, since
// a line that got one could lose it to another when the price dropped further.
fn share_of(drop_cents: Cents, paid_for_line: Cents, paid_for_all: Cents) -> Cents {
  require paid_for_line <= paid_for_all
  claim result <= drop_cents
  claim if drop_cents <= paid_for_all { result <= paid_for_line }

  if paid_for_line == 0 { return 0 }
  drop_cents.mul_div(paid_for_line, paid_for_all, :floor) else never
}

// The same rules in exact arithmetic. Claims check the code against these, so they stay apart.
pub spec fn joint_difference(purchase: Purchase, best: Comparison?) -> Int {
  if best is some(cheaper) { purchase.joint.cost.paid_cents() - cheaper.total_cents } else { 0 }
}

pub spec fn joint_drop(purchase: Purchase, best: Comparison?, policy: Policy) -> Int {
  difference = joint_difference(purchase, best)
  difference + policy.bonus_due(difference, purchase.joint.cost.paid_cents())
}

pub spec fn share_due(purchase: Purchase, drop: Int) -> Int {
  paid_for_all = purchase.joint.cost.paid_cents()
  if paid_for_all == 0 { return 0 }
  drop * purchase.cost.paid_cents() / paid_for_all
}
