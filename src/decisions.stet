// The answer to a claim that isn't refused: its best offer, its refund, and the offers that failed.
import ./accounts { Account }
import ./amounts { Cents, Quantity }
import ./comparison { Comparison, best_comparison, is_best }
import ./eligibility { Inquiry }
import ./history { History }
import ./orders { Cost, Purchase }
import ./policy { Policy }
import ./refunds { Refund, joint_difference, joint_drop, share_due }
import ./rejections { Rejection, explain, explains_all, explains_truly }

// `bonus_cents`, `best` and `rejected` describe the joint purchase of the claimed line and those
// alike to it. Only kept packs count, in those and in the line's own figures.
pub data Decision {
  refund_cents: Cents,  // What's due now.
  already_refunded_cents: Cents,
  paid_cents: Cents,
  cost: Cost,
  kept_packs: Quantity? = none,  // None if this line has had no return.
  together: Together?,           // None if no other line is alike to this one.
  bonus_cents: Cents? = none,    // None if the policy has no bonus.
  best: Comparison?,             // None if no offer that counts beats what was paid.
  rejected: List<Rejection>,
}

pub data Together {
  lines: Quantity,
  paid_cents: Cents,   // For them all.
  share_cents: Cents,  // The claimed line's share of the joint drop, before its earlier refunds.
}

// The inquiry's purchase is the account's, counting only kept packs.
pub fn decide(inquiry: Inquiry, account: Account, history: History) -> Decision {
  proved require inquiry.purchase.cost == account.kept.cost, account.kept.packs > 0
  claim result.is_right(inquiry, account, history)
  claim result.refund_cents <= account.kept.unrefunded_cents()

  Inquiry { policy, purchase, .. } = inquiry
  offers = history.offers_for(purchase.product)
  best = best_comparison(inquiry, offers)
  refund = Refund.new(purchase, best, policy, account.kept.refunded_cents)
  together = Together {
    lines: purchase.joint.lines,
    paid_cents: purchase.joint.cost.paid_cents(),
    share_cents: refund.share_cents,
  }

  Decision {
    refund_cents: refund.due_cents,
    already_refunded_cents: account.kept.refunded_cents,
    paid_cents: purchase.cost.paid_cents(),
    cost: purchase.cost,
    kept_packs: if account.kept.packs < account.bought_packs { account.kept.packs } else { none },
    together: if together.lines > 1 { together } else { none },
    bonus_cents: if policy.bonus_percent > 0 { refund.bonus_cents } else { none },
    rejected: explain(inquiry, offers, best),
    best,
  }
}

// A decision is right if it brings the kept packs' refunds up to their share of the joint drop, or
// pays nothing if they've already reached it.
internal spec fn Decision.is_right(
  self,
  inquiry: Inquiry,
  account: Account,
  history: History,
) -> Bool {
  Inquiry { policy, purchase, .. } = inquiry
  offers = history.offers_for(purchase.product)
  drop = joint_drop(purchase, @best, policy)
  refunded = account.kept.refunded_cents
  is_best(inquiry, offers, @best)
    and refunded + @refund_cents == max(refunded, share_due(purchase, drop))
    and @refund_cents <= drop
    and @agrees_with(account, purchase, policy)
    and explains_all(purchase.joint, offers, @best, @rejected)
    and explains_truly(inquiry, offers, @best, @rejected)
}

// Whether a decision shows the kept packs' figures, and a buyer who checks it gets the same refund.
spec fn Decision.agrees_with(self, account: Account, purchase: Purchase, policy: Policy) -> Bool {
  Decision { refund_cents, already_refunded_cents, paid_cents, cost, together, best, .. } = self
  drop = joint_drop(purchase, best, policy)
  share = share_due(purchase, drop)
  bonus = @bonus_cents else 0
  cost == account.kept.cost
    and already_refunded_cents == account.kept.refunded_cents
    and (@kept_packs is none) == (account.kept.packs == account.bought_packs)
    and (@kept_packs is not some(packs) or packs == account.kept.packs)
    and paid_cents == cost.shelf_cents - cost.coupon_cents + cost.delivery_cents
    and refund_cents == max(share - already_refunded_cents, 0)
    and (@bonus_cents is none) == (policy.bonus_percent == 0)
    and joint_difference(purchase, best) + bonus == drop
    and (together is none) == (purchase.joint.lines == 1)
    and if together is some(shown) {
      shown.lines == purchase.joint.lines
        and shown.paid_cents == purchase.joint.cost.paid_cents()
        and shown.share_cents == share
    } else {
      refund_cents
        == max(paid_cents - (best?.total_cents else paid_cents) + bonus - already_refunded_cents, 0)
    }
}
