// Lemmas about what follows from an offer being the best.
part of proved

proof fn best_never_rises(
  policy: Policy,
  purchase: Purchase,
  offers: [Offer],
  early: Moment,
  early_best: Comparison?,
  late: Moment,
  late_best: Comparison?,
) {
  spec before = Inquiry { policy, purchase, claimed_at: early }
  spec after = Inquiry { policy, purchase, claimed_at: late }

  require early <= late, is_best(before, offers, early_best), is_best(after, offers, late_best)

  claim if early_best is some(was) {
    late_best is some(now) and now.total_cents <= was.total_cents
  }
}

proof fn best_would_sell(inquiry: Inquiry, offers: [Offer], shown: Comparison?) {
  require is_best(inquiry, offers, shown)
  claim if shown is some(best) {
    any offer in offers { would_sell(offer, best) }
  }
}

// Whether the offer counts for this purchase, and its saving with the bonus is at least that much.
spec fn covers_refund(inquiry: Inquiry, offer: Offer, cents: Int) -> Bool {
  joint = inquiry.purchase.joint
  offer.product == inquiry.purchase.product
    and counts(inquiry, offer)
    and cents <= with_bonus(inquiry.policy, joint.cost.paid_cents() - offer.total_cents(joint))
}

proof fn drop_has_an_offer(
  inquiry: Inquiry,
  offers: [Offer],
  found: [Offer],
  best: Comparison?,
  cents: Int,
) {
  require identical(found, offers.filter(offer => offer.product == inquiry.purchase.product))
  require is_best(inquiry, found, best), cents <= joint_drop(inquiry.purchase, best, inquiry.policy)
  claim if cents > 0 {
    any offer in offers { covers_refund(inquiry, offer, cents) }
  }
}
