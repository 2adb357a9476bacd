// Explains why offers that looked cheaper weren't used.
import ./amounts { Cents }
import ./comparison { Comparison, is_best }
import ./eligibility { Inquiry, Reason, counts, is_bad_timing, is_unmet_term, obstacles }
import ./joint { JointPurchase }
import ./offers { Offer }

pub data Rejection {
  offer: Text,
  total_cents: Cents?,  // Its delivered total, or none if that's beyond 64 bits.
  reasons: List<Reason>,
}

// Whether each offer that looks cheaper is either the best, or is rejected with a reason.
pub spec fn explains_all(
  joint: JointPurchase,
  offers: [Offer],
  best: Comparison?,
  rejected: [Rejection],
) -> Bool {
  every offer in offers {
    if offer.looks_cheaper(joint) and best?.offer != offer.id {
      any rejection in rejected { rejection.offer == offer.id and rejection.reasons.size > 0 }
    }
  }
}

// Whether only those offers are rejected, once each and in order, and all that's said is true.
pub spec fn explains_truly(
  inquiry: Inquiry,
  offers: [Offer],
  best: Comparison?,
  rejected: [Rejection],
) -> Bool {
  unused =
    offers.filter(offer => offer.looks_cheaper(inquiry.purchase.joint) and best?.offer != offer.id)
  rejected.size == unused.size
    and every at, offer in unused { rejected[at].is_true_of(inquiry, offer, best) }
}

// An offer's unmet terms are all given, so that a buyer never thinks that one was the only one.
spec fn Rejection.is_true_of(self, inquiry: Inquiry, offer: Offer, best: Comparison?) -> Bool {
  total = offer.total_cents(inquiry.purchase.joint)
  @offer == offer.id
    and (if @total_cents is some(cents) { cents == total } else { total > Int.max_value() })
    and every reason in @reasons { is_true(inquiry, offer, best, reason) }
    and every reason: Reason {
      if is_unmet_term(inquiry, offer, reason) { @reasons.has(reason) }
    }
}

spec fn is_true(inquiry: Inquiry, offer: Offer, best: Comparison?, reason: Reason) -> Bool {
  joint = inquiry.purchase.joint
  cost = joint.cost
  goods = offer.goods_cents(joint)
  total = offer.total_cents(joint)
  after_coupons = cost.shelf_cents - cost.coupon_cents
  saves_nothing = total >= cost.paid_cents()
  match reason {
    :pack_size => saves_nothing and offer.has_lower_unit_price(joint) and goods >= cost.shelf_cents
    :coupons => saves_nothing and after_coupons <= goods < cost.shelf_cents
    :delivery => saves_nothing and goods < after_coupons
    :beaten => not saves_nothing
      and counts(inquiry, offer)
      and best is some(winner)
      and winner.total_cents <= total
    else => is_unmet_term(inquiry, offer, reason) or is_bad_timing(inquiry, offer, reason)
  }
}

// `best` is the best comparison among these offers, whose ids all differ.
pub fn explain(inquiry: Inquiry, offers: [Offer], best: Comparison?) -> List<Rejection> {
  claim explains_all(inquiry.purchase.joint, offers, best, result)
  claim if is_best(inquiry, offers, best) { explains_truly(inquiry, offers, best, result) }

  var rejected = List<Rejection>()
  for offer in offers {
    if offer.looks_cheaper(inquiry.purchase.joint) and best?.offer != offer.id {
      rejected.push(reject(inquiry, offer))
    }
  }

  rejected
}

fn reject(inquiry: Inquiry, offer: Offer) -> Rejection {
  claim result.offer == offer.id and result.reasons.size > 0

  // The rejection is true beside any best comparison that this offer doesn't beat.
  spec total = offer.total_cents(inquiry.purchase.joint)
  claim every best: Comparison? {
    if not counts(inquiry, offer)
        or total >= (best?.total_cents else inquiry.purchase.joint.cost.paid_cents()) {
      result.is_true_of(inquiry, offer, best)
    }
  }

  var reasons = obstacles(inquiry, offer)
  if why_no_saving(inquiry.purchase.joint, offer) is some(reason) { reasons.push(reason) }
  if reasons.is_empty() { reasons.push(:beaten) }
  Rejection {
    offer: offer.id,
    total_cents: Cents.of(offer.total_cents(inquiry.purchase.joint)),
    reasons,
  }
}

// Allows for whole packs, then coupons, then delivery, and names the step at which an offer that
// looked cheaper stops being so.
fn why_no_saving(joint: JointPurchase, offer: Offer) -> Reason? {
  require offer.looks_cheaper(joint)
  claim (result is none) == (offer.total_cents(joint) < joint.cost.paid_cents())

  // Nobody is told of spare units, a coupon or dearer delivery that didn't exist.
  claim if result == :pack_size { offer.packs_for(joint.units) * offer.pack_size > joint.units }

  claim if result == :coupons { joint.cost.coupon_cents > 0 }
  claim if result == :delivery { offer.delivery_cents(joint) > joint.cost.delivery_cents }

  if offer.total_cents(joint) < joint.cost.paid_cents() { return none }
  if offer.goods_cents(joint) >= joint.cost.shelf_cents { return :pack_size }
  if offer.goods_cents(joint) >= joint.cost.goods_cents() { return :coupons }
  :delivery
}
