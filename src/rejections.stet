// Explains why offers that looked cheaper weren't used.
import ./amounts { Cents }
import ./comparison { Comparison }
import ./eligibility { Inquiry, Reason, obstacles }
import ./offers { Offer }
import ./orders { Purchase }

pub data Rejection {
  offer: Text,
  total_cents: Cents?,  // Its delivered total, or none if that's beyond 64 bits.
  reasons: List<Reason>,
}

// Whether each offer that looks cheaper is either the best, or is rejected with a reason.
pub spec fn explains_all(
  purchase: Purchase,
  offers: [Offer],
  best: Comparison?,
  rejected: [Rejection],
) -> Bool {
  every offer in offers {
    if offer.looks_cheaper(purchase) and best?.offer != offer.id {
      any rejection in rejected { rejection.offer == offer.id and rejection.reasons.size > 0 }
    }
  }
}

// `best` is the best comparison among these offers, whose ids all differ.
pub fn explain(inquiry: Inquiry, offers: [Offer], best: Comparison?) -> List<Rejection> {
  claim explains_all(inquiry.purchase, offers, best, result)

  var rejected = List<Rejection>()
  for offer in offers {
    if offer.looks_cheaper(inquiry.purchase) and best?.offer != offer.id {
      rejected.push(reject(inquiry, offer))
    }
  }

  rejected
}

fn reject(inquiry: Inquiry, offer: Offer) -> Rejection {
  claim result.offer == offer.id and result.reasons.size > 0

  var reasons = obstacles(inquiry, offer)
  if why_no_saving(inquiry.purchase, offer) is some(reason) { reasons.push(reason) }
  if reasons.is_empty() { reasons.push(:beaten) }
  Rejection { offer: offer.id, total_cents: Cents.of(offer.total_cents(inquiry.purchase)), reasons }
}

// Allows for whole packs, then coupons, then delivery, and names the step at which an offer that
// looked cheaper stops being so.
fn why_no_saving(purchase: Purchase, offer: Offer) -> Reason? {
  require offer.looks_cheaper(purchase)
  claim (result is none) == (offer.total_cents(purchase) < purchase.cost.paid_cents())

  // Nobody is told of spare units, a coupon or dearer delivery that didn't exist.
  claim if result == :pack_size {
    offer.packs_for(purchase.units) * offer.pack_size > purchase.units
  }

  claim if result == :coupons { purchase.cost.coupon_cents > 0 }
  claim if result == :delivery {
    offer.delivery_cents(purchase) > purchase.cost.delivery_cents
  }

  if offer.total_cents(purchase) < purchase.cost.paid_cents() { return none }
  if offer.goods_cents(purchase) >= purchase.cost.shelf_cents { return :pack_size }
  if offer.goods_cents(purchase) >= purchase.cost.goods_cents() { return :coupons }
  :delivery
}
