// Finds the best of a product's offers for one joint purchase.
import ./amounts { Cents, Quantity }
import ./eligibility { Inquiry, counts, first_available, obstacles, was_available }
import ./offers { Offer }

// What the buyer could have done instead.
pub data Comparison {
  offer: Text,
  seller: Text,
  available_at: Moment,
  packs: Quantity,
  pack_size: Quantity,
  goods_cents: Cents,
  delivery_cents: Cents,
  total_cents: Cents,
}

// Whether `best` is the cheapest offer that counts and beats what was paid, or none if none does.
// A tie goes to the earliest in the list.
pub spec fn is_best(inquiry: Inquiry, offers: [Offer], best: Comparison?) -> Bool {
  paid = inquiry.purchase.joint.cost.paid_cents()
  chosen = best else return none_counts_below(inquiry, offers, paid)
  chosen.total_cents < paid
    and none_counts_below(inquiry, offers, chosen.total_cents)
    and any at, offer in offers {
      counts(inquiry, offer)
        and chosen.describes(inquiry, offer)
        and none_counts_below(inquiry, offers[..at], chosen.total_cents + 1)
    }
}

// Whether all that a comparison tells the buyer is true of this offer, and its parts add up.
spec fn Comparison.describes(self, inquiry: Inquiry, offer: Offer) -> Bool {
  @offer == offer.id
    and @seller == offer.seller
    and @pack_size == offer.pack_size
    and (@packs - 1) * @pack_size < inquiry.purchase.joint.units <= @packs * @pack_size
    and @goods_cents == @packs * offer.price_cents
    and @delivery_cents == offer.delivery_cents(inquiry.purchase.joint)
    and @total_cents == @goods_cents + @delivery_cents
    and @total_cents == offer.total_cents(inquiry.purchase.joint)
    and was_available(inquiry, offer, @available_at)
    and every moment: Moment {
      if was_available(inquiry, offer, moment) { @available_at <= moment }
    }
}

spec fn none_counts_below(inquiry: Inquiry, offers: [Offer], cents: Int) -> Bool {
  every offer in offers {
    if counts(inquiry, offer) { offer.total_cents(inquiry.purchase.joint) >= cents }
  }
}

// `offers` are those for the purchase's product.
pub fn best_comparison(inquiry: Inquiry, offers: [Offer]) -> Comparison? {
  claim is_best(inquiry, offers, result)

  var best: Comparison? = none
  for offer in offers {
    to_beat = best?.total_cents else inquiry.purchase.joint.cost.paid_cents()
    if offer.total_cents(inquiry.purchase.joint) < to_beat
        and obstacles(inquiry, offer).is_empty() {
      best = describe(inquiry, offer)
    }
  }

  best
}

fn describe(inquiry: Inquiry, offer: Offer) -> Comparison {
  claim result.describes(inquiry, offer)

  joint = inquiry.purchase.joint
  Comparison {
    offer: offer.id,
    seller: offer.seller,
    available_at: first_available(inquiry, offer) else panic("an offer that counts was available"),
    packs: offer.packs_for(joint.units),
    pack_size: offer.pack_size,
    goods_cents: Int(offer.goods_cents(joint)),
    delivery_cents: offer.delivery_cents(joint),
    total_cents: Int(offer.total_cents(joint)),
  }
}
