// Whether a buyer could really have used an offer, and if not, why not.
import ./offers { Offer }
import ./orders { Purchase }
import ./policy { Policy }

// Why an offer wasn't used. README.md says what each one means.
pub type Reason =
  | excluded_seller
  | excluded_label
  | other_region
  | not_in_group
  | below_minimum
  | above_limit
  | ended_before_purchase
  | after_window
  | after_claim
  | out_of_stock
  | pack_size
  | coupons
  | delivery
  | beaten

// What offers are judged against: one purchase, claimed at one moment, under one policy.
pub data Inquiry { policy: read Policy, purchase: read Purchase, claimed_at: Moment }

// An offer counts only if it was in stock, within the window and open to that buyer at that
// quantity, and the policy doesn't exclude it.
pub spec fn counts(inquiry: Inquiry, offer: Offer) -> Bool {
  is_open(inquiry, offer) and any moment: Moment { was_available(inquiry, offer, moment) }
}

pub spec fn is_open(inquiry: Inquiry, offer: Offer) -> Bool {
  buyer = inquiry.purchase.buyer
  not inquiry.policy.excluded_sellers.has(offer.seller)
    and every label in offer.labels { not inquiry.policy.excluded_labels.has(label) }
    and (offer.regions is not some(regions) or regions.has(buyer.region))
    and (offer.groups is not some(groups) or any group in groups { buyer.groups.has(group) })
    and offer.min_packs <= packs_wanted(inquiry, offer)
    and (offer.max_packs is not some(most) or packs_wanted(inquiry, offer) <= most)
}

pub spec fn was_available(inquiry: Inquiry, offer: Offer, moment: Moment) -> Bool {
  inquiry.purchase.bought_at <= moment <= inquiry.claimed_at
    and moment - inquiry.purchase.bought_at < inquiry.policy.window(inquiry.purchase)
    and offer.could_supply(packs_wanted(inquiry, offer), moment)
}

spec fn packs_wanted(inquiry: Inquiry, offer: Offer) -> Int {
  inquiry.purchase.order_units.ceil_div(offer.pack_size)
}

// Returns all that kept the offer from counting, whatever its price.
pub fn obstacles(inquiry: Inquiry, offer: Offer) -> List<Reason> {
  claim result.is_empty() == counts(inquiry, offer)

  var reasons = unmet_terms(inquiry, offer)
  if first_available(inquiry, offer) is none { reasons.push(why_unavailable(inquiry, offer)) }
  reasons
}

fn unmet_terms(inquiry: Inquiry, offer: Offer) -> List<Reason> {
  claim result.is_empty() == is_open(inquiry, offer)

  packs = offer.packs_for(inquiry.purchase.order_units)
  var reasons = List<Reason>()
  if inquiry.policy.excludes_seller(offer) { reasons.push(:excluded_seller) }
  if inquiry.policy.excludes_label(offer) { reasons.push(:excluded_label) }
  if not offer.serves_region_of(inquiry.purchase.buyer) { reasons.push(:other_region) }
  if not offer.admits_group_of(inquiry.purchase.buyer) { reasons.push(:not_in_group) }
  if packs < offer.min_packs { reasons.push(:below_minimum) }
  if offer.max_packs is some(most) and packs > most { reasons.push(:above_limit) }
  reasons
}

// Returns the first moment in the window, and no later than the claim, at which the offer was
// advertised with enough stock.
pub fn first_available(inquiry: Inquiry, offer: Offer) -> Moment? {
  claim if result is some(moment) { was_available(inquiry, offer, moment) }
  claim every moment: Moment {
    if was_available(inquiry, offer, moment) { result is some(first) and first <= moment }
  }

  purchase = inquiry.purchase
  first = try offer.first_supply(offer.packs_for(purchase.order_units), purchase.bought_at)
  if first > inquiry.claimed_at or inquiry.policy.window_has_closed(purchase, first) { return none }
  first
}

fn why_unavailable(inquiry: Inquiry, offer: Offer) -> Reason {
  start = max(offer.starts_at, inquiry.purchase.bought_at)
  if offer.ends_at is some(end) and end <= inquiry.purchase.bought_at {
    :ended_before_purchase
  } else if inquiry.policy.window_has_closed(inquiry.purchase, start) {
    :after_window
  } else if start > inquiry.claimed_at {
    :after_claim
  } else {
    :out_of_stock
  }
}
