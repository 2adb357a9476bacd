// Whether a buyer could really have used an offer, and if not, why not.
import ./offers { Offer }
import ./orders { Purchase }
import ./policy { Policy }

// Why an offer wasn't used. README.md says what each one means.
pub type Reason =
  | excluded_seller
  | excluded_label
  | other_region
  | not_in_group
  | below_minimum
  | above_limit
  | ended_before_purchase
  | after_window
  | empty_window
  | after_claim
  | out_of_stock
  | pack_size
  | coupons
  | delivery
  | beaten

// What offers are judged against: one purchase, claimed at one moment, under one policy.
pub data Inquiry { policy: read Policy, purchase: read Purchase, claimed_at: Moment }

// An offer counts only if it was in stock, within the window and open to that buyer at that
// quantity, and the policy doesn't exclude it.
pub spec fn counts(inquiry: Inquiry, offer: Offer) -> Bool {
  is_open(inquiry, offer) and any moment: Moment { was_available(inquiry, offer, moment) }
}

pub spec fn is_open(inquiry: Inquiry, offer: Offer) -> Bool {
  buyer = inquiry.purchase.buyer
  not inquiry.policy.excluded_sellers.list.has(offer.seller)
    and every label in offer.labels.list { not inquiry.policy.excluded_labels.list.has(label) }
    and (offer.regions is not some(regions) or regions.list.has(buyer.region))
    and (offer.groups is not some(groups)
      or any group in groups.list { buyer.groups.list.has(group) })
    and offer.min_packs <= packs_priced(inquiry, offer)
    and (offer.max_packs is not some(most) or packs_wanted(inquiry, offer) <= most)
}

pub spec fn was_available(inquiry: Inquiry, offer: Offer, moment: Moment) -> Bool {
  is_in_time(inquiry, moment) and offer.could_supply(packs_wanted(inquiry, offer), moment)
}

spec fn is_in_time(inquiry: Inquiry, moment: Moment) -> Bool {
  inquiry.purchase.bought_at <= moment <= inquiry.claimed_at
    and moment - inquiry.purchase.bought_at < inquiry.policy.window(inquiry.purchase)
}

// Only the packs that the comparison pays for count toward a minimum.
spec fn packs_priced(inquiry: Inquiry, offer: Offer) -> Int {
  inquiry.purchase.joint.units.ceil_div(offer.pack_size)
}

// A limit and the stock have to cover all of the order's lines, since each of them may be claimed.
spec fn packs_wanted(inquiry: Inquiry, offer: Offer) -> Int {
  inquiry.purchase.order_units.ceil_div(offer.pack_size)
}

// Whether the reason is true of the offer, and is about its terms.
pub spec fn is_unmet_term(inquiry: Inquiry, offer: Offer, reason: Reason) -> Bool {
  Inquiry { policy, purchase, .. } = inquiry
  match reason {
    :excluded_seller => policy.excluded_sellers.list.has(offer.seller)
    :excluded_label => any label in offer.labels.list { policy.excluded_labels.list.has(label) }
    :other_region => offer.regions is some(regions) and not regions.list.has(purchase.buyer.region)
    :not_in_group => offer.groups is some(groups)
      and every group in groups.list { not purchase.buyer.groups.list.has(group) }
    :below_minimum => packs_priced(inquiry, offer) < offer.min_packs
    :above_limit => offer.max_packs is some(most) and packs_wanted(inquiry, offer) > most
    else => false
  }
}

// Whether the reason is true of the offer, and is about its dates or its stock.
pub spec fn is_bad_timing(inquiry: Inquiry, offer: Offer, reason: Reason) -> Bool {
  Inquiry { policy, purchase, claimed_at } = inquiry
  match reason {
    :ended_before_purchase => offer.ends_at is some(end) and end <= purchase.bought_at
    :after_window => offer.starts_at - purchase.bought_at >= policy.window(purchase)
    :empty_window => policy.window(purchase) == 0s
    // The ledger refuses a claim from before the purchase, so no buyer meets the second case.
    :after_claim => claimed_at < offer.starts_at or claimed_at < purchase.bought_at
    :out_of_stock => any moment: Moment {
      is_in_time(inquiry, moment) and offer.is_advertised_at(moment)
    } and every moment: Moment { not was_available(inquiry, offer, moment) }
    else => false
  }
}

// Returns all that kept the offer from counting, whatever its price.
pub fn obstacles(inquiry: Inquiry, offer: Offer) -> List<Reason> {
  claim result.is_empty() == counts(inquiry, offer)
  claim every reason in result {
    is_unmet_term(inquiry, offer, reason) or is_bad_timing(inquiry, offer, reason)
  }

  claim every reason: Reason {
    if is_unmet_term(inquiry, offer, reason) { result.has(reason) }
  }

  var reasons = unmet_terms(inquiry, offer)
  if first_available(inquiry, offer) is none { reasons.push(why_unavailable(inquiry, offer)) }
  reasons
}

fn unmet_terms(inquiry: Inquiry, offer: Offer) -> List<Reason> {
  claim result.is_empty() == is_open(inquiry, offer)
  claim every reason: Reason { result.has(reason) == is_unmet_term(inquiry, offer, reason) }

  joint_packs = offer.packs_for(inquiry.purchase.joint.units)
  order_packs = offer.packs_for(inquiry.purchase.order_units)
  var reasons = List<Reason>()
  if inquiry.policy.excludes_seller(offer) { reasons.push(:excluded_seller) }
  if inquiry.policy.excludes_label(offer) { reasons.push(:excluded_label) }
  if not offer.serves_region_of(inquiry.purchase.buyer) { reasons.push(:other_region) }
  if not offer.admits_group_of(inquiry.purchase.buyer) { reasons.push(:not_in_group) }
  if joint_packs < offer.min_packs { reasons.push(:below_minimum) }
  if offer.max_packs is some(most) and order_packs > most { reasons.push(:above_limit) }
  reasons
}

// Returns the first moment in the window, and no later than the claim, at which the offer was
// advertised with enough stock.
pub fn first_available(inquiry: Inquiry, offer: Offer) -> Moment? {
  claim if result is some(moment) { was_available(inquiry, offer, moment) }
  claim every moment: Moment {
    if was_available(inquiry, offer, moment) { result is some(first) and first <= moment }
  }

  purchase = inquiry.purchase
  packs = offer.packs_for(purchase.order_units)
  first = try offer.first_supply(packs, purchase.bought_at, inquiry.claimed_at)
  if inquiry.policy.window_has_closed(purchase, first) { return none }
  first
}

fn why_unavailable(inquiry: Inquiry, offer: Offer) -> Reason {
  proved require every moment: Moment { not was_available(inquiry, offer, moment) }
  claim is_bad_timing(inquiry, offer, result)

  start = max(offer.starts_at, inquiry.purchase.bought_at)
  if offer.ends_at is some(end) and end <= inquiry.purchase.bought_at {
    :ended_before_purchase
  } else if inquiry.policy.window_has_closed(inquiry.purchase, offer.starts_at) {
    :after_window
  } else if inquiry.policy.window(inquiry.purchase) == 0s {
    :empty_window
  } else if start > inquiry.claimed_at {
    :after_claim
  } else {
    :out_of_stock
  }
}
