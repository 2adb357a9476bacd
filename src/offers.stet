// Advertised offers: who could use one, when it had stock, and what it would have cost.
import json { Json }
import ./amounts { Cents, Quantity }
import ./joint { JointPurchase }
import ./names { Names }
import ./orders { Buyer }
import ./stock { StockHistory }

// One price on fixed terms. A change of price or terms is a new offer.
pub data Offer {
  id: Text,
  product: Text,
  seller: Text,
  pack_size: Quantity,
  price_cents: Cents,  // For one pack.
  delivery: Delivery,
  starts_at: Moment,
  ends_at: Moment? = none,  // The first moment at which it's no longer advertised.
  stock: StockHistory,
  min_packs: Quantity = 1,
  max_packs: Quantity? = none,
  regions: Names? = none,   // If given, the buyer has to be in one of them.
  groups: Names? = none,    // If given, the buyer has to belong to one of them.
  labels: Names = Names(),  // For the policy to exclude by, such as "clearance".
}
  where ends_at is not some(end) or starts_at < end, "has to end after it starts",
    max_packs is not some(most) or min_packs <= most, "has a max_packs below its min_packs"

Offer is Json

pub type Delivery =
  | free
  | charged(Charge)
  | as_ordered  // It would have come with the rest of the order, for the delivery that was paid.

pub data Charge { cents: Cents, free_from_cents: Cents? = none }

internal fn Offer.serves_region_of(self, buyer: Buyer) -> Bool {
  if @regions is some(regions) { regions.has(buyer.region) } else { true }
}

internal fn Offer.admits_group_of(self, buyer: Buyer) -> Bool {
  if @groups is some(groups) { groups.has_any(buyer.groups) } else { true }
}

// The fewest whole packs that hold this many units.
internal fn Offer.packs_for(self, units: Quantity) -> Quantity {
  claim (result - 1) * @pack_size < units <= result * @pack_size

  units.ceil_div(@pack_size)
}

// Whether the offer was advertised at that moment, with at least that many packs in stock.
pub spec fn Offer.could_supply(self, packs: Int, moment: Moment) -> Bool {
  @is_advertised_at(moment) and @stock.had(packs, moment)
}

pub spec fn Offer.is_advertised_at(self, moment: Moment) -> Bool {
  @starts_at <= moment and (@ends_at is not some(end) or moment < end)
}

// Returns the first moment in `since..=until` at which that many packs could have been bought.
internal fn Offer.first_supply(self, packs: Quantity, since: Moment, until: Moment) -> Moment? {
  claim if result is some(first) { since <= first <= until and @could_supply(packs, first) }
  claim every moment: Moment {
    if since <= moment <= until and @could_supply(packs, moment) {
      result is some(first) and first <= moment
    }
  }

  first = try @stock.first_moment_with(packs, max(since, @starts_at))
  if first > until { return none }
  if @ends_at is some(end) and first >= end { return none }
  first
}

// The price of the whole packs that would replace a joint purchase. It's an i128 so that one
// absurdly dear offer just loses, and doesn't stop a claim from being decided.
internal fn Offer.goods_cents(self, joint: JointPurchase) -> i128 {
  claim result == joint.units.ceil_div(@pack_size) * @price_cents

  // The store never matches less than the advertised price per unit, and the buyer is never charged
  // for a pack that they wouldn't need.
  claim result * @pack_size >= joint.units * @price_cents
  claim every packs: Quantity {
    if packs * @pack_size >= joint.units { result <= packs * @price_cents }
  }

  i128(@packs_for(joint.units)) * @price_cents
}

internal fn Offer.delivery_cents(self, joint: JointPurchase) -> Cents {
  claim if @delivery is :free { result == 0 }
  claim if @delivery is :as_ordered { result == joint.cost.delivery_cents }

  // The order's other goods don't count toward free delivery.
  spec goods = joint.units.ceil_div(@pack_size) * @price_cents
  claim if @delivery is :charged(charge) {
    if charge.free_from_cents is not some(least) or goods < least {
      result == charge.cents
    } else {
      result == 0
    }
  }

  match @delivery {
    :free => 0
    :as_ordered => joint.cost.delivery_cents
    :charged(charge) => {
      is_waived = charge.free_from_cents is some(least) and @goods_cents(joint) >= least
      if is_waived { 0 } else { charge.cents }
    }
  }
}

internal fn Offer.total_cents(self, joint: JointPurchase) -> i128 {
  claim result == joint.units.ceil_div(@pack_size) * @price_cents + @delivery_cents(joint)

  // If the price per unit hasn't dropped, the most that an offer can save is the delivery.
  claim if not @has_lower_unit_price(joint) {
    joint.cost.paid_cents() - result <= joint.cost.delivery_cents - @delivery_cents(joint)
  }

  @goods_cents(joint) + @delivery_cents(joint)
}

// The parameter isn't named `joint` like the others, since a caller's claims may pass it by label.
pub spec fn Offer.has_lower_unit_price(self, purchase: JointPurchase) -> Bool {
  @price_cents * purchase.units < purchase.cost.shelf_cents * @pack_size
}

// Whether the offer is cheaper by its advertised price per unit, or by its delivered total.
internal fn Offer.looks_cheaper(self, joint: JointPurchase) -> Bool {
  claim result == (@has_lower_unit_price(joint) or @total_cents(joint) < joint.cost.paid_cents())

  i128(@price_cents) * joint.units < i128(joint.cost.shelf_cents) * @pack_size
    or @total_cents(joint) < joint.cost.paid_cents()
}
