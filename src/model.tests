// Compares the ledger with a slow model of the spec, in small worlds where everything happens at
// midnight. The model tries each day and counts out packs one at a time.
import ./history { History }
import ./ledger { Ledger, LineId, Refusal }
import ./offers { Charge, Delivery, Offer }
import ./orders { Buyer, Line, Order }
import ./policy { Policy }
import ./samples { day, sample_line, sample_offer, sample_order, sample_policy, stock_on }

type DayNumber = Int where -2 <= it <= 8
type Few = Int where 1 <= it <= 6
type Small = Int where 0 <= it <= 40

const window_days = 5
const grace_days = 3

// An offer is drawn as a plain one with a few conditions, so that many of them count.
data Draft { pack_size: Few, price_cents: Small, start: DayNumber, conditions: List<Condition> }

type Condition =
  | other_product
  | excluded_seller
  | clearance
  | southern
  | for_staff
  | for_students
  | at_least(Few)
  | at_most(Few)
  | lasts(days: Few)
  | restock(on: DayNumber, before: Small, after: Small)
  | postage(Small, free_from: Small?)
  | as_ordered

fn Draft.offer(self, id: Int) -> Offer {
  var offer = Offer {
    ..sample_offer(),
    id: "{id}",
    pack_size: @pack_size,
    price_cents: @price_cents,
    starts_at: day(@start),
  }

  for condition in @conditions {
    match condition {
      :other_product => offer.product = "jam"
      :excluded_seller => offer.seller = "bazaar"
      :clearance => offer.labels = ["new", "clearance"]
      :southern => offer.regions = ["south"]
      :for_staff => offer.groups = ["staff"]
      :for_students => offer.groups = ["staff", "students"]
      :at_least(packs) => offer = Offer { ..offer, min_packs: packs, max_packs: none }
      :at_most(packs) => offer = Offer { ..offer, min_packs: 1, max_packs: packs }
      :lasts(days) => offer.ends_at = day(@start + days)
      :restock(on, before, after) => offer.stock = [stock_on(-9, before), stock_on(on, after)]
      :postage(cents, free_from_cents) =>
        offer.delivery = :charged(Charge { cents, free_from_cents })
      :as_ordered => offer.delivery = :as_ordered
    }
  }

  offer
}

// What the order's only line would have cost by this offer, or none if the buyer couldn't use it.
fn model_total(order: Order, offer: Offer, claim_day: Int) -> Int? {
  line = order.lines[0]
  var packs = 0
  while packs * offer.pack_size < line.packs * line.pack_size { packs += 1 }

  if offer.product != "tea" or offer.seller == "bazaar" or offer.labels.has("clearance") {
    return none
  }

  if offer.regions is some(regions) and not regions.has("north") { return none }
  if offer.groups is some(groups) and not groups.has("students") { return none }
  if packs < offer.min_packs or packs > (offer.max_packs else packs) { return none }

  var could_buy = false
  for today in 0..min(window_days, claim_day + 1) {
    has_ended = offer.ends_at is some(end) and end <= day(today)
    stock = offer.stock.last_where(level => level.at <= day(today))?.packs else 0
    if offer.starts_at <= day(today) and not has_ended and stock >= packs { could_buy = true }
  }

  if not could_buy { return none }

  goods = packs * offer.price_cents
  match offer.delivery {
    :free => goods
    :as_ordered => goods + order.delivery_cents
    :charged(charge) if charge.free_from_cents is some(least) and goods >= least => goods
    :charged(charge) => goods + charge.cents
  }
}

data Basket { pack_size: Few, packs: Few, coupon_cents: Small, delivery_cents: Small }

fn check_against_model(basket: Basket, drafts: [Draft], claim_days: [DayNumber]) {
  Basket { pack_size, packs, coupon_cents, delivery_cents } = basket
  order = Order {
    ..sample_order(),
    buyer: Buyer { region: "north", groups: ["students"] },
    lines: [Line { ..sample_line(), pack_size, packs, price_cents: 40 }],
    coupon_cents,
    delivery_cents,
  }

  offers = List.filled_by(drafts.size, at => drafts[at].offer(at))
  history = History.new(offers)
  policy = Policy { ..sample_policy(), window_days, grace_days }
  id = LineId { order: "A", line: "1" }
  var ledger = Ledger.new(), out_of_pocket = packs * 40 - coupon_cents + delivery_cents
  ledger.add_order(order)

  for claim_day in claim_days {
    if not (0 <= claim_day < window_days + grace_days) {
      expect ledger.settle(id, day(claim_day), policy, history) fails :before_purchase | :too_late
      continue
    }

    totals = offers.filter_map(offer => model_total(order, offer, claim_day))
    lowest = min(out_of_pocket, totals.min() else out_of_pocket)
    decision = ledger.settle(id, day(claim_day), policy, history)
    expect decision.refund_cents == out_of_pocket - lowest
    out_of_pocket = lowest

    // An offer is blamed on its price alone exactly when the buyer could have used it.
    for offer in offers {
      rejection = decision.rejected.first_where(each => each.offer == offer.id) else continue
      is_price_alone = rejection.reasons is [:pack_size | :coupons | :delivery | :beaten]
      expect is_price_alone == (model_total(order, offer, claim_day) is not none)
    }
  }
}

test "any run of claims is paid as the model says" (
  basket: Basket,
  drafts: List<Draft>,
  claim_days: List<DayNumber>,
) {
  check_against_model(basket, drafts, claim_days)
}

// Generated worlds seldom land exactly on a threshold, so this walks across each one.
test "each threshold falls where the model says" {
  basket = Basket { pack_size: 3, packs: 2, coupon_cents: 5, delivery_cents: 7 }
  n = each(1..=6)
  condition = each(
    Condition.at_least(n),
    :at_most(n),
    :lasts(n),
    :restock(n, 0, 3),
    :restock(n, 3, 0),
    :postage(9, 4 * n),
  )
  for pack_size in 1..=6 {
    for start in -2..=8 {
      draft = Draft { pack_size, price_cents: 4, start, conditions: [condition] }
      check_against_model(basket, [draft], [-1, 0, 1, 2, 3, 4, 5, 6, 7, 8])
    }
  }
}
