// Compares the ledger with a slow model of the spec, in small worlds where everything happens at
// midnight. The model tries each day and counts out packs and odd cents one at a time.
import ./accounts { LineId, Return }
import ./comparison { Comparison }
import ./decisions { Decision, Together }
import ./eligibility { Reason }
import ./history { History }
import ./ledger { Ledger, RefundError }
import ./names { Names }
import ./offers { Charge, Delivery, Offer }
import ./orders { Buyer, Cost, Line, Order }
import ./policy { Percent, Policy }
import ./refusals { Refusal }
import ./rejections { Rejection }
import ./samples { day, sample_offer, sample_order, sample_policy, stock_on }
import ./stock { StockHistory }

type DayNumber = Int where -2 <= it <= 8
type Few = Int where 1 <= it <= 6
type Small = Int where 0 <= it <= 40

const window_days = 5
const fresh_window_days = 2
const grace_days = 3

// An offer is drawn as a plain one with a few conditions, so that many of them count.
data Draft { pack_size: Few, price_cents: Small, start: DayNumber, conditions: List<Condition> }

type Condition =
  | other_product
  | excluded_seller
  | clearance
  | southern
  | for_staff
  | for_students
  | at_least(Few)
  | at_most(Few)
  | lasts(days: Few)
  | restock(on: DayNumber, before: Small, after: Small)
  | postage(Small, free_from: Small?)
  | as_ordered

fn Draft.offer(self, id: Int) -> Offer {
  var offer = Offer {
    ..sample_offer(),
    id: "{id}",
    pack_size: @pack_size,
    price_cents: @price_cents,
    starts_at: day(@start),
  }

  for condition in @conditions {
    match condition {
      :other_product => offer.product = "jam"
      :excluded_seller => offer.seller = "bazaar"
      :clearance => offer.labels = Names(["new", "clearance"])
      :southern => offer.regions = Names(["south"])
      :for_staff => offer.groups = Names(["staff"])
      :for_students => offer.groups = Names(["staff", "students"])
      :at_least(packs) => offer = Offer { ..offer, min_packs: packs, max_packs: none }
      :at_most(packs) => offer = Offer { ..offer, min_packs: 1, max_packs: packs }
      :lasts(days) => offer.ends_at = day(@start + days)
      :restock(on, before, after) =>
        offer.stock = StockHistory([stock_on(-9, before), stock_on(on, after)])
      :postage(cents, free_from_cents) =>
        offer.delivery = :charged(Charge { cents, free_from_cents })
      :as_ordered => offer.delivery = :as_ordered
    }
  }

  offer
}

// An order is drawn in the same way. A plain line is tea, in the category of food.
data Basket { first: Item, others: FewItems = [], coupon_cents: Small, delivery_cents: Small }
data Item { pack_size: Few, packs: Few, variations: List<Variation> = [] }
type FewItems = List<Item> where it.size <= 3
type Variation = jam | fresh | gift_card | priced(Small) | coupon(Small)

fn Item.line(self, id: Int) -> Line {
  var line = Line {
    id: "{id}",
    product: "tea",
    category: "food",
    pack_size: @pack_size,
    packs: @packs,
    price_cents: 40,
  }

  for variation in @variations {
    match variation {
      :jam => line.product = "jam"
      :fresh => line.category = "fresh"
      :gift_card => line.category = "gift cards"
      :priced(cents) => line.price_cents = cents
      :coupon(cents) => line.coupon_cents = cents
    }
  }

  Line { ..line, coupon_cents: min(line.coupon_cents, line.packs * line.price_cents) }
}

fn Basket.order(self) -> Order {
  var lines: List<Line> = [@first.line(0)]
  for at, item in @others { lines.push(item.line(at + 1)) }
  Order {
    ..sample_order(),
    buyer: Buyer { region: "north", groups: Names(["students"]) },
    coupon_cents: min(@coupon_cents, lines.sum(model_value)),
    delivery_cents: @delivery_cents,
    lines,
  }
}

fn model_value(line: Line) -> Int { line.packs * line.price_cents - line.coupon_cents }

fn model_shares(amount: Int, lines: [Line]) -> List<Int> {
  are_all_free = lines.all(line => model_value(line) == 0)
  weights = lines.map(line => if are_all_free { 1 } else { model_value(line) })
  var shares = weights.map(weight => amount * weight / weights.sum())
  var remainders = weights.map(weight => amount * weight % weights.sum())
  while shares.sum() < amount {
    at = remainders.find(remainders.max() else 0) else panic("an order has a line")
    shares[at] += 1
    remainders[at] = 0
  }

  shares
}

fn model_cost(order: Order, at: Int) -> Cost {
  line = order.lines[at]
  Cost {
    shelf_cents: line.packs * line.price_cents,
    coupon_cents: line.coupon_cents + model_shares(order.coupon_cents, order.lines)[at],
    delivery_cents: model_shares(order.delivery_cents, order.lines)[at],
  }
}

// One line's packs and money. `kept_refunds` are those on the kept packs.
data Tab { packs: Int, original: Cost, kept: Int, kept_refunds: Int = 0, all_refunds: Int = 0 }

fn Tab.new(order: Order, at: Int) -> Tab {
  packs = order.lines[at].packs
  Tab { packs, original: model_cost(order, at), kept: packs }
}

fn Tab.cost(self) -> Cost {
  Cost {
    shelf_cents: @original.shelf_cents * @kept / @packs,
    coupon_cents: @original.coupon_cents * @kept / @packs,
    delivery_cents: @original.delivery_cents * @kept / @packs,
  }
}

fn Tab.would_overpay(self, cents: Int) -> Bool { @all_refunds + cents > model_paid(@original) }

// Pays that much, of which `due` was for a return.
fn Tab.pay(edit self, cents: Int, due: Int = 0) {
  @all_refunds += cents
  if cents > due {
    @kept_refunds = min(@kept_refunds + cents - due, model_paid(@cost()))
  }
}

fn Tab.remove(edit self, packs: Int) -> Return {
  paid = model_paid(@cost())
  @kept -= packs
  value = paid - model_paid(@cost())
  due = if paid == 0 { 0 } else { value * (paid - @kept_refunds) / paid }
  @kept_refunds -= value - due
  Return { refund_cents: due, value_cents: value, kept_packs: @kept }
}

// One line of an order, as a claim sees it. `lines`, `units` and `cost` cover the kept packs of its
// alike lines too, and are added up afresh for each claim.
data Model { line: Line, tab: Tab, lines: Int, units: Int, cost: Cost, order_units: Int }

fn Model.new(order: Order, tabs: [Tab], at: Int) -> Model {
  line = order.lines[at]
  var units = 0, order_units = 0, costs = List<Cost>()
  for other_at, other in order.lines {
    tab = tabs[other_at]
    if other.product != line.product or tab.kept == 0 { continue }
    order_units += tab.kept * other.pack_size
    if other.category != line.category or other.pack_size != line.pack_size { continue }
    units += tab.kept * other.pack_size
    costs.push(tab.cost())
  }

  cost = Cost {
    shelf_cents: costs.sum(each => each.shelf_cents),
    coupon_cents: costs.sum(each => each.coupon_cents),
    delivery_cents: costs.sum(each => each.delivery_cents),
  }

  Model { line, tab: tabs[at], lines: costs.size, units, cost, order_units }
}

fn model_paid(cost: Cost) -> Int { cost.shelf_cents - cost.coupon_cents + cost.delivery_cents }

fn Model.paid(self) -> Int { model_paid(@cost) }

fn Model.window(self) -> Int {
  if @line.category == "fresh" { fresh_window_days } else { window_days }
}

fn Model.refusal(self, claim_day: Int) -> Refusal? {
  if @line.category == "gift cards" { return :excluded_goods }
  if claim_day < 0 { return :before_purchase }
  if claim_day >= @window() + grace_days { return :too_late }
  if @tab.kept == 0 { return :all_returned }
  none
}

fn count_packs(offer: Offer, units: Int) -> Int {
  var packs = 0
  while packs * offer.pack_size < units { packs += 1 }
  packs
}

fn Model.packs(self, offer: Offer) -> Int { count_packs(offer, @units) }

fn Model.goods(self, offer: Offer) -> Int { @packs(offer) * offer.price_cents }

fn Model.delivery(self, offer: Offer) -> Int {
  match offer.delivery {
    :free => 0
    :as_ordered => @cost.delivery_cents
    :charged(charge) if charge.free_from_cents is some(least) and @goods(offer) >= least => 0
    :charged(charge) => charge.cents
  }
}

fn Model.total(self, offer: Offer) -> Int { @goods(offer) + @delivery(offer) }

fn Model.looks_cheaper(self, offer: Offer) -> Bool {
  offer.price_cents * @units < @cost.shelf_cents * offer.pack_size or @total(offer) < @paid()
}

fn Model.first_day(self, offer: Offer, claim_day: Int) -> Int? {
  packs = count_packs(offer, @order_units)
  for today in 0..min(@window(), claim_day + 1) {
    has_ended = offer.ends_at is some(end) and end <= day(today)
    stock = offer.stock.levels.last_where(level => level.at <= day(today))?.packs else 0
    if offer.starts_at <= day(today) and not has_ended and stock >= packs { return today }
  }

  none
}

fn Model.obstacles(self, offer: Offer, claim_day: Int) -> List<Reason> {
  packs = count_packs(offer, @order_units)
  var reasons = List<Reason>()
  if offer.seller == "bazaar" { reasons.push(:excluded_seller) }
  if offer.labels.list.has("clearance") { reasons.push(:excluded_label) }
  if offer.regions is some(regions) and not regions.list.has("north") {
    reasons.push(:other_region)
  }

  if offer.groups is some(groups) and not groups.list.has("students") {
    reasons.push(:not_in_group)
  }

  if @packs(offer) < offer.min_packs { reasons.push(:below_minimum) }
  if packs > (offer.max_packs else packs) { reasons.push(:above_limit) }

  if offer.ends_at is some(end) and end <= day(0) {
    reasons.push(:ended_before_purchase)
  } else if offer.starts_at >= day(@window()) {
    reasons.push(:after_window)
  } else if offer.starts_at > day(claim_day) {
    reasons.push(:after_claim)
  } else if @first_day(offer, claim_day) is none {
    reasons.push(:out_of_stock)
  }

  reasons
}

// What the buyer could have done by this offer, or none if they couldn't have used it.
fn Model.comparison(self, offer: Offer, claim_day: Int) -> Comparison? {
  if not @obstacles(offer, claim_day).is_empty() { return none }
  Comparison {
    offer: offer.id,
    seller: offer.seller,
    available_at: day(try @first_day(offer, claim_day)),
    packs: @packs(offer),
    pack_size: offer.pack_size,
    goods_cents: @goods(offer),
    delivery_cents: @delivery(offer),
    total_cents: @total(offer),
  }
}

fn Model.rejection(self, offer: Offer, claim_day: Int) -> Rejection {
  var reasons = @obstacles(offer, claim_day)
  if @total(offer) < @paid() {
    if reasons.is_empty() { reasons.push(:beaten) }
  } else if @goods(offer) + @cost.coupon_cents < @cost.shelf_cents {
    reasons.push(:delivery)
  } else if @goods(offer) < @cost.shelf_cents {
    reasons.push(:coupons)
  } else {
    reasons.push(:pack_size)
  }

  Rejection { offer: offer.id, total_cents: @total(offer), reasons }
}

// Adds a cent at a time, while that's within the percentage and within what was paid.
fn Model.bonus(self, difference: Int, percent: Int) -> Int {
  var bonus = 0
  while (bonus + 1) * 100 <= difference * percent and difference + bonus < @paid() { bonus += 1 }
  bonus
}

fn Model.decision(self, all_offers: [Offer], claim_day: Int, bonus_percent: Int) -> Decision {
  offers = all_offers.filter(offer => offer.product == @line.product)
  best: Comparison? = offers
    .filter_map(offer => @comparison(offer, claim_day))
    .sorted_by(comparison => comparison.total_cents)
    .first_where(comparison => comparison.total_cents < @paid())
  rejected = offers
    .filter(offer => @looks_cheaper(offer) and offer.id != best?.offer)
    .map(offer => @rejection(offer, claim_day))
  difference = @paid() - (best?.total_cents else @paid())
  bonus = @bonus(difference, bonus_percent)
  drop = difference + bonus
  share = if drop == 0 { 0 } else { drop * model_paid(@tab.cost()) / @paid() }
  together = Together { lines: @lines, paid_cents: @paid(), share_cents: share }
  Decision {
    refund_cents: max(share - @tab.kept_refunds, 0),
    already_refunded_cents: @tab.kept_refunds,
    paid_cents: model_paid(@tab.cost()),
    cost: @tab.cost(),
    kept_packs: if @tab.kept == @tab.packs { none } else { @tab.kept },
    together: if @lines >= 2 { together } else { none },
    bonus_cents: if bonus_percent == 0 { none } else { bonus },
    best,
    rejected,
  }
}

// A step names its line by a number, which wraps around the order's lines.
type LineNumber = Int where 0 <= it <= 3

type Step =
  | settle(LineNumber, on: DayNumber)
  | refund(LineNumber, cents: Small)
  | send_back(LineNumber, packs: Few, on: DayNumber)
  | earlier_return(LineNumber, packs: Few, cents: u8)

fn check_against_model(basket: Basket, drafts: [Draft], steps: [Step], bonus_percent: Percent = 0) {
  order = basket.order()
  offers = List.filled_by(drafts.size, at => drafts[at].offer(at))
  history = History.new(offers)
  policy = Policy {
    ..sample_policy(),
    window_days,
    category_window_days: Map.of_pairs([("fresh", fresh_window_days)]),
    grace_days,
    bonus_percent,
    excluded_categories: Names(["gift cards"]),
  }

  var ledger = Ledger.new(), tabs = List.filled_by(order.lines.size, at => Tab.new(order, at))
  ledger.add_order(order)

  for step in steps {
    at = match step {
      :settle(number, _) | :refund(number, _) => number % tabs.size
      :send_back(number, _, _) | :earlier_return(number, _, _) => number % tabs.size
    }

    id = LineId { order: order.id, line: order.lines[at].id }
    model = Model.new(order, tabs, at)
    edit tab = tabs[at]
    match step {
      :refund(_, cents) => if tab.would_overpay(cents) {
        expect ledger.record_refund(id, cents) fails :more_than_paid
      } else {
        ledger.record_refund(id, cents)
        tab.pay(cents)
      }
      :settle(_, claim_day) => {
        decision = ledger.settle(id, day(claim_day), policy, history) catch refusal {
          expect refusal == model.refusal(claim_day)
          continue
        }

        expect model.refusal(claim_day) is none
        expect decision == model.decision(offers, claim_day, bonus_percent)
        tab.pay(decision.refund_cents)
      }
      :send_back(_, packs, on) => if on < 0 {
        expect ledger.settle_return(id, packs, day(on)) fails Refusal.before_purchase
      } else if packs > tab.kept {
        expect ledger.settle_return(id, packs, day(on)) fails Refusal.too_many_packs
      } else {
        due = tab.remove(packs)
        expect ledger.settle_return(id, packs, day(on)) == due
        tab.pay(due.refund_cents, due.refund_cents)
      }
      :earlier_return(_, packs, cents) => if packs > tab.kept {
        expect ledger.record_return(id, packs, cents) fails RefundError.too_many_packs
      } else if tab.would_overpay(cents) {
        expect ledger.record_return(id, packs, cents) fails :more_than_paid
      } else {
        ledger.record_return(id, packs, cents)
        due = tab.remove(packs)
        tab.pay(cents, due.refund_cents)
      }
    }

    expect ledger.accounts[id].refunded_cents == tab.all_refunds
  }
}

test "any run of claims, returns and refunds is answered as the model says" (
  basket: Basket,
  drafts: List<Draft>,
  steps: List<Step>,
  bonus_percent: Percent,
) {
  for percent in [0, bonus_percent] { check_against_model(basket, drafts, steps, percent) }
}

// Generated orders seldom have alike lines with a return between their claims. Here two lines are
// alike, a third differs in its pack size or its category, and every line claims after each step.
test "claims on related lines follow each return as the model says" (
  packs: [Few; 3],
  is_fresh: Bool,
  coupon_cents: Small,
  delivery_cents: Small,
  drafts: List<Draft>,
  steps: List<Step>,
  bonus_percent: Percent,
) {
  third = Item { pack_size: 2, packs: packs[2] }
  basket = Basket {
    first: Item { pack_size: 2, packs: packs[0] },
    others: [
      Item { pack_size: 2, packs: packs[1], variations: [:priced(33), :coupon(7)] },
      if is_fresh {
        Item { ..third, variations: [:fresh] }
      } else {
        Item { ..third, pack_size: 3 }
      },
    ],
    coupon_cents,
    delivery_cents,
  }

  claims = List.filled_by(3, at => Step.settle(at, 4))
  for percent in [0, bonus_percent] {
    check_against_model(basket, drafts, steps.flat_map(step => [step] + claims), percent)
  }
}

// Generated worlds seldom land exactly on a threshold, so this walks across each one. It claims for
// six units of tea, which are alone in their order, or follow fresh jam and more tea.
test "each threshold falls where the model says" {
  tea = Item { pack_size: 3, packs: 2 }
  jam = Item { pack_size: 1, packs: 1, variations: [:jam, :fresh] }
  alone = Basket { first: tea, coupon_cents: 5, delivery_cents: 7 }
  basket =
    each(alone, Basket { ..alone, first: jam, others: [Item { pack_size: 4, packs: 1 }, tea] })
  steps = List.filled_by(10, at => Step.settle(basket.others.size, at - 1))
  n = each(1..=6)
  condition = each(
    Condition.at_least(n),
    :at_most(n),
    :lasts(n),
    :restock(n, 0, 3),
    :restock(n, 3, 0),
    :postage(9, 4 * n),
  )
  for pack_size in 1..=6 {
    for start in -2..=8 {
      draft = Draft { pack_size, price_cents: 4, start, conditions: [condition] }
      check_against_model(basket, [draft], steps)
    }
  }
}

// Some of a purchase's packs, on a line of their own.
data Portion { packs: Few, coupon_cents: Small }
type FewPortions = List<Portion> where 2 <= it.size <= 4

fn preview_each_line(order: Order, history: History, bonus_percent: Percent) -> List<Decision> {
  policy = Policy { ..sample_policy(), bonus_percent }
  var ledger = Ledger.new()
  ledger.add_order(order)
  ledger.accounts.keys().map(id => ledger.preview(id, day(8), policy, history))
}

// This compares the ledger with itself, so it doesn't share the model's reading of the rules.
test "spreading goods over several lines changes only the odd cents" (
  pack_size: Few,
  portions: FewPortions,
  coupon_cents: Small,
  delivery_cents: Small,
  drafts: List<Draft>,
  bonus_percent: Percent,
) {
  items = portions.map(portion => Item {
    pack_size,
    packs: portion.packs,
    variations: [:coupon(portion.coupon_cents)],
  })

  spread = Basket { first: items[0], others: copy items[1..], coupon_cents, delivery_cents }.order()
  one_line = Line {
    ..spread.lines[0],
    packs: spread.lines.sum(line => line.packs),
    coupon_cents: spread.lines.sum(line => line.coupon_cents),
  }

  history = History.new(List.filled_by(drafts.size, at => drafts[at].offer(at)))
  for percent in [0, bonus_percent] {
    whole = preview_each_line(Order { ..spread, lines: [one_line] }, history, percent)[0]
    parts = preview_each_line(spread, history, percent)
    odd_cents = whole.refund_cents - parts.sum(decision => decision.refund_cents)
    expect 0 <= odd_cents < parts.size
    for decision in parts {
      expect decision.bonus_cents == whole.bonus_cents
      expect decision.best == whole.best
      expect decision.rejected == whole.rejected
    }
  }
}
