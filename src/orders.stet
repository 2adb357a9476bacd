// Orders, and what each of their lines really cost once coupons and delivery are shared out.
part proofs/orders

import json { Json }
import ./amounts { Cents, Quantity, is_share_of, share_out }
import ./joint {
  JointPurchase, alike_shelf_cents, alike_sums, alike_to, alike_units, are_alike, joint_purchases,
  sum_covers_each, sums_fit, with_costs,
}
import ./names { Names }

pub data Buyer {
  region: Text,
  groups: Names = Names(),  // What the buyer belonged to at the time, such as "students".
}

pub data Line {
  id: Text,
  product: Text,
  category: Text,
  pack_size: Quantity,
  packs: Quantity,
  price_cents: Cents,       // For one pack.
  coupon_cents: Cents = 0,  // Off the whole line.
}

pub data Order {
  id: Text,
  buyer: Buyer,
  placed_at: Moment,
  lines: List<Line>,
  coupon_cents: Cents = 0,  // Off the whole order's goods, on top of the lines' own coupons.
  delivery_cents: Cents = 0,
}

Order is Json

pub table OrderError | message: Str {
  repeated_order     | "another order has the same id"
  repeated_line      | "two of its lines have the same id"
  no_lines           | "it has no lines"
  coupon_too_large   | "a coupon is worth more than the goods that it was used on"
  too_large          | "its cents or units add up to more than a 64-bit number holds"
}

// One line of an order, with all that's needed to compare it with an offer.
pub data Purchase {
  buyer: Frozen<Buyer>,  // Shared by all of the order's lines.
  bought_at: Moment,
  product: Text,
  category: Text,
  units: Quantity,
  order_units: Quantity,  // Of this product, on all of the order's lines.
  cost: Cost,
  joint: JointPurchase,
}
  where units <= joint.units <= order_units,
    cost.paid_cents() <= joint.cost.paid_cents(),
    joint.lines > 1 or joint.units == units and joint.cost == cost

// What a line cost, with its shares of the order's coupon and delivery charge.
pub data Cost { shelf_cents: Cents, coupon_cents: Cents, delivery_cents: Cents }
  where coupon_cents <= shelf_cents and delivery_cents <= Int.max_value() - shelf_cents

pub fn Cost.goods_cents(self) -> Cents { @shelf_cents - @coupon_cents }

pub fn Cost.paid_cents(self) -> Cents {
  claim result == @shelf_cents - @coupon_cents + @delivery_cents

  @goods_cents() + @delivery_cents
}

internal fn Cost.plus(self, other: Cost) -> Cost {
  Cost {
    shelf_cents: @shelf_cents + other.shelf_cents,
    coupon_cents: @coupon_cents + other.coupon_cents,
    delivery_cents: @delivery_cents + other.delivery_cents,
  }
}

internal fn Cost.minus(self, part: Cost) -> Cost {
  Cost {
    shelf_cents: @shelf_cents - part.shelf_cents,
    coupon_cents: @coupon_cents - part.coupon_cents,
    delivery_cents: @delivery_cents - part.delivery_cents,
  }
}

// What the buyer was charged at the checkout.
pub spec fn Order.charged_cents(self) -> Int { @value_cents() - @coupon_cents + @delivery_cents }

// The goods' value after the lines' own coupons.
spec fn Order.value_cents(self) -> Int { @lines.sum(line => line.value_cents()) }

spec fn Line.value_cents(self) -> Int { @packs * @price_cents - @coupon_cents }

pub spec fn units_of(product: Text, lines: [Line]) -> Int {
  claim every line in lines {
    if line.product == product { result >= line.packs * line.pack_size }
  }

  lines.sum(line => if line.product == product { line.packs * line.pack_size } else { 0 })
}

// An order needs a line, coupons that its goods cover, and cents and units that fit in 64 bits.
pub spec fn Order.is_valid(self) -> Bool { @has_valid_amounts() and @units_fit() }

spec fn Order.has_valid_amounts(self) -> Bool {
  @lines.size > 0
    and every line in @lines { line.value_cents() >= 0 }
    and @coupon_cents <= @value_cents()
    and @lines.sum(line => line.packs * line.price_cents) + @delivery_cents <= Int.max_value()
}

spec fn Order.units_fit(self) -> Bool {
  every product: Text { units_of(product, @lines) <= Int.max_value() }
}

// Whether a purchase says just what the order does about one of its lines.
pub spec fn Purchase.is_for(self, order: Order, line: Line) -> Bool {
  identical(@buyer.value, order.buyer)
    and @bought_at == order.placed_at
    and @product == line.product
    and @category == line.category
    and @units == line.packs * line.pack_size
    and @order_units == units_of(line.product, order.lines)
    and @cost.is_for(order, line)
    and @joint.is_for(order, line)
}

spec fn Cost.is_for(self, order: Order, line: Line) -> Bool {
  @shelf_cents == line.packs * line.price_cents
    and order.is_fair_share(line, @coupon_cents - line.coupon_cents, order.coupon_cents)
    and order.is_fair_share(line, @delivery_cents, order.delivery_cents)
}

// Whether each line's joint purchase adds up the units and costs of just the lines alike to it.
pub spec fn are_joined(purchases: [Purchase], lines: [Line]) -> Bool {
  all = with_costs(lines, purchases.map(purchase => purchase.cost))
  purchases.size == lines.size
    and every at, line in lines { purchases[at].joint.is_sum_of(alike_to(line, all)) }
}

// Lines share an amount by their values, or equally if they're all free.
spec fn Order.is_fair_share(self, line: Line, share: Int, amount: Int) -> Bool {
  if @value_cents() > 0 {
    is_share_of(share, amount, line.value_cents(), @value_cents())
  } else {
    is_share_of(share, amount, 1, @lines.size)
  }
}

// Returns a purchase for each line, in the lines' order.
internal fn Order.purchases(self) -> List<Purchase> fails OrderError {
  claim never panics
  claim succeeds == @is_valid()
  claim if succeeds {
    result.size == @lines.size
      and result.sum(purchase => purchase.cost.paid_cents()) == @charged_cents()
  }

  claim if succeeds {
    every at, line in @lines { result[at].is_for(self, line) }
  }

  claim if succeeds { are_joined(result, @lines) }

  costs = @line_costs()
  order_units = @units_by_product()
  prove every line in @lines {
    1 <= line.packs * line.pack_size <= units_of(line.product, @lines) <= Int.max_value()
  }

  prove every line in @lines { sums_fit(alike_to(line, with_costs(@lines, costs))) } by {
    joint_fits(self, costs, line)
  }

  joints = joint_purchases(@lines, costs)
  prove every at, line in @lines { @has_joint(line, costs[at], joints[at]) } by {
    joint_is_for(self, costs, at, joints[at])
  }

  buyer = Frozen.of(@buyer)
  purchases = List.filled_by(@lines.size, at => Purchase {
    buyer,
    bought_at: @placed_at,
    product: @lines[at].product,
    category: @lines[at].category,
    units: @lines[at].units(),
    order_units: order_units[@lines[at].product],
    cost: costs[at],
    joint: joints[at],
  })

  proof purchases_are_joined(purchases, @lines, costs, joints)
  purchases
}

fn Order.line_costs(self) -> List<Cost> fails OrderError {
  claim never panics
  claim succeeds == @has_valid_amounts()
  claim if succeeds {
    result.size == @lines.size and result.sum(cost => cost.paid_cents()) == @charged_cents()
  }

  claim if succeeds {
    every at, line in @lines { result[at].is_for(self, line) }
  }

  claim if succeeds { @has_costs(result) }

  if @lines.is_empty() { fail :no_lines }
  prove every at in 0..=@lines.size {
    if every line in @lines[..at] { line.packs * line.price_cents <= Int.max_value() } {
      0 <= @lines[..at].sum(line => line.packs * line.price_cents) <= at * Int.max_value()
    }
  } by {
    sum_bounds(@lines[..at], line => line.packs * line.price_cents, 0, Int.max_value())
  }

  if @lines.sum(line => i128(line.shelf_cents())) + @delivery_cents > Int.max_value() {
    fail :too_large
  }

  values: List<Int> = @lines.map(line => line.shelf_cents() - line.coupon_cents)
  prove values.sum()
    <= @lines.sum(line => line.packs * line.price_cents)
    <= Int.max_value() - @delivery_cents
  prove if values.all(value => value >= 0) {
    every at in 0..=values.size { 0 <= values[..at].sum() <= values.sum() }
  }

  if values.any(value => value < 0) or @coupon_cents > values.sum() { fail :coupon_too_large }

  coupons = share_out(@coupon_cents, values)
  deliveries = share_out(@delivery_cents, values)
  var costs = List<Cost>()
  for at, line in @lines {
    invariant costs.sum(cost => cost.paid_cents())
      == values[..at].sum() - coupons[..at].sum() + deliveries[..at].sum()
    invariant costs.sum(cost => cost.delivery_cents) == deliveries[..at].sum()

    prove line.packs * line.price_cents <= @lines.sum(each => each.packs * each.price_cents)
    prove coupons[at] <= values[at]
    costs.push(Cost {
      shelf_cents: line.shelf_cents(),
      coupon_cents: line.coupon_cents + coupons[at],
      delivery_cents: deliveries[at],
    })
  }

  costs
}

fn Order.units_by_product(self) -> Map<Text, Int> fails OrderError {
  claim succeeds == @units_fit()
  claim if succeeds {
    every product: Text { (result.get(product) else 0) == units_of(product, @lines) }
  }

  var totals = Map<Text, Int>()
  for at, line in @lines {
    invariant every product: Text {
      (totals.get(product) else 0) == units_of(product, @lines[..at])
    }

    prove units_of(line.product, @lines[..at + 1]) <= units_of(line.product, @lines)
    edit total = totals.get_or_insert(line.product, 0)
    total = total.checked_add(line.units()) else fail :too_large
  }

  totals
}

fn Line.units(self) -> Quantity fails OrderError {
  @packs.checked_mul(@pack_size) else fail :too_large
}

fn Line.shelf_cents(self) -> Cents fails OrderError {
  @packs.checked_mul(@price_cents) else fail :too_large
}
