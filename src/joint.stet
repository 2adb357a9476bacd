// Adds up an order's alike lines, so that it doesn't matter how a checkout split the goods.
import ./amounts { Cents, Quantity }
import ./orders { Cost, Line }

// A line and all those alike to it. Offers are priced against this, and never against one line.
pub data JointPurchase { lines: Quantity, units: Quantity, cost: Cost }

// An order's lines are alike if they have these in common.
data Goods { product: Str, category: Str, pack_size: Quantity }

fn goods_on(line: Line) -> Goods {
  Goods { product: line.product, category: line.category, pack_size: line.pack_size }
}

// Returns the joint purchase that each line is part of. `costs` has each line's own cost.
pub fn joint_purchases(lines: [Line], costs: [Cost]) -> List<JointPurchase> {
  var by_goods = Map<Goods, JointPurchase>()
  for at, line in lines {
    goods = goods_on(line)
    alone = JointPurchase { lines: 1, units: line.packs * line.pack_size, cost: costs[at] }
    by_goods[goods] = if by_goods.get(goods) is some(earlier) { earlier.plus(alone) } else { alone }
  }

  lines.map(line => by_goods[goods_on(line)])
}

fn JointPurchase.plus(self, other: JointPurchase) -> JointPurchase {
  JointPurchase {
    lines: @lines + other.lines,
    units: @units + other.units,
    cost: Cost {
      shelf_cents: @cost.shelf_cents + other.cost.shelf_cents,
      coupon_cents: @cost.coupon_cents + other.cost.coupon_cents,
      delivery_cents: @cost.delivery_cents + other.cost.delivery_cents,
    },
  }
}

// One line's share of the joint drop. It's rounded down, and the odd cents aren't handed out, since
// a line that got one could lose it to another when the price dropped further.
internal fn JointPurchase.share_of(self, drop_cents: Cents, line_paid_cents: Cents) -> Cents {
  require line_paid_cents <= @cost.paid_cents()

  if line_paid_cents == 0 { return 0 }
  drop_cents.mul_div(line_paid_cents, @cost.paid_cents(), :floor) else never
}
