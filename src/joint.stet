// Adds up an order's alike lines, so that it doesn't matter how a checkout split the goods.
part proofs/joint

import ./amounts { Quantity }
import ./orders { Cost, Line, Order }

// A line and all those alike to it. Offers are priced against this, and never against one line.
pub data JointPurchase { lines: Quantity, units: Quantity, cost: Cost }

// An order's lines are alike if they have these in common. `Name` is Str to borrow the names from a
// line, or Text to keep them.
pub data Goods<Name> { product: Name, category: Name, pack_size: Quantity }

fn goods_on(line: Line) -> Goods<Str> {
  Goods { product: line.product, category: line.category, pack_size: line.pack_size }
}

// Returns the joint purchase that each line is part of. `costs` has each line's own cost.
pub fn joint_purchases(lines: [Line], costs: [Cost]) -> List<JointPurchase> {
  spec all = with_costs(lines, costs)
  proved require costs.size == lines.size, every line in lines { sums_fit(alike_to(line, all)) }
  claim never panics
  claim result.size == lines.size
  claim every at, line in lines { result[at].is_sum_of(alike_to(line, all)) }

  var by_goods = Map<Goods<Str>, JointPurchase>()
  for at, line in lines {
    invariant every other in lines {
      if by_goods.get(goods_on(other)) is some(joint) {
        joint.is_sum_of(alike_to(other, all[..at]))
      } else {
        alike_to(other, all[..at]).size == 0
      }
    }

    prove sums_fit(alike_to(line, all[..at + 1]))
    prove all[at].line == line and all[at].cost == costs[at]
    prove every other in lines {
      alike_to(other, all[..at + 1])
        == if are_alike(other, line) {
          alike_to(line, all[..at]) + [all[at]]
        } else {
          alike_to(other, all[..at])
        }
    } by {
      one_more_line(other, all, at)
    }

    proof sums_grow(alike_to(line, all[..at]), all[at])
    goods = goods_on(line)
    others: JointPurchase? = by_goods.get(goods)
    prove if others is some(joint) { joint.is_sum_of(alike_to(line, all[..at])) }
    by_goods[goods] = with_line(others, line.packs * line.pack_size, costs[at])
    prove by_goods[goods].is_sum_of(alike_to(line, all[..at]) + [all[at]])
  }

  lines.map(line => by_goods[goods_on(line)])
}

// Adds one line to a joint purchase, or starts one if there's none yet.
pub fn with_line(others: JointPurchase?, units: Quantity, cost: Cost) -> JointPurchase {
  joint = others else return JointPurchase { lines: 1, units, cost }
  JointPurchase { lines: joint.lines + 1, units: joint.units + units, cost: joint.cost.plus(cost) }
}

// Takes one of its lines out. The result is none if that was the last.
internal fn JointPurchase.without_line(self, units: Quantity, cost: Cost) -> JointPurchase? {
  if @lines == 1 { return none }
  JointPurchase { lines: @lines - 1, units: @units - units, cost: @cost.minus(cost) }
}

pub spec fn are_alike(a: Line, b: Line) -> Bool {
  a.product == b.product and a.category == b.category and a.pack_size == b.pack_size
}

pub spec fn alike_units(line: Line, lines: [Line]) -> Int {
  lines.sum(other => if are_alike(line, other) { other.packs * other.pack_size } else { 0 })
}

pub spec fn alike_shelf_cents(line: Line, lines: [Line]) -> Int {
  lines.sum(other => if are_alike(line, other) { other.packs * other.price_cents } else { 0 })
}

// What follows from the order alone, whichever lines got the odd cents of its coupon and delivery.
internal spec fn JointPurchase.is_for(self, order: Order, line: Line) -> Bool {
  opaque
  @lines == order.lines.count(other => are_alike(line, other))
    and @units == alike_units(line, order.lines)
    and @cost.shelf_cents == alike_shelf_cents(line, order.lines)
    and @cost.delivery_cents <= order.delivery_cents
}

pub spec data CostedLine { line: Line, cost: Cost }

pub spec fn with_costs(lines: [Line], costs: [Cost]) -> [CostedLine] {
  range_list(0, min(lines.size, costs.size))
    .map(at => CostedLine { line: lines[at], cost: costs[at] })
}

pub spec fn alike_to(line: Line, all: [CostedLine]) -> [CostedLine] {
  all.filter(other => are_alike(line, other.line))
}

// Whether this is just those lines, added up.
internal spec fn JointPurchase.is_sum_of(self, parts: [CostedLine]) -> Bool {
  opaque
  @lines == parts.size
    and @units == parts.sum(part => part.line.packs * part.line.pack_size)
    and @cost.shelf_cents == parts.sum(part => part.cost.shelf_cents)
    and @cost.coupon_cents == parts.sum(part => part.cost.coupon_cents)
    and @cost.delivery_cents == parts.sum(part => part.cost.delivery_cents)
}

pub spec fn sums_fit(parts: [CostedLine]) -> Bool {
  parts.sum(part => part.line.packs * part.line.pack_size) <= Int.max_value()
    and parts.sum(part => part.cost.shelf_cents) + parts.sum(part => part.cost.delivery_cents)
      <= Int.max_value()
}
