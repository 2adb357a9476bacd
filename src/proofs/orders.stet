// Lemmas that a valid order's joint purchases fit in 64 bits, and agree with the order.
part of orders

spec fn Order.has_costs(self, costs: [Cost]) -> Bool {
  costs.size == @lines.size
    and costs.sum(cost => cost.delivery_cents) == @delivery_cents
    and every at, line in @lines { costs[at].shelf_cents == line.packs * line.price_cents }
}

// All that a Purchase requires of its joint purchase.
spec fn Order.has_joint(self, line: Line, cost: Cost, joint: JointPurchase) -> Bool {
  units = line.packs * line.pack_size
  joint.is_for(self, line)
    and units <= joint.units <= units_of(line.product, @lines)
    and cost.paid_cents() <= joint.cost.paid_cents()
    and (joint.lines > 1 or joint.units == units and joint.cost == cost)
}

proof fn alike_within_order(line: Line, lines: [Line]) {
  claim alike_units(line, lines) <= units_of(line.product, lines)
  claim alike_shelf_cents(line, lines) <= lines.sum(each => each.packs * each.price_cents)
}

proof fn joint_fits(order: Order, costs: [Cost], line: Line) {
  require order.is_valid(), order.has_costs(costs)
  claim sums_fit(alike_to(line, with_costs(order.lines, costs)))

  alike_sums(line, order.lines, costs)
  alike_within_order(line, order.lines)
}

proof fn joint_is_for(order: Order, costs: [Cost], at: Int, joint: JointPurchase) {
  require order.has_costs(costs), 0 <= at < costs.size

  spec line = order.lines[at]
  spec all = with_costs(order.lines, costs)

  require joint.is_sum_of(alike_to(line, all))

  claim order.has_joint(line, costs[at], joint)

  alike_sums(line, order.lines, costs)
  alike_within_order(line, order.lines)
  sum_covers_each(joint, alike_to(line, all), all[at])
}

proof fn purchases_are_joined(
  purchases: [Purchase],
  lines: [Line],
  costs: [Cost],
  joints: [JointPurchase],
) {
  require purchases.size == lines.size, costs.size == lines.size, joints.size == lines.size
  require every at, purchase in purchases {
    purchase.cost == costs[at] and purchase.joint == joints[at]
  }

  require every at, line in lines {
    joints[at].is_sum_of(alike_to(line, with_costs(lines, costs)))
  }

  claim are_joined(purchases, lines)
}
