// Lemmas that a new order's joint purchases are sums over its accounts.
part of ledger

spec fn joint_of(order: Order, line: Line) -> JointId {
  Line { product, category, pack_size, .. } = line
  JointId { order: order.id, goods: Goods { product, category, pack_size } }
}

spec fn line_part(joint: JointId, figure: Figure, part: CostedLine) -> Int {
  line = part.line
  is_alike = line.category == joint.goods.category and line.pack_size == joint.goods.pack_size
  if line.product == joint.goods.product and (figure is :order_units or is_alike) {
    line_figure(figure, line.packs * line.pack_size, part.cost)
  } else {
    0
  }
}

spec fn parts_sum(joint: JointId, figure: Figure, order: Text, parts: [CostedLine]) -> Int {
  if joint.order == order { parts.sum(part => line_part(joint, figure, part)) } else { 0 }
}

// Whether every sum over the accounts has grown by just these lines of one order.
spec fn adds_parts(
  earlier: Map<LineId, Account>,
  later: Map<LineId, Account>,
  order: Text,
  parts: [CostedLine],
) -> Bool {
  opaque
  every joint: JointId {
    every figure: Figure {
      bought_sum(later, joint, figure)
          == bought_sum(earlier, joint, figure) + parts_sum(joint, figure, order, parts)
        and kept_sum(later, joint, figure)
          == kept_sum(earlier, joint, figure) + parts_sum(joint, figure, order, parts)
    }
  }
}

proof fn one_more_part(
  first: Map<LineId, Account>,
  earlier: Map<LineId, Account>,
  later: Map<LineId, Account>,
  order: Text,
  parts: [CostedLine],
  at: Int,
) {
  require 0 <= at < parts.size, adds_parts(first, earlier, order, parts[..at])

  spec line = parts[at].line
  spec id = LineId { order, line: line.id }

  require later.get(id) is some(account)
    and identical(later.entry_list(), earlier.entry_list() + [MapEntry { key: id, value: account }])
    and is_new(account, line)
    and account.purchase.product == line.product
    and account.purchase.category == line.category
    and account.purchase.cost == parts[at].cost

  claim adds_parts(first, later, order, parts[..at + 1])
}

proof fn alike_parts_add_up(order: Order, line: Line, parts: [CostedLine], figure: Figure) {
  require figure is not :order_units
  decreases parts.size

  spec alike = alike_to(line, parts)
  claim parts.sum(part => line_part(joint_of(order, line), figure, part)) == match figure {
    :lines => alike.size
    :units | :order_units => alike.sum(part => part.line.packs * part.line.pack_size)
    :shelf_cents => alike.sum(part => part.cost.shelf_cents)
    :coupon_cents => alike.sum(part => part.cost.coupon_cents)
    :delivery_cents => alike.sum(part => part.cost.delivery_cents)
  }

  if parts.size > 0 {
    alike_parts_add_up(order, line, parts[..parts.size - 1], figure)
  }
}

proof fn product_parts_add_up(joint: JointId, lines: [Line], parts: [CostedLine]) {
  require parts.map(part => part.line) == lines
  claim parts.sum(part => line_part(joint, :order_units, part))
    == units_of(joint.goods.product, lines)
}

proof fn totals_are_sums(order: Order, purchases: [Purchase], at: Int) {
  require 0 <= at < order.lines.size, are_joined(purchases, order.lines)
  require purchases[at].is_for(order, order.lines[at])

  spec line = order.lines[at]
  spec joint = joint_of(order, line)
  spec parts = with_costs(order.lines, purchases.map(purchase => purchase.cost))
  claim every figure: Figure {
    figure_in(purchases[at], figure) == parts.sum(part => line_part(joint, figure, part))
  }

  product_parts_add_up(joint, order.lines, parts)
  prove every figure: Figure {
    if figure is not :order_units {
      figure_in(purchases[at], figure) == parts.sum(part => line_part(joint, figure, part))
    }
  } by {
    alike_parts_add_up(order, line, parts, figure)
  }
}

proof fn unknown_order_has_nothing(accounts: Map<LineId, Account>, joint: JointId, figure: Figure) {
  require every id, _ in accounts { id.order != joint.order }
  claim bought_sum(accounts, joint, figure) == 0
}

proof fn filing_agrees(
  totals: KeptTotals,
  earlier: Map<LineId, Account>,
  later: Map<LineId, Account>,
  order: Order,
  purchases: [Purchase],
) {
  require totals.agrees_with(earlier), every id, _ in earlier { id.order != order.id }
  require are_joined(purchases, order.lines)
  require every at, line in order.lines {
    later.get(LineId { order: order.id, line: line.id }) is some(account)
      and account.purchase == purchases[at]
      and purchases[at].is_for(order, line)
      and account.pack_size == line.pack_size
  }

  require every id: LineId {
    id.order == order.id and order.lines.any(line => line.id == id.line)
      or later.get(id) == earlier.get(id)
  }

  spec parts = with_costs(order.lines, purchases.map(purchase => purchase.cost))

  require adds_parts(earlier, later, order.id, parts)

  claim totals.agrees_with(later)

  prove every at, line in order.lines {
    every figure: Figure {
      figure_in(purchases[at], figure) == bought_sum(later, joint_of(order, line), figure)
    }
  } by {
    totals_are_sums(order, purchases, at)
    unknown_order_has_nothing(earlier, joint_of(order, line), figure)
  }
}
