// Lemmas about adding up alike lines.
part of joint

proof fn one_more_line(line: Line, all: [CostedLine], at: Int) {
  require 0 <= at < all.size
  claim alike_to(line, all[..at + 1])
    == if are_alike(line, all[at].line) {
      alike_to(all[at].line, all[..at]) + [all[at]]
    } else {
      alike_to(line, all[..at])
    }
}

proof fn sums_grow(parts: [CostedLine], next: CostedLine) {
  require sums_fit(parts + [next])

  spec units = next.line.packs * next.line.pack_size
  claim 1 <= units <= Int.max_value()
  claim every joint: JointPurchase {
    if joint.is_sum_of(parts) {
      joint.lines <= joint.units
        and joint.units + units <= Int.max_value()
        and joint.cost.shelf_cents
            + joint.cost.delivery_cents
            + next.cost.shelf_cents
            + next.cost.delivery_cents
          <= Int.max_value()
    }
  }
}

pub proof fn sum_covers_each(joint: JointPurchase, parts: [CostedLine], one: CostedLine) {
  require joint.is_sum_of(parts), parts.has(one)
  claim one.line.packs * one.line.pack_size <= joint.units
  claim one.cost.paid_cents() <= joint.cost.paid_cents()
  claim joint.lines > 1
    or joint.units == one.line.packs * one.line.pack_size and joint.cost == one.cost
}

pub proof fn alike_sums(line: Line, lines: [Line], costs: [Cost]) {
  require costs.size == lines.size

  spec all = with_costs(lines, costs)
  spec parts = alike_to(line, all)
  claim parts.size == lines.count(other => are_alike(line, other))
  claim parts.sum(part => part.line.packs * part.line.pack_size) == alike_units(line, lines)
  claim parts.sum(part => part.cost.delivery_cents) <= costs.sum(cost => cost.delivery_cents)
  claim if every at, other in lines { costs[at].shelf_cents == other.packs * other.price_cents } {
    parts.sum(part => part.cost.shelf_cents) == alike_shelf_cents(line, lines)
  }

  prove all.map(part => part.line) == lines
  prove all.map(part => part.cost) == costs
  filter_sum(all, part => are_alike(line, part.line), part => part.line.packs * part.line.pack_size)
  filter_sum(all, part => are_alike(line, part.line), part => part.cost.shelf_cents)
  prove parts.sum(part => part.cost.delivery_cents) <= all.sum(part => part.cost.delivery_cents)
}
