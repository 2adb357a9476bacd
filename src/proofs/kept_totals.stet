// Lemmas that the running totals stay equal to sums over the accounts.
part of kept_totals

// How much one return takes out of a figure.
pub spec fn returned_part(
  joint: JointId,
  figure: Figure,
  id: LineId,
  was: Account,
  now: Account,
) -> Int {
  kept_part(joint, figure, id, was) - kept_part(joint, figure, id, now)
}

// One of a line's figures as these totals give it.
pub spec fn KeptTotals.figure_for(self, id: LineId, account: Account, figure: Figure) -> Int {
  @recorded(joint_id(id, account), figure) else figure_in(account.purchase, figure)
}

// Whether one return came off each figure that its line counts toward, and no other changed.
pub spec fn KeptTotals.follows_return(
  self,
  earlier: KeptTotals,
  id: LineId,
  was: Account,
  now: Account,
) -> Bool {
  every joint: JointId {
    every figure: Figure {
      if counts_toward(joint, figure, id, was) {
        @recorded(joint, figure) is some(kept)
          and kept
            == earlier.figure_for(id, was, figure) - returned_part(joint, figure, id, was, now)
      } else {
        @recorded(joint, figure) == earlier.recorded(joint, figure)
      }
    }
  }
}

spec fn KeptTotals.from_other_lines(self, id: LineId, account: Account, figure: Figure) -> Int {
  @figure_for(id, account, figure) - kept_part(joint_id(id, account), figure, id, account)
}

// Whether taking this line out of its totals leaves figures that other lines could add up to.
pub spec fn KeptTotals.is_sound_for(self, id: LineId, account: Account) -> Bool {
  could_be_sums_of_lines(
    @from_other_lines(id, account, :lines),
    @from_other_lines(id, account, :units),
    @from_other_lines(id, account, :shelf_cents),
    @from_other_lines(id, account, :coupon_cents),
    @from_other_lines(id, account, :delivery_cents),
    @from_other_lines(id, account, :order_units),
  )
}

spec fn could_be_sums_of_lines(
  lines: Int,
  units: Int,
  shelf: Int,
  coupon: Int,
  delivery: Int,
  order_units: Int,
) -> Bool {
  0 <= lines <= units <= order_units
    and 0 <= coupon <= shelf
    and 0 <= delivery
    and (lines > 0 or units == 0 and shelf == 0 and delivery == 0)
}

spec fn sum_of(entries: [MapEntry<LineId, Account>], joint: JointId, figure: Figure) -> Int {
  entries.sum(entry => kept_part(joint, figure, entry.key, entry.value))
}

proof fn sums_of_lines_are_sound(entries: [MapEntry<LineId, Account>], joint: JointId) {
  decreases entries.size
  claim could_be_sums_of_lines(
    sum_of(entries, joint, :lines),
    sum_of(entries, joint, :units),
    sum_of(entries, joint, :shelf_cents),
    sum_of(entries, joint, :coupon_cents),
    sum_of(entries, joint, :delivery_cents),
    sum_of(entries, joint, :order_units),
  )

  if entries.last() is some(last) {
    earlier = entries[..entries.size - 1]
    sums_of_lines_are_sound(earlier, joint)
  }
}

pub proof fn totals_are_sound(totals: KeptTotals, accounts: Map<LineId, Account>, id: LineId) {
  require totals.agrees_with(accounts), accounts.has(id)
  claim totals.is_sound_for(id, accounts[id])
  claim every figure: Figure {
    totals.figure_for(id, accounts[id], figure)
      == kept_sum(accounts, joint_id(id, accounts[id]), figure)
  }

  spec joint = joint_id(id, accounts[id])
  spec others = map_without_key(accounts.entry_list(), id)
  prove every figure: Figure {
    totals.from_other_lines(id, accounts[id], figure) == sum_of(others, joint, figure)
  } by {
    map_sum_without(
      accounts.entry_list(),
      id,
      entry => kept_part(joint, figure, entry.key, entry.value),
    )
  }

  sums_of_lines_are_sound(others, joint)
}

// Whether one line's account was replaced, and no other changed.
pub spec fn replaces(
  earlier: Map<LineId, Account>,
  later: Map<LineId, Account>,
  id: LineId,
) -> Bool {
  earlier.get(id) is some(was)
    and later.get(id) is some(now)
    and now.is_same_line(was)
    and identical(later.entry_list(), map_with_entry(earlier.entry_list(), id, now))
}

pub proof fn sums_follow(earlier: Map<LineId, Account>, later: Map<LineId, Account>, id: LineId) {
  require replaces(earlier, later, id)
  claim every joint: JointId {
    every figure: Figure {
      bought_sum(later, joint, figure) == bought_sum(earlier, joint, figure)
        and kept_sum(later, joint, figure)
          == kept_sum(earlier, joint, figure)
            - returned_part(joint, figure, id, earlier[id], later[id])
    }
  }
}

pub proof fn agrees_after_refund(
  totals: KeptTotals,
  earlier: Map<LineId, Account>,
  later: Map<LineId, Account>,
  id: LineId,
) {
  require totals.agrees_with(earlier), replaces(earlier, later, id)
  require later[id].kept.packs == earlier[id].kept.packs,
    later[id].kept.cost == earlier[id].kept.cost
  claim totals.agrees_with(later)

  sums_follow(earlier, later, id)
}

pub proof fn agrees_after_return(
  was: KeptTotals,
  earlier: Map<LineId, Account>,
  now: KeptTotals,
  later: Map<LineId, Account>,
  id: LineId,
) {
  require was.agrees_with(earlier), replaces(earlier, later, id)
  require now.follows_return(was, id, earlier[id], later[id])
  claim now.agrees_with(later)

  sums_follow(earlier, later, id)
  prove every joint: JointId {
    if counts_toward(joint, :order_units, id, earlier[id]) {
      bought_sum(earlier, joint, :order_units) == earlier[id].purchase.order_units
    }
  } by {
    same_product_same_units(earlier, joint, joint_id(id, earlier[id]))
  }
}

proof fn same_product_same_units(accounts: Map<LineId, Account>, a: JointId, b: JointId) {
  require a.order == b.order, a.goods.product == b.goods.product
  claim bought_sum(accounts, a, :order_units) == bought_sum(accounts, b, :order_units)
}

pub proof fn no_more_kept_than_bought(accounts: Map<LineId, Account>, joint: JointId) {
  claim every figure: Figure {
    kept_sum(accounts, joint, figure) <= bought_sum(accounts, joint, figure)
  }
}

pub proof fn all_kept_is_all_bought(accounts: Map<LineId, Account>, joint: JointId) {
  claim every figure: Figure {
    if is_all_kept(accounts, ProductId { order: joint.order, product: joint.goods.product }) {
      kept_sum(accounts, joint, figure) == bought_sum(accounts, joint, figure)
    }
  }
}

pub proof fn untouched_is_all_kept(totals: KeptTotals, accounts: Map<LineId, Account>, id: LineId) {
  require totals.agrees_with(accounts), accounts.has(id)
  claim if totals.recorded(joint_id(id, accounts[id]), :order_units) is none {
    is_kept_purchase(accounts[id].purchase, accounts, id)
  }

  spec joint = joint_id(id, accounts[id])
  same_units_are_all_kept(accounts.entry_list(), joint)
  all_kept_is_all_bought(accounts, joint)
}

proof fn same_units_are_all_kept(entries: [MapEntry<LineId, Account>], joint: JointId) {
  spec bought = entries.sum(entry => bought_part(joint, :order_units, entry.key, entry.value))
  claim sum_of(entries, joint, :order_units) <= bought
  claim if sum_of(entries, joint, :order_units) == bought {
    every entry in entries {
      if counts_toward(joint, :order_units, entry.key, entry.value) {
        entry.value.kept.packs == entry.value.bought_packs
      }
    }
  }
}
