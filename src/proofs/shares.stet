// Lemmas that alike lines' shares add up to no more than the drop.
part of proved

// What a line's kept packs cost, or 0 if it isn't in this joint purchase.
spec fn kept_paid(joint: JointId, id: LineId, account: Account) -> Int {
  kept_part(joint, :shelf_cents, id, account)
    - kept_part(joint, :coupon_cents, id, account)
    + kept_part(joint, :delivery_cents, id, account)
}

spec fn position_of(accounts: Map<LineId, Account>, id: LineId) -> Int {
  claim if accounts.get(id) is some(account) {
    0 <= result < accounts.size
      and accounts.entry_list()[result].key == id
      and accounts.entry_list()[result].value == account
  }

  accounts.entry_list().find_where(entry => entry.key == id) else 0
}

// Whether no line has received more than its exact part of the drop.
spec fn is_within_shares(received: [Int], weights: [Int], whole: Int, drop: Int) -> Bool {
  received.size == weights.size and every at, cents in received {
    cents == 0 or whole > 0 and cents * whole <= drop * weights[at]
  }
}

// Whether each alike line is judged as at the start, with refunds of at least what it has received.
spec fn has_recorded(start: Ledger, ledger: Ledger, joint: JointId, received: [Int]) -> Bool {
  received.size == start.accounts.size and every id: LineId {
    if start.accounts.get(id) is some(account) and joint_id(id, account) == joint {
      is_judged_as_before(start, ledger, id)
        and 0
          <= received[position_of(start.accounts, id)]
          <= ledger.accounts[id].kept.refunded_cents
    }
  }
}

proof fn weights_agree(ledger: Ledger, joint: JointId) {
  spec entries = ledger.accounts.entry_list()
  spec weights = entries.map(entry => kept_paid(joint, entry.key, entry.value))
  claim every weight in weights { weight >= 0 }
  claim every id: LineId {
    if ledger.kept_purchase(id) is some(purchase) and joint_id(id, ledger.accounts[id]) == joint {
      purchase.joint.cost.paid_cents() == weights.sum()
        and purchase.cost.paid_cents() == weights[position_of(ledger.accounts, id)]
    }
  }

  prove weights.sum()
    == kept_sum(ledger.accounts, joint, :shelf_cents)
      - kept_sum(ledger.accounts, joint, :coupon_cents)
      + kept_sum(ledger.accounts, joint, :delivery_cents)
}

proof fn shares_add_up(received: [Int], weights: [Int], whole: Int, drop: Int) {
  require whole == weights.sum(), every weight in weights { weight >= 0 }, drop >= 0
  require is_within_shares(received, weights, whole, drop)
  claim received.sum() <= drop

  prove every count in 0..=weights.size {
    received[..count].sum() * whole <= drop * weights[..count].sum()
  }
}
