// Lemmas that a return leaves other products' purchases as they were.
part of proved

proof fn return_leaves_other_products(earlier: Ledger, later: Ledger, returned: LineId) {
  require replaces(earlier.accounts, later.accounts, returned)
  claim every id: LineId {
    if earlier.accounts.get(id) is some(account)
        and product_id(id, account) != product_id(returned, earlier.accounts[returned]) {
      identical(later.kept_purchase(id), earlier.kept_purchase(id))
    }
  } by {
    return_leaves_line(earlier, later, returned, id)
  }
}

proof fn return_leaves_line(earlier: Ledger, later: Ledger, returned: LineId, id: LineId) {
  require replaces(earlier.accounts, later.accounts, returned), earlier.accounts.has(id)
  require product_id(id, earlier.accounts[id]) != product_id(returned, earlier.accounts[returned])
  claim identical(later.kept_purchase(id), earlier.kept_purchase(id))

  sums_follow(earlier.accounts, later.accounts, returned)
  prove identical(later.accounts[id], earlier.accounts[id])
  if earlier.kept_purchase(id) is some(was) and later.kept_purchase(id) is some(now) {
    same_figures(was, now)
  }
}

proof fn same_figures(a: Purchase, b: Purchase) {
  require every figure: Figure { figure_in(a, figure) == figure_in(b, figure) }
  claim a.joint == b.joint and a.order_units == b.order_units
}
