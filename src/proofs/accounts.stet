// Lemmas about rounding a line's cost down to some of its packs.
part of accounts

proof fn part_grows(cents: Int, few: Int, many: Int, all: Int) {
  require cents >= 0, 0 <= few <= many <= all, all > 0
  claim 0 <= cents * few / all <= cents * many / all <= cents
}

// Rounding never makes a coupon grow by more than the price of the packs that were added.
proof fn coupon_grows_slowly(coupon: Int, price: Int, few: Int, many: Int, all: Int) {
  require 0 <= coupon <= all * price, 0 <= few <= many, all > 0
  claim coupon * many / all - coupon * few / all <= many * price - few * price
}

proof fn part_is_a_cost(account: Account, packs: Int) {
  require 0 <= packs <= account.bought_packs

  spec cost = account.purchase.cost
  claim cost.shelf_cents * packs / account.bought_packs == packs * account.price_cents
  claim cost.coupon_cents * packs / account.bought_packs
    <= packs * account.price_cents
    <= cost.shelf_cents
  claim cost.delivery_cents * packs / account.bought_packs <= cost.delivery_cents
}

proof fn fewer_packs_cost_less(account: Account, packs: Int) {
  require 0 <= packs <= account.kept.packs

  spec cost = account.purchase.cost
  spec all = account.bought_packs
  claim 0 <= account.paid_for(packs) <= account.kept.cost.paid_cents()
  claim cost.shelf_cents * packs / all <= account.kept.cost.shelf_cents
    and cost.coupon_cents * packs / all <= account.kept.cost.coupon_cents
    and cost.delivery_cents * packs / all <= account.kept.cost.delivery_cents

  part_is_a_cost(account, packs)
  part_grows(cost.delivery_cents, packs, account.kept.packs, all)
  coupon_grows_slowly(cost.coupon_cents, account.price_cents, packs, account.kept.packs, all)
}
