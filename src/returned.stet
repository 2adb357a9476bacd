// Running totals of what has been returned, so that a claim needn't read its order's other lines.
part proofs/returned

import ./accounts { Account, LineId }
import ./amounts { Cents, Count, Quantity }
import ./joint { JointPurchase }
import ./orders { Cost, Purchase }

// Only goods that have had a return are in these maps.
pub type Returned { by_joint: Map<JointId, Tally>, units_by_product: Map<ProductId, Count> }

// Lines are alike if they have the same one of these.
pub data JointId { order: Text, product: Text, category: Text, pack_size: Quantity }
pub data ProductId { order: Text, product: Text }

// What returns have taken out of one joint purchase.
data Tally {
  lines: Count = 0,  // Those with nothing kept.
  units: Count = 0,
  shelf_cents: Cents = 0,
  coupon_cents: Cents = 0,
  delivery_cents: Cents = 0,
}

internal fn joint_id(id: LineId, account: Account) -> JointId {
  JointId {
    order: id.order,
    product: account.purchase.product,
    category: account.purchase.category,
    pack_size: account.pack_size,
  }
}

internal fn product_id(id: LineId, account: Account) -> ProductId {
  ProductId { order: id.order, product: account.purchase.product }
}

// The figures that a claim takes from all of an order's lines.
pub type Total = lines | units | shelf_cents | coupon_cents | delivery_cents | order_units

pub spec fn total_in(purchase: Purchase, total: Total) -> Int {
  match total {
    :lines => purchase.joint.lines
    :units => purchase.joint.units
    :shelf_cents => purchase.joint.cost.shelf_cents
    :coupon_cents => purchase.joint.cost.coupon_cents
    :delivery_cents => purchase.joint.cost.delivery_cents
    :order_units => purchase.order_units
  }
}

// What a line with these units and this cost adds to a total.
pub spec fn amount(total: Total, units: Int, cost: Cost) -> Int {
  match total {
    :lines => if units > 0 { 1 } else { 0 }
    :units | :order_units => units
    :shelf_cents => cost.shelf_cents
    :coupon_cents => cost.coupon_cents
    :delivery_cents => cost.delivery_cents
  }
}

// The order's units count every line of the product. The other totals count only alike lines.
pub spec fn counts_toward(joint: JointId, total: Total, id: LineId, account: Account) -> Bool {
  id.order == joint.order
    and account.purchase.product == joint.product
    and (total is :order_units
      or account.purchase.category == joint.category and account.pack_size == joint.pack_size)
}

pub spec fn kept_part(joint: JointId, total: Total, id: LineId, account: Account) -> Int {
  if not counts_toward(joint, total, id, account) { return 0 }
  amount(total, account.kept_units(), account.kept.cost)
}

pub spec fn bought_part(joint: JointId, total: Total, id: LineId, account: Account) -> Int {
  if not counts_toward(joint, total, id, account) { return 0 }
  amount(total, account.purchase.units, account.purchase.cost)
}

pub spec fn kept_sum(accounts: Map<LineId, Account>, joint: JointId, total: Total) -> Int {
  accounts.entry_list().sum(entry => kept_part(joint, total, entry.key, entry.value))
}

pub spec fn bought_sum(accounts: Map<LineId, Account>, joint: JointId, total: Total) -> Int {
  accounts.entry_list().sum(entry => bought_part(joint, total, entry.key, entry.value))
}

pub spec fn Returned.total(self, joint: JointId, total: Total) -> Int {
  if total is :order_units {
    return @units_by_product.get(ProductId { order: joint.order, product: joint.product }) else 0
  }

  tally = @by_joint.get(joint) else return 0
  match total {
    :lines => tally.lines
    :units | :order_units => tally.units
    :shelf_cents => tally.shelf_cents
    :coupon_cents => tally.coupon_cents
    :delivery_cents => tally.delivery_cents
  }
}

// Whether each purchase's totals are what was bought, and these are the part that isn't kept.
pub spec fn Returned.agrees_with(self, accounts: Map<LineId, Account>) -> Bool {
  opaque
  every id: LineId {
    if accounts.get(id) is some(account) {
      every total: Total {
        total_in(account.purchase, total) == bought_sum(accounts, joint_id(id, account), total)
      }
    }
  }
    and every joint: JointId {
      every total: Total {
        @total(joint, total)
          == bought_sum(accounts, joint, total) - kept_sum(accounts, joint, total)
      }
    }
}

pub spec fn is_all_kept(accounts: Map<LineId, Account>, product: ProductId) -> Bool {
  every id, account in accounts {
    if id.order == product.order and account.purchase.product == product.product {
      account.kept.packs == account.bought_packs
    }
  }
}

// Whether a purchase is the line's own, with only the kept packs of each line.
pub spec fn is_kept_purchase(
  purchase: Purchase,
  accounts: Map<LineId, Account>,
  id: LineId,
) -> Bool {
  account = accounts.get(id) else return false
  identical(purchase.buyer, account.purchase.buyer)
    and purchase.bought_at == account.purchase.bought_at
    and purchase.product == account.purchase.product
    and purchase.category == account.purchase.category
    and purchase.units == account.kept_units()
    and purchase.cost == account.kept.cost
    and every total: Total {
      total_in(purchase, total) == kept_sum(accounts, joint_id(id, account), total)
    }
}

internal fn Returned.new() -> Returned { Returned { by_joint: Map(), units_by_product: Map() } }

// Counts one return, given the line's account from before and after it.
internal fn Returned.add(edit self, id: LineId, was: Account, now: Account) {
  proved require now.is_same_line(was), now.kept.packs < was.kept.packs
  proved require every total: Total {
    0
      <= taken(joint_id(id, was), total, id, was, now)
      <= total_in(was.purchase, total) - @total(joint_id(id, was), total)
  }

  claim never panics
  claim every joint: JointId {
    every total: Total {
      @total(joint, total) == (old self).total(joint, total) + taken(joint, total, id, was, now)
    }
  }

  units = was.kept_units() - now.kept_units()
  @units_by_product.get_or_insert(product_id(id, was), 0) += units

  edit tally = @by_joint.get_or_insert(joint_id(id, was), Tally {})
  if now.kept.packs == 0 { tally.lines += 1 }
  tally.units += units
  tally.shelf_cents += was.kept.cost.shelf_cents - now.kept.cost.shelf_cents
  tally.coupon_cents += was.kept.cost.coupon_cents - now.kept.cost.coupon_cents
  tally.delivery_cents += was.kept.cost.delivery_cents - now.kept.cost.delivery_cents
}

// Whether any of the order's lines of this line's product has had a return.
internal fn Returned.has_product(self, id: LineId, account: Account) -> Bool {
  @units_by_product.has(product_id(id, account))
}

// The line's purchase, counting only the kept packs of this line and of the order's others.
internal fn Returned.kept_purchase(self, id: LineId, account: Account) -> Purchase {
  proved require account.kept.packs > 0, @leaves_room(id, account)
  claim never panics
  claim every total: Total {
    total_in(result, total)
      == total_in(account.purchase, total) - @total(joint_id(id, account), total)
  }

  bought = account.purchase
  Purchase {
    ..bought,
    units: account.kept_units(),
    order_units: bought.order_units - (@units_by_product.get(product_id(id, account)) else 0),
    cost: account.kept.cost,
    joint: without(bought.joint, @by_joint.get(joint_id(id, account)) else Tally {}),
  }
}

fn without(joint: JointPurchase, gone: Tally) -> JointPurchase {
  JointPurchase {
    lines: joint.lines - gone.lines,
    units: joint.units - gone.units,
    cost: Cost {
      shelf_cents: joint.cost.shelf_cents - gone.shelf_cents,
      coupon_cents: joint.cost.coupon_cents - gone.coupon_cents,
      delivery_cents: joint.cost.delivery_cents - gone.delivery_cents,
    },
  }
}
