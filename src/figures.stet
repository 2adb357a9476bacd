// Terms for claims about kept packs. They say what a purchase's figures should be, by adding up all
// of a ledger's accounts, which no running code does.
import ./accounts { Account, JointId, LineId, ProductId, joint_id }
import ./orders { Cost, Purchase }

// The figures that a claim takes from all of an order's lines.
pub type Figure = lines | units | shelf_cents | coupon_cents | delivery_cents | order_units

pub spec fn figure_in(purchase: Purchase, figure: Figure) -> Int {
  match figure {
    :lines => purchase.joint.lines
    :units => purchase.joint.units
    :shelf_cents => purchase.joint.cost.shelf_cents
    :coupon_cents => purchase.joint.cost.coupon_cents
    :delivery_cents => purchase.joint.cost.delivery_cents
    :order_units => purchase.order_units
  }
}

// What a line with these units and this cost adds to a figure.
pub spec fn line_figure(figure: Figure, units: Int, cost: Cost) -> Int {
  match figure {
    :lines => if units > 0 { 1 } else { 0 }
    :units | :order_units => units
    :shelf_cents => cost.shelf_cents
    :coupon_cents => cost.coupon_cents
    :delivery_cents => cost.delivery_cents
  }
}

// The order's units count every line of the product. The other figures count only alike lines.
pub spec fn counts_toward(joint: JointId, figure: Figure, id: LineId, account: Account) -> Bool {
  id.order == joint.order
    and account.purchase.product == joint.goods.product
    and (figure is :order_units
      or account.purchase.category == joint.goods.category
        and account.pack_size == joint.goods.pack_size)
}

pub spec fn kept_part(joint: JointId, figure: Figure, id: LineId, account: Account) -> Int {
  if not counts_toward(joint, figure, id, account) { return 0 }
  line_figure(figure, account.kept_units(), account.kept.cost)
}

pub spec fn bought_part(joint: JointId, figure: Figure, id: LineId, account: Account) -> Int {
  if not counts_toward(joint, figure, id, account) { return 0 }
  line_figure(figure, account.purchase.units, account.purchase.cost)
}

pub spec fn kept_sum(accounts: Map<LineId, Account>, joint: JointId, figure: Figure) -> Int {
  accounts.entry_list().sum(entry => kept_part(joint, figure, entry.key, entry.value))
}

pub spec fn bought_sum(accounts: Map<LineId, Account>, joint: JointId, figure: Figure) -> Int {
  accounts.entry_list().sum(entry => bought_part(joint, figure, entry.key, entry.value))
}

pub spec fn is_all_kept(accounts: Map<LineId, Account>, product: ProductId) -> Bool {
  every id, account in accounts {
    if id.order == product.order and account.purchase.product == product.product {
      account.kept.packs == account.bought_packs
    }
  }
}

// Whether a purchase is the line's own, with only the kept packs of each line.
pub spec fn is_kept_purchase(
  purchase: Purchase,
  accounts: Map<LineId, Account>,
  id: LineId,
) -> Bool {
  account = accounts.get(id) else return false
  identical(purchase.buyer, account.purchase.buyer)
    and purchase.bought_at == account.purchase.bought_at
    and purchase.product == account.purchase.product
    and purchase.category == account.purchase.category
    and purchase.units == account.kept_units()
    and purchase.cost == account.kept.cost
    and every figure: Figure {
      figure_in(purchase, figure) == kept_sum(accounts, joint_id(id, account), figure)
    }
}
