// Running totals of what has been returned, so that a claim needn't read its order's other lines.
import ./accounts { Account, LineId }
import ./amounts { Cents, Count, Quantity }
import ./joint { JointPurchase }
import ./orders { Cost, Purchase }

// Only goods that have had a return are in these maps.
pub type Returned { by_joint: Map<JointId, Tally>, units_by_product: Map<ProductId, Count> }

// Lines are alike if they have the same one of these.
pub data JointId { order: Text, product: Text, category: Text, pack_size: Quantity }
pub data ProductId { order: Text, product: Text }

// What returns have taken out of one joint purchase.
data Tally {
  lines: Count = 0,  // Those with nothing kept.
  units: Count = 0,
  shelf_cents: Cents = 0,
  coupon_cents: Cents = 0,
  delivery_cents: Cents = 0,
}

internal fn joint_id(id: LineId, account: Account) -> JointId {
  JointId {
    order: id.order,
    product: account.purchase.product,
    category: account.purchase.category,
    pack_size: account.pack_size,
  }
}

internal fn product_id(id: LineId, account: Account) -> ProductId {
  ProductId { order: id.order, product: account.purchase.product }
}

internal fn Returned.new() -> Returned { Returned { by_joint: Map(), units_by_product: Map() } }

// Counts one return, given the line's account from before and after it.
internal fn Returned.add(edit self, id: LineId, was: Account, now: Account) {
  units = (was.kept.packs - now.kept.packs) * was.pack_size
  @units_by_product.get_or_insert(product_id(id, was), 0) += units

  edit tally = @by_joint.get_or_insert(joint_id(id, was), Tally {})
  if now.kept.packs == 0 { tally.lines += 1 }
  tally.units += units
  tally.shelf_cents += was.kept.cost.shelf_cents - now.kept.cost.shelf_cents
  tally.coupon_cents += was.kept.cost.coupon_cents - now.kept.cost.coupon_cents
  tally.delivery_cents += was.kept.cost.delivery_cents - now.kept.cost.delivery_cents
}

// Whether any of the order's lines of this line's product has had a return.
internal fn Returned.has_product(self, id: LineId, account: Account) -> Bool {
  @units_by_product.has(product_id(id, account))
}

// The line's purchase, counting only the kept packs of this line and of the order's others.
internal fn Returned.kept_purchase(self, id: LineId, account: Account) -> Purchase {
  proved require account.kept.packs > 0

  bought = account.purchase
  Purchase {
    ..bought,
    units: account.kept.packs * account.pack_size,
    order_units: bought.order_units - (@units_by_product.get(product_id(id, account)) else 0),
    cost: account.kept.cost,
    joint: without(bought.joint, @by_joint.get(joint_id(id, account)) else Tally {}),
  }
}

fn without(joint: JointPurchase, gone: Tally) -> JointPurchase {
  JointPurchase {
    lines: joint.lines - gone.lines,
    units: joint.units - gone.units,
    cost: Cost {
      shelf_cents: joint.cost.shelf_cents - gone.shelf_cents,
      coupon_cents: joint.cost.coupon_cents - gone.coupon_cents,
      delivery_cents: joint.cost.delivery_cents - gone.delivery_cents,
    },
  }
}
