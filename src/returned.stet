// Running totals of what has been returned, so that a claim needn't read its order's other lines.
part proofs/returned

import ./accounts { Account, JointId, LineId, ProductId, joint_id, product_id }
import ./amounts { Cents, Count, Quantity }
import ./figures {
  Figure, bought_part, bought_sum, counts_toward, figure_in, is_all_kept, is_kept_purchase,
  kept_part, kept_sum,
}
import ./joint { JointPurchase }
import ./orders { Cost, Purchase }

// Only goods that have had a return are in these maps.
pub type Returned { by_joint: Map<JointId, Tally>, units_by_product: Map<ProductId, Count> }

// What returns have taken out of one joint purchase.
data Tally {
  lines: Count = 0,  // Those with nothing kept.
  units: Count = 0,
  shelf_cents: Cents = 0,
  coupon_cents: Cents = 0,
  delivery_cents: Cents = 0,
}

internal fn Returned.new() -> Returned { Returned { by_joint: Map(), units_by_product: Map() } }

// Counts one return, given the line's account from before and after it.
internal fn Returned.add(edit self, id: LineId, was: Account, now: Account) {
  proved require now.is_same_line(was), now.kept.packs < was.kept.packs
  proved require every figure: Figure {
    0
      <= returned_part(joint_id(id, was), figure, id, was, now)
      <= figure_in(was.purchase, figure) - @total(joint_id(id, was), figure)
  }

  claim never panics
  claim every joint: JointId {
    every figure: Figure {
      @total(joint, figure)
        == (old self).total(joint, figure) + returned_part(joint, figure, id, was, now)
    }
  }

  units = was.kept_units() - now.kept_units()
  @units_by_product.get_or_insert(product_id(id, was), 0) += units

  edit tally = @by_joint.get_or_insert(joint_id(id, was), Tally {})
  if now.kept.packs == 0 { tally.lines += 1 }
  tally.units += units
  tally.shelf_cents += was.kept.cost.shelf_cents - now.kept.cost.shelf_cents
  tally.coupon_cents += was.kept.cost.coupon_cents - now.kept.cost.coupon_cents
  tally.delivery_cents += was.kept.cost.delivery_cents - now.kept.cost.delivery_cents
}

// Whether any of the order's lines of this line's product has had a return.
internal fn Returned.has_product(self, id: LineId, account: Account) -> Bool {
  @units_by_product.has(product_id(id, account))
}

// The line's purchase, counting only the kept packs of this line and of the order's others.
internal fn Returned.kept_purchase(self, id: LineId, account: Account) -> Purchase {
  proved require account.kept.packs > 0, @is_sound_for(id, account)
  claim never panics
  claim every figure: Figure {
    figure_in(result, figure)
      == figure_in(account.purchase, figure) - @total(joint_id(id, account), figure)
  }

  bought = account.purchase
  Purchase {
    ..bought,
    units: account.kept_units(),
    order_units: bought.order_units - (@units_by_product.get(product_id(id, account)) else 0),
    cost: account.kept.cost,
    joint: without(bought.joint, @by_joint.get(joint_id(id, account)) else Tally {}),
  }
}

fn without(joint: JointPurchase, gone: Tally) -> JointPurchase {
  JointPurchase {
    lines: joint.lines - gone.lines,
    units: joint.units - gone.units,
    cost: Cost {
      shelf_cents: joint.cost.shelf_cents - gone.shelf_cents,
      coupon_cents: joint.cost.coupon_cents - gone.coupon_cents,
      delivery_cents: joint.cost.delivery_cents - gone.delivery_cents,
    },
  }
}

pub spec fn Returned.total(self, joint: JointId, figure: Figure) -> Int {
  if figure is :order_units {
    return @units_by_product.get(ProductId { order: joint.order, product: joint.goods.product })
      else 0
  }

  tally = @by_joint.get(joint) else return 0
  match figure {
    :lines => tally.lines
    :units | :order_units => tally.units
    :shelf_cents => tally.shelf_cents
    :coupon_cents => tally.coupon_cents
    :delivery_cents => tally.delivery_cents
  }
}

// Whether each purchase's totals are what was bought, and these are the part that isn't kept.
pub spec fn Returned.agrees_with(self, accounts: Map<LineId, Account>) -> Bool {
  opaque
  every id: LineId {
    if accounts.get(id) is some(account) {
      every figure: Figure {
        figure_in(account.purchase, figure) == bought_sum(accounts, joint_id(id, account), figure)
      }
    }
  }
    and every joint: JointId {
      every figure: Figure {
        @total(joint, figure)
          == bought_sum(accounts, joint, figure) - kept_sum(accounts, joint, figure)
      }
    }
}
