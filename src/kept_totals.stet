// Running totals of what's still kept, so that a claim needn't read its order's other lines.
part proofs/kept_totals

import ./accounts { Account, JointId, LineId, ProductId, joint_id, product_id }
import ./amounts { Count }
import ./figures {
  Figure, bought_part, bought_sum, counts_toward, figure_in, is_all_kept, is_kept_purchase,
  kept_part, kept_sum,
}
import ./joint { JointPurchase, with_line }
import ./orders { Purchase }

// Only goods that have had a return are in these maps. The rest are as they were bought.
pub type KeptTotals {
  joints: Map<JointId, JointPurchase?>,  // None once all of its lines have come back.
  order_units: Map<ProductId, Count>,
}

internal fn KeptTotals.new() -> KeptTotals { KeptTotals { joints: Map(), order_units: Map() } }

// Counts one return, given the line's account from before and after it.
internal fn KeptTotals.count_return(edit self, id: LineId, was: Account, now: Account) {
  proved require now.is_same_line(was), now.kept.packs < was.kept.packs, @is_sound_for(id, was)
  proved require now.kept.cost.shelf_cents <= was.kept.cost.shelf_cents,
    now.kept.cost.delivery_cents <= was.kept.cost.delivery_cents
  claim never panics
  claim @follows_return(old self, id, was, now)

  edit order_units = @order_units.get_or_insert(product_id(id, was), was.purchase.order_units)
  order_units -= was.kept_units() - now.kept_units()

  // The line leaves its joint purchase, and joins it again with any packs that it still has.
  edit joint = @joints.get_or_insert(joint_id(id, was), was.purchase.joint)
  joint = (joint else never).without_line(was.kept_units(), was.kept.cost)
  if now.kept.packs > 0 { joint = with_line(joint, now.kept_units(), now.kept.cost) }
}

// The line's purchase, counting only the kept packs of this line and of the order's others.
internal fn KeptTotals.purchase_for(self, id: LineId, account: Account) -> KeptPurchase {
  from account
  proved require account.kept.packs > 0, @is_sound_for(id, account)
  claim never panics

  bought = account.purchase
  order_units = @order_units.get(product_id(id, account)) else return :as_bought(bought)
  joint = if @joints.get(joint_id(id, account)) is some(kept) { kept } else { bought.joint }
  :after_returns(Purchase {
    ..bought,
    units: account.kept_units(),
    order_units,
    cost: account.kept.cost,
    joint: joint else never,  // This line still has packs in it.
  })
}

// Most claims follow no return, and those borrow the purchase so that they needn't copy it.
pub type KeptPurchase = as_bought(read Purchase) | after_returns(Purchase)

internal fn KeptPurchase.value(self) -> read Purchase {
  match self {
    :as_bought(purchase) => purchase
    :after_returns(purchase) => purchase
  }
}

// Whether each purchase's figures add up what was bought, and these totals add up what's kept.
pub spec fn KeptTotals.agrees_with(self, accounts: Map<LineId, Account>) -> Bool {
  opaque
  every id: LineId {
    if accounts.get(id) is some(account) {
      every figure: Figure {
        figure_in(account.purchase, figure) == bought_sum(accounts, joint_id(id, account), figure)
      }
    }
  }
    and every joint: JointId {
      every figure: Figure {
        if @recorded(joint, figure) is some(kept) {
          kept == kept_sum(accounts, joint, figure)
            and bought_sum(accounts, joint, :order_units) > 0
        } else {
          kept_sum(accounts, joint, figure) == bought_sum(accounts, joint, figure)
        }
      }
    }
}

// A figure as it's held here, or none if no return has touched it.
pub spec fn KeptTotals.recorded(self, joint: JointId, figure: Figure) -> Int? {
  if figure is :order_units {
    return @order_units.get(ProductId { order: joint.order, product: joint.goods.product })
  }

  entry = try @joints.get(joint)
  kept = entry else return 0
  match figure {
    :lines => kept.lines
    :units | :order_units => kept.units
    :shelf_cents => kept.cost.shelf_cents
    :coupon_cents => kept.cost.coupon_cents
    :delivery_cents => kept.cost.delivery_cents
  }
}
