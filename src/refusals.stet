// When a claim or a return is turned away without being worked out.
import ./accounts { Account, LineId }
import ./amounts { Quantity }
import ./policy { Policy }

// Why a claim or a return wasn't considered at all.
pub type Refusal =
  | unknown_line
  | excluded_goods
  | before_purchase
  | too_late
  | all_returned
  | too_many_packs

pub fn check_claim(account: Account, claimed_at: Moment, policy: Policy) fails Refusal {
  if policy.excludes_goods(account.purchase) { fail :excluded_goods }
  if claimed_at < account.purchase.bought_at { fail :before_purchase }
  if policy.is_too_late_to_claim(account.purchase, claimed_at) { fail :too_late }
  if account.kept.packs == 0 { fail :all_returned }
}

pub fn check_return(account: Account, packs: Quantity, returned_at: Moment) fails Refusal {
  if returned_at < account.purchase.bought_at { fail :before_purchase }
  if packs > account.kept.packs { fail :too_many_packs }
}

// The first reason to refuse a claim, or none if it has to be decided. The ledger is proved to
// refuse just as this and `return_refusal` say, so they mustn't call the checks above.
pub spec fn claim_refusal(
  accounts: Map<LineId, Account>,
  id: LineId,
  claimed_at: Moment,
  policy: Policy,
) -> Refusal? {
  account = accounts.get(id) else return :unknown_line
  purchase = account.purchase
  if policy.excluded_products.list.has(purchase.product) { return :excluded_goods }
  if policy.excluded_categories.list.has(purchase.category) { return :excluded_goods }
  if claimed_at < purchase.bought_at { return :before_purchase }
  if policy.is_too_late_to_claim(purchase, claimed_at) { return :too_late }
  if account.kept.packs == 0 { return :all_returned }
  none
}

pub spec fn return_refusal(
  accounts: Map<LineId, Account>,
  id: LineId,
  packs: Int,
  returned_at: Moment,
) -> Refusal? {
  account = accounts.get(id) else return :unknown_line
  if returned_at < account.purchase.bought_at { return :before_purchase }
  if packs > account.kept.packs { return :too_many_packs }
  none
}
