// Decides refunds under a store's promise to match later price drops. Add orders to a `Ledger`, and
// settle each claim against a `Policy` and a `History` of offers. It settles returns too.

pub module

import ./src/accounts
import ./src/amounts
import ./src/comparison
import ./src/decisions
import ./src/eligibility
import ./src/history
import ./src/joint
import ./src/ledger
import ./src/names
import ./src/offers
import ./src/orders
import ./src/policy
import ./src/refusals
import ./src/rejections
import ./src/stock

pub type Kept = accounts.Kept

pub type Ledger = ledger.Ledger
pub type LineId = accounts.LineId
pub type Account = accounts.Account
pub type Purchase = orders.Purchase
pub type JointPurchase = joint.JointPurchase
pub type RefundError = ledger.RefundError

pub type Order = orders.Order
pub type Buyer = orders.Buyer
pub type Line = orders.Line
pub type OrderError = orders.OrderError

pub type History = history.History
pub type Offer = offers.Offer
pub type Delivery = offers.Delivery
pub type Charge = offers.Charge
pub type StockHistory = stock.StockHistory
pub type StockLevels = stock.StockLevels
pub type StockLevel = stock.StockLevel
pub type RepeatedOffer = history.RepeatedOffer

pub type Policy = policy.Policy
pub type Names = names.Names

pub type Decision = decisions.Decision
pub type Together = decisions.Together
pub type Cost = orders.Cost
pub type Comparison = comparison.Comparison
pub type Rejection = rejections.Rejection
pub type Reason = eligibility.Reason
pub type Return = accounts.Return
pub type Refusal = refusals.Refusal

pub type Cents = amounts.Cents
pub type Quantity = amounts.Quantity
pub type Count = amounts.Count
pub type PacksInStock = stock.PacksInStock
pub type Days = policy.Days
pub type Percent = policy.Percent
