// The numbers that orders, offers and refunds are made of.
import decimal

pub type Cents = Int where it >= 0

// A number of packs, or of a product's units. Each product has one unit, such as a gram or a sheet.
pub type Quantity = Int where it >= 1

// Shares an amount out in proportion to the weights, or equally if they're all zero.
pub fn share_out(amount: Cents, weights: [Int]) -> List<Int> {
  require not weights.is_empty(), weights.all(weight => weight >= 0)
  claim result.size == weights.size and result.sum() == amount
  claim every share in result { share >= 0 }

  // A coupon never takes more off a line than the line is worth.
  claim if amount <= weights.sum() {
    every at in 0..weights.size { result[at] <= weights[at] }
  }

  decimal.split_by_weights(amount, weights)
    else decimal.split_by_weights(amount, List.filled(weights.size, 1))
    else panic("equal weights are positive")
}

expect share_out(100, [3, 0, 1]) == [75, 0, 25]
expect share_out(100, [1, 1, 1]) == [34, 33, 33]
expect share_out(5, [0, 0]) == [3, 2]
