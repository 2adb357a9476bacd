// The numbers that orders, offers and refunds are made of.
import decimal

pub type Cents = Int where it >= 0

// A number of packs, or of a product's units. Each product has one unit, such as a gram or a sheet.
pub type Quantity = Int where it >= 1

// A number of packs, units or lines that may be none at all.
pub type Count = Int where it >= 0

// Whether a share is less than a cent away from exactly `part / whole` of the amount.
pub spec fn is_share_of(share: Int, amount: Int, part: Int, whole: Int) -> Bool {
  (share - 1) * whole < amount * part < (share + 1) * whole
}

// Shares an amount out in proportion to the weights, or equally if they're all zero.
pub fn share_out(amount: Cents, weights: [Int]) -> List<Int> {
  require not weights.is_empty(), weights.all(weight => weight >= 0)
  claim result.size == weights.size and result.sum() == amount
  claim every share in result { share >= 0 }
  claim every at in 0..weights.size {
    if weights.sum() > 0 {
      is_share_of(result[at], amount, weights[at], weights.sum())
    } else {
      is_share_of(result[at], amount, 1, weights.size)
    }
  }

  // A coupon never takes more off a line than the line is worth.
  claim if amount <= weights.sum() {
    every at in 0..weights.size { result[at] <= weights[at] }
  }

  decimal.split_by_weights(amount, weights)
    else decimal.split_by_weights(amount, List.filled(weights.size, 1))
    else panic("equal weights are positive")
}

expect share_out(100, [3, 0, 1]) == [75, 0, 25]
expect share_out(100, [1, 1, 1]) == [34, 33, 33]
expect share_out(5, [0, 0]) == [3, 2]
