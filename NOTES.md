# Notes

## Rules that must always hold
README.md explains the terms. The drop is the difference plus its bonus.

1. An offer counts only if it was in stock, within the window and open to that buyer at that quantity, and the policy doesn't exclude it.
2. The buyer gets the cheapest offer that counts, and its seller would have sold just the packs that are priced.
3. Every cheaper-looking offer that wasn't used comes with a true reason. No false reason is given, and no other offer is listed.
4. A drop is paid once, so long as none of that order's product is returned between the claims. Claiming early and again later pays a line just as much as waiting, and claims on alike lines never pay more in all than the largest drop that any of them found.
5. Claims with their bonuses, returns and other refunds never give back more on a line than was paid for it. Once every pack is back, with no shortfall, they total exactly that.
6. What an order's lines are said to have cost adds up to what the buyer paid, so no coupon is refunded as cash.
7. Without a price per unit below the joint purchase's average, a refund is never more than the order's delivery charge and the bonus on that.
8. A claim counts only kept packs, on its own line and on the others, and the figures in its decision agree with its refund.
9. A bonus needs a difference and a policy that offers one. It never changes which offer is best, which are rejected and why, or whether a claim is refused.
10. A return pays its value, less the part of it that was refunded before, and changes no other line's cost or refunds. A shortfall on an earlier return is never paid later.
11. Listing one run's payouts and returns, in order, in the next run's `refunds` gives the same answers as one long run.

## Other rules
- A day is 24 hours. A window, an offer and the time to claim each include their start and not their end.
- No offer counts in a window of 0 days, though a claim in the grace days is still decided.
- An offer has to cover the whole quantity. Offers aren't combined, and a buyer can't add packs to reach a minimum or free delivery.
- The buyer's coupon doesn't apply to the later offer.
- An order's coupon and delivery are shared by the lines' values after their own coupons. Odd cents go to the largest remainders, then to the earlier line. If every line is free, they share equally.
- An offer looks cheaper if its price per unit is below the joint purchase's average shelf price per unit, or its delivered total is below what was paid.
- The best offer's `available_at` is the first moment that counts at which it had stock for the order's total of the product.
- A claim uses the bonus of the policy that it's judged under. So if the bonus is raised, a repeated claim pays the extra.
- Ids and names match exactly, including case. An offer's empty list of regions or groups admits nobody.
- An unknown JSON field, a repeated id, or an order whose cents or units don't fit in 64 bits is bad input.
