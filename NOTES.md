# Notes

## Open questions
None.

## Rules that must always hold
The drop is the difference plus its bonus, here and below.

1. An offer counts only if it was in stock, within the window and open to that buyer at that quantity, and the policy doesn't exclude it.
2. The buyer gets the cheapest offer that counts, and its seller would have sold just the packs that are priced.
3. A repeated claim pays only the further drop, so claiming early and again later pays each line just as much as waiting. This holds of any claims with no return of that order's product between them.
4. Claims with their bonuses, returns and other refunds never give back more on a line than was paid for it. Once every pack is back, with no shortfall, they total exactly that.
5. What an order's lines are said to have cost adds up to what the buyer paid, so no coupon is refunded as cash.
6. Every cheaper-looking offer that wasn't used comes with a true reason. No false reason is given, and no other offer is listed.
7. A decision's `paid_cents`, `cost` and `already_refunded_cents` are those of the claimed line's kept packs, its `best`, `rejected` and `bonus_cents` are the joint purchase's, and they agree with its refund.
8. However often and in whatever order alike lines are claimed, those claims never pay more in all than the largest joint drop that any of them found. This too holds of any claims with no return of that order's product between them.
9. A line with none alike is priced alone, and its share is the whole drop.
10. A claim counts only kept packs, on its own line and on the others. A line with nothing kept is in no joint purchase.
11. A return pays its value, less the part of it that was refunded before, and changes no other line's cost or refunds. A shortfall on an earlier return is never paid later.
12. Listing one run's payouts and returns, in order, in the next run's `refunds` gives the same answers as one long run.
13. With no bonus in the policy, the drop is just the difference, and no decision has `bonus_cents`.
14. A bonus never changes which offer is best, which are rejected and why, or whether a claim is refused.
15. Where there's no difference, there's no bonus.
16. Without a price per unit below the joint purchase's average, a refund is never more than the order's delivery charge and the bonus on that.

## Other rules
- A window starts at the moment of purchase, and a day is 24 hours. A window, an offer and the time to claim each include their start and not their end.
- An offer that has since ended or sold out still counts, if it was usable at any moment in the window up to the claim.
- An offer has to cover the whole quantity. Offers aren't combined.
- Packs are whole, and a buyer can't add packs to reach a minimum or free delivery.
- Delivery is part of what was paid, so a rival's free delivery can earn a refund even at a higher shelf price.
- The buyer's coupon doesn't apply to the later offer.
- An offer that was already running at the purchase counts.
- No offer counts in a window of 0 days, though a claim in the grace days is still decided.
- A refund without `packs` is only money. It counts against its line's claims and returns, and the packs still count, even on a line that was refunded in full.
- Claims and returns take effect in the order listed, whatever their times. So a claim that's listed after a return counts only the kept packs, even if it's dated earlier.
- An order's coupon and delivery are shared by the lines' values after their own coupons. Odd cents go to the largest remainders, then to the earlier line. If every line is free, they share equally.
- An offer looks cheaper if its price per unit is below the joint purchase's average shelf price per unit, or its delivered total is below what was paid.
- Of two equally cheap offers, the one listed first is the best.
- The best offer's `packs` cover the joint purchase. Its `available_at` is the first moment that counts at which it had stock for the order's total of the product.
- The bonus stops where the drop reaches what was paid for the joint purchase, and `bonus_cents` is the amount after that cut.
- A claim uses the bonus of the policy that it's judged under. So if the bonus is raised, a repeated claim pays the extra.
- Money is never taken back, even if the kept packs wouldn't have earned a drop that was paid.
- Ids and names match exactly, including case. An offer's empty list of regions or groups admits nobody.
- An unknown JSON field, a repeated id, or an order whose cents or units don't fit in 64 bits is bad input.
