# Notes

## Open questions
SPEC.md is silent on these. Each has the answer that the program gives today.
- **Is a larger pack prorated?** No. An offer costs the whole packs that cover what was bought, since nobody can buy part of one. So a drum of 1,000 with a low unit price doesn't beat a box of 10.
- **Is delivery part of "the cents paid" for a line?** Yes. Both sides are compared as delivered, so a rival's free delivery can earn a refund at the same shelf price, or a higher one. It refunds the line's share even if the rest of the order would have cost just as much to deliver. The alternative is to refund goods only.
- **Would the buyer's coupon have applied to the later offer too?** No. The offer has to beat the price after coupons.
- **What is "that quantity" when an order has one product on several lines?** Each line is priced alone, so it has to reach a minimum alone. Limits and stock are tested against the order's total, so that splitting a line can't get around them. This can cost the buyer: two lines of 2 boxes miss a minimum of 4 that one line of 4 would meet, and a free sample counts toward a limit. The alternative is to price those lines together, and share one refund among them. Separate orders are judged separately.
- **May a buyer add packs to reach a minimum or free delivery?** No, since the offer has to be open "at that quantity". So 3 boxes at $1, with a minimum of 3, don't beat 2 at $10. The alternative is to price the extra packs.
- **What does a partial return do to a claim?** Its refund counts against the claim, like any other, and the whole quantity is still compared. So a buyer who returns one of two $10 boxes gets nothing when the price falls to $8. The alternative is to record the returned packs, and pay $2 on the one that was kept.
- **Does an offer count if it was already running at the purchase?** Yes, though its price never dropped. The alternative is to count only those that start later.
- **What does a window of 0 days mean?** No offer counts, though a claim in the grace days is still decided. An offer that was already running is rejected as `empty_window`.

## Rules that must always hold
1. An offer counts only if it was in stock, within the window and open to that buyer at that quantity, and the policy doesn't exclude it.
2. The buyer gets the cheapest offer that counts, and its seller would have sold just the packs that are priced.
3. A repeated claim pays only the further drop.
4. Total refunds on a line never exceed the cents paid for it.
5. What an order's lines are said to have cost adds up to what the buyer paid, so no coupon is refunded as cash.
6. Every cheaper-looking offer that wasn't used comes with a true reason. No false reason is given, and no other offer is listed.
7. The figures in a decision are the claimed line's own, and agree with its refund.

## Other rules
- A window starts at the moment of purchase, and a day is 24 hours. A window, an offer and the time to claim each include their start and not their end.
- An offer that has since ended or sold out still counts, if it was usable at any moment in the window up to the claim.
- An offer has to cover the whole quantity. Offers aren't combined.
- An offer's delivery charge and its free-delivery threshold apply to the claimed line alone.
- An order's coupon and delivery are shared by the lines' values after their own coupons. Odd cents go to the largest remainders, then to the earlier line. If every line is free, they share equally.
- An offer looks cheaper if its price per unit is below the line's shelf price per unit, or its delivered total is below what was paid.
- Of two equally cheap offers, the one listed first is the best.
- The best offer's `packs` cover the claimed line alone. Its `available_at` is the first moment that counts at which it had stock for the order's total of the product.
- Money is never taken back.
- Ids and names match exactly, including case. An offer's empty list of regions or groups admits nobody.
- An unknown JSON field, a repeated id, or an order whose cents or units don't fit in 64 bits is bad input.
