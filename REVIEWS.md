# Reviews

## 2027-01-08, after the bonus (80c82c9)
No wrong amount, panic or lost refund was found. There's one bug, of speed.

### What was tried
- 100,000 random claims and returns, against a model in Python of README.md's and NOTES.md's rules. They had alike lines, coupons, earlier refunds and returns, every term of an offer, bonuses up to 100% and prices up to 5 × 10^16. Every whole answer matched, and no line passed its cap.
- The edges of windows, odd time zones, years 0 and 9999, the largest 64-bit amounts, and ids with control characters.
- Repeated keys, a document given twice or cut short, bad UTF-8, bad bonuses, a link, a folder, and the command's own output as its input.
- The library from another project: 1,000 tied offers, previews against settlements, and a bonus that's raised and then lowered.
- Large inputs. A return and a claim on each of 500,000 alike lines take about a second.

### Bugs
**1. A long list of exclusions turns a one-second run into nearly two minutes.**
- **Input.** There are 200,000 orders, each of 4 packs at 1000 of one of 10,000 products, with a claim on each in the window. Each product has ten offers at 891 to 900, from `seller-500000` to `seller-500009`, all in stock with free delivery. `excluded_sellers` has the 20,000 names `seller-100000` to `seller-119999`, none of which has an offer.
- **Right answer.** The same answers as with no exclusions, in about the same time, which is 1.0 s. The batch is the size that README.md quotes. A store that won't match a marketplace's sellers has to list each one, or label all their offers.
- **What it did.** It took 109 s. With names of mixed lengths and only half of the offers cheaper, it took 43 s. With one offer for each product, 100,000 `excluded_products` took 45 s, against 0.7 s without them.

### For the owner to decide
README.md or NOTES.md names each of these gaps, so they aren't counted as bugs. Each was run, and could cost the store or a buyer. Amounts are cents.

1. **A buyer can keep a bulk price on one pack.** Buy 10 at 1000, claim against 500 with a minimum of 10 and a bonus of 10%, and return 9. That pays 5500 and 4050, so the last pack costs 450. Returning first leaves it at 1000. Should a return take back a drop that the kept packs wouldn't have earned?
2. **A buyer can keep a price that nobody offered.** Buy alike lines of one pack at 2000 and one at 1000, claim both against an offer of 1000, and return the dear one. The other keeps its share of 333, so it costs 667.
3. **A return that's listed twice is paid twice,** while packs remain. The same entry twice, for 1 of 4 packs at 1000, pays 1000 and 1000. And a claim is paid again in the next run if its payout is left out of `refunds`. Should entries have ids?
4. **A claim can pay, with a bonus, where no price fell.** One pack at 1000 with delivery of 500 gets 550 from an offer of 1000 with free delivery that began 50 days before the purchase. It gets 330 from an offer of 1200.
5. **The bonus can be less than advertised.** A fall from 1000 to 50 at 10% pays 1000, where the ticket's formula gives 1045. This is the open question in NOTES.md.
6. **An offer that lasted one second counts in full.** A price of 1 on packs bought at 1000 refunds 3996 of 4000. Should a pricing mistake count, if nobody labelled it?
7. **Other pack sizes count against a buyer, but never for them.** With a 100 g bag and a 1000 g bag on the order, an offer of 100 g bags with a limit of 5 is `above_limit` for the small bag. One with a minimum of 11 is `below_minimum` for both, though 11 is just what the order needs.
8. **The order's other goods don't earn free delivery.** An order has tea at 1000 and 5000 of mugs, delivered free. Tea at 800, with delivery of 499 that's free from 3500, pays nothing.
9. **An offer that covers only part of the quantity pays nothing.** Four packs at 1000 get 0 from an offer of 500 with a limit of 3.
10. **A refund without `packs` is only money.** Goodwill of 800 cancels a later drop of 800. And a line that was refunded in full still helps an alike line to reach a minimum.
11. **The order of the list decides, and not the times.** A claim dated day 5 is refused as `all_returned` if it's listed after a full return dated day 9.
12. **An exclusion in the wrong case does nothing, with no warning.** With `clearance` excluded, an offer labelled `Clearance` is paid.
13. **Old offers are read and listed on every claim.** With a year of hourly prices for one product, half of them cheaper, 10,000 claims print 3 GB of rejections. With none cheaper, 200,000 claims take 17 s.
