# Reviews
Bugs 1 to 3 and gap 22 have since been mended. The owner has kept today's answers to the other gaps.

## 2027-01-08, after the bonus (80c82c9)
No wrong amount, panic or lost refund was found. There's one bug, of speed.

### What was tried
- 100,000 random claims and returns, against a model in Python of README.md's and NOTES.md's rules. They had alike lines, coupons, earlier refunds and returns, every term of an offer, bonuses up to 100% and prices up to 5 × 10^16. Every whole answer matched, and no line passed its cap.
- The edges of windows, odd time zones, years 0 and 9999, the largest 64-bit amounts, and ids with control characters.
- Repeated keys, a document given twice or cut short, bad UTF-8, bad bonuses, a link, a folder, and the command's own output as its input.
- The library from another project: 1,000 tied offers, previews against settlements, and a bonus that's raised and then lowered.
- Large inputs. A return and a claim on each of 500,000 alike lines take about a second.

### Bugs
**1. A long list of exclusions turns a one-second run into nearly two minutes.**
- **Input.** There are 200,000 orders, each of 4 packs at 1000 of one of 10,000 products, with a claim on each in the window. Each product has ten offers at 891 to 900, from `seller-500000` to `seller-500009`, all in stock with free delivery. `excluded_sellers` has the 20,000 names `seller-100000` to `seller-119999`, none of which has an offer.
- **Right answer.** The same answers as with no exclusions, in about the same time, which is 1.0 s. The batch is the size that README.md quotes. A store that won't match a marketplace's sellers has to list each one, or label all their offers.
- **What it did.** It took 109 s. With names of mixed lengths and only half of the offers cheaper, it took 43 s. With one offer for each product, 100,000 `excluded_products` took 45 s, against 0.7 s without them.

### For the owner to decide
README.md or NOTES.md names each of these gaps, so they aren't counted as bugs. Each was run, and could cost the store or a buyer. Amounts are cents.

1. **A buyer can keep a bulk price on one pack.** Buy 10 at 1000, claim against 500 with a minimum of 10 and a bonus of 10%, and return 9. That pays 5500 and 4050, so the last pack costs 450. Returning first leaves it at 1000. Should a return take back a drop that the kept packs wouldn't have earned?
2. **A buyer can keep a price that nobody offered.** Buy alike lines of one pack at 2000 and one at 1000, claim both against an offer of 1000, and return the dear one. The other keeps its share of 333, so it costs 667.
3. **A return that's listed twice is paid twice,** while packs remain. The same entry twice, for 1 of 4 packs at 1000, pays 1000 and 1000. And a claim is paid again in the next run if its payout is left out of `refunds`. Should entries have ids?
4. **A claim can pay, with a bonus, where no price fell.** One pack at 1000 with delivery of 500 gets 550 from an offer of 1000 with free delivery that began 50 days before the purchase. It gets 330 from an offer of 1200.
5. **The bonus can be less than advertised.** A fall from 1000 to 50 at 10% pays 1000, where the ticket's formula gives 1045. This is the open question in NOTES.md.
6. **An offer that lasted one second counts in full.** A price of 1 on packs bought at 1000 refunds 3996 of 4000. Should a pricing mistake count, if nobody labelled it?
7. **Other pack sizes count against a buyer, but never for them.** With a 100 g bag and a 1000 g bag on the order, an offer of 100 g bags with a limit of 5 is `above_limit` for the small bag. One with a minimum of 11 is `below_minimum` for both, though 11 is just what the order needs.
8. **The order's other goods don't earn free delivery.** An order has tea at 1000 and 5000 of mugs, delivered free. Tea at 800, with delivery of 499 that's free from 3500, pays nothing.
9. **An offer that covers only part of the quantity pays nothing.** Four packs at 1000 get 0 from an offer of 500 with a limit of 3.
10. **A refund without `packs` is only money.** Goodwill of 800 cancels a later drop of 800. And a line that was refunded in full still helps an alike line to reach a minimum.
11. **The order of the list decides, and not the times.** A claim dated day 5 is refused as `all_returned` if it's listed after a full return dated day 9.
12. **An exclusion in the wrong case does nothing, with no warning.** With `clearance` excluded, an offer labelled `Clearance` is paid.
13. **Old offers are read and listed on every claim.** With a year of hourly prices for one product, half of them cheaper, 10,000 claims print 3 GB of rejections. With none cheaper, 200,000 claims take 17 s.

## 2027-01-08, a second look at the same code (ba5cef9)
No wrong amount, panic or lost refund was found. There are two more bugs of speed. Bugs and gaps are numbered on from the review above, whose bug 1 hasn't been mended.

### What was tried
- 96,000 random claims and returns on 8,000 orders, with one thing changed at a time. Splitting them into ten runs of the command, with each run's payouts in `refunds`, gave the very same answers. Shuffling the offers, cutting each offer into two periods, and multiplying every pack size by 10^15 changed no refund. Returning all that was left brought every order's refunds to just what it was charged.
- Nulls, wrong forms of `delivery`, repeated keys in disguise, tied and unsorted stock levels, leap seconds, fractions of a microsecond, and `--pretty` on ids that look like JSON.
- A full disk, closed input and output, a slow writer and a slow reader, and an input file that's emptied or appended to during the run.
- The library from another project: the first and last `Moment` with the longest window, a copied ledger, an order and an offer that are edited after use, and an older history after a newer one.
- Large inputs that the last review left out. A coupon and delivery shared among 500,000 tied or sorted lines, 500,000 category windows, 500,000 earlier returns on one line, and 200,000 pack sizes of one product each take about a second or less. A 1.2 GB document of 6.2 million orders takes 14 s and about 6 GB.

### Bugs
Both inputs have 200,000 orders of one product, each of 4 packs at 1000 on day 0, with a claim on each on day 13 of a 14-day window. The product has ten offers at 891 to 900, with free delivery. README.md says that this many claims, with ten offers each, take about a second, and it names neither case as slow.

**2. Sold-out offers whose stock is read every minute turn a one-second run into nearly two minutes.**
- **Input.** The offers run from day 0, and are sold out throughout. Each one's `stock` has a level of 0 packs for every minute of the 14 days, which is 20,160 levels, as a feed that polls the sellers would give.
- **Right answer.** No refund, and ten rejections as `out_of_stock`, in about the time that it takes when each offer has a single level of 0, which is 1.1 s. The two say the same thing, and the file only grows from 52 MB to 61 MB. With 9 packs at each of those 20,160 levels, it takes 1.3 s.
- **What it did.** It took 116 s. With a level every five minutes, it took 20 s.

**3. So do offers with long lists of regions.**
- **Input.** The offers are in stock, and the store uses postal codes as regions. Each offer's `regions` has the 30,000 codes `10000` to `39999`, and each buyer's region is one of them, at random. `regions` is the only way to say where a seller delivers.
- **Right answer.** A refund of 436 on each claim, in about the time that it takes with no `regions`, which is 0.9 s. Every buyer is in every list, and the file only grows from 52 MB to 54 MB.
- **What it did.** It took 97 s, with nothing excluded by the policy. With just one such offer, it took 11 s.

### For the owner to decide
These follow from the rules in README.md or NOTES.md, so they aren't counted as bugs. Each was run. Amounts are cents, and the line is 4 packs at 1000 unless it says otherwise.

14. **Splitting an order gets round a limit, and round the stock.** An offer of 500 has a limit of 1, and one pack in stock. One order of four packs gets 0, but four orders of one pack get 500 each. Should a limit be for each buyer? Buyers have no id today.
15. **Listing `refunds` out of order costs the buyer, with no warning.** A claim paid 800, and then a return of 1 paid 800. Listed that way, returning the other three pays 2400. Listed the other way round, it pays 2200, since the first return looks 200 short. Entries in `refunds` have no times to check.
16. **A fee that's given back is charged again.** A return of 1 paid 800, after a restocking fee of 200, and the store later refunds the 200. Listed as it happened, that makes a claim against 800 pay 400 and not 600. Returning the other three instead pays 2800, so the buyer gets 3800 of 4000. The store has to know to change the first entry to 1000.
17. **A drop that staff paid on one line is partly paid again on an alike line.** Two lines have 2 packs each, the price falls to 800, and the whole 800 is in `refunds` under the first. A claim on the second pays 400, which makes 1200.
18. **One bad record stops everyone's claims.** An order has two different goods at 1000, and delivery of 500. An earlier return of one that paid 1500, with all the delivery, is more than that line's 1250, so the command exits with 1 and decides nothing. So does a refund on an order that's no longer listed. Should only that order's claims be refused?
19. **A rival's delivery is counted once for each product.** Tea and a mug were 1000 each, and one rival has both at 600 with delivery of 499. Both claims pay 0, though that basket would have cost 1699.
20. **An empty value can mean something else than was meant.** `"regions": []` or `"groups": []` admits nobody, so an export that writes those for "no restriction" has its offers rejected. An entry with `"return_packs": null` is taken as a claim, and paid 800 against an offer of 800.
21. **A change of the clocks can shorten the last day.** A purchase at noon on 25 October 2027 in Paris, with a 14-day window and no grace days, is `too_late` at 11:30 on 8 November.
22. **A buyer with many groups is costly on a long order.** One order of 20,000 lines, whose buyer is in 1,000 groups, is a 2 MB file and takes 1.4 GB of memory.
