# Price Drop Promises

A library that decides refunds under a store's promise to match later price drops, and a small command that drives it. For each claim it gives the best offer that the buyer could really have used, the refund still due, and why cheaper-looking offers failed. It also works out what a return is worth.

    paid       = shelf price - coupons + delivery    (an order's coupon and delivery are shared among its lines)
    offer      = the whole packs that cover what was bought + its delivery
    difference = paid for the line and those alike to it - the best offer for them all, or 0 if there's none
    bonus      = difference × bonus_percent ÷ 100, rounded down, but at most paid for them all - difference
    drop       = difference + bonus
    share      = drop × paid for the line ÷ paid for them all, rounded down
    refund     = share - the line's earlier refunds, or 0 if that's negative

Lines are **alike** if they have the same order, product, category and pack size, whatever their prices and coupons. A claim names one line, but offers are judged against that line and all those alike to it, claimed or not, as one **joint purchase**. Their units, shelf prices, coupons and delivery shares are added up, and whole packs, the minimum, free delivery, what looks cheaper and the reasons all go by those sums. An offer's delivery charge is paid once, and `as_ordered` costs the sum of their shares.

A claim pays only its own line, and no other line's refunds affect it. Shares are **rounded down**, and the odd cents aren't paid: three equal lines get 333 each from a drop of 1000. A line with none alike has the whole drop as its share.

**Lines that differ in pack size or category stay apart,** so a small bag's units aren't priced into a claim on a large one. An offer's limit and its stock still have to cover the order's total of the product.

NOTES.md has the choices that the spec left open.

## The bonus
To promise "we refund the difference, and 10% of it on top", set the policy's `bonus_percent` to 10. It's a whole number from 0 to 100, and 0 if left out. Four boxes that fall from 1000 to 800 then earn 880. The bonus is worked out once for the joint purchase, on a difference that includes any saving on delivery, and is shared as part of the drop. Once paid, it's a refund like any other, for later claims and for returns.

**The bonus stops at what was paid.** If a box falls from 1000 to 50, its bonus is 50 and not 95, so the claim pays 1000.

## Returns

    kept   = the line's original shelf price, coupons and delivery, each × packs kept ÷ packs bought, rounded down
    P, R   = what the kept packs cost just before the return, and the refunds on them
    value  = how much P falls
    refund = value × (P - R) ÷ P, rounded down, or 0 if P is 0

The rest of the value was refunded before, and comes off R. The store has already accepted the goods, so windows, exclusions and offers don't matter, and no other line's cost or refunds change.

After a return, **only kept packs count** in a claim: in its own figures, its joint purchase, and the order's total for limits and stock. It pays the line's share less R, and adds that to R. A line with nothing kept leaves its joint purchase. The window still runs from the purchase.

**Money is never taken back, even if the kept packs wouldn't have earned a drop that was paid.** Someone who buys four boxes at 1000 gets 1200 from an offer of 700 with a minimum of four. If they then return one, they get 700 for it and keep 900 on the other three, which are below that minimum.

An **earlier return** is given with what was really paid for it. P and R change as above, and any cents beyond what was due are added to R. A shortfall, such as a restocking fee, is never paid later. A refund without packs is only money: it's added to R, and its packs still count. R stops at P.

**If you give a fee back, raise the earlier return's own entry, and don't list a new refund.** A refund without `packs` can't be told from goodwill, so it's taken off what the kept packs get later, with no warning. Say that one of four boxes at 1000 came back for 800, after a restocking fee of 200 that you later gave back. If `refunds` has the return for 800 and then 200, returning the other three pays 2800, and the buyer gets 3800 of their 4000. If it has just the return, for 1000, that pays 3000. A `Ledger` can't amend a return, so build it again with the raised amount.

## The command

    stet build src/price-drop/main.stet -o tmp/price-drop
    tmp/price-drop --pretty examples/coffee.json

It reads one JSON document, from a file or standard input, and prints a JSON answer for each claim or return. They take effect in the order listed, whatever their times. Without `--pretty`, each is one line. In the example, the first claim is paid 150 cents, the second a further 391 once a rival restocks, and the third is too late.

The command saves nothing, so **list what earlier runs paid in `refunds`, in order,** with `packs` for each return, even one that paid nothing. It exits with 1 for bad input, having decided nothing, 2 for a wrong option or an unreadable file, 3 if output couldn't be written, and 141 if its reader went away.

### Input
Start from [examples/coffee.json](examples/coffee.json). Fields in brackets are optional. Money is in whole cents, and times are RFC 3339. Give all of a product's pack sizes in one unit, such as grams.

| Part | Fields |
|-|-|
| `policy` | `window_days`, [`category_window_days`, as in `{"food": 2}`], [`grace_days` to claim after the window], [`bonus_percent`], [`excluded_products`], [`excluded_categories`], [`excluded_sellers`], [`excluded_labels`] |
| `orders` | `id`, `buyer` with `region` and [`groups`], `placed_at`, `lines`, [`coupon_cents`], [`delivery_cents`] |
| their `lines` | `id`, `product`, `category`, `pack_size`, `packs`, `price_cents` per pack, [`coupon_cents` off the whole line] |
| `offers` | `id`, `product`, `seller`, `pack_size`, `price_cents` per pack, `delivery`, `starts_at`, [`ends_at`], `stock`, [`min_packs`], [`max_packs`], [`regions`], [`groups`], [`labels`] |
| their `delivery` | `"free"`; `{"charged": {"cents": 499}}` with [`free_from_cents`]; or `"as_ordered"`, for the store's own offers that would have come in the same parcel |
| their `stock` | A list of `at` and `packs`, in order of time. Each level holds until the next, and there's none before the first. |
| [`refunds`] | `order`, `line`, `cents`, [`packs`, for an earlier return]. It's bad input to list more packs than are kept, or more cents in all than were paid for the line. |
| `claims` | `order`, `line`, `at`, [`return_packs`, which makes it a return] |

### Answers
A return is either `refused`, as `unknown_line`, `before_purchase` or `too_many_packs`, or it gets `returned`, with `refund_cents`, `value_cents` and `kept_packs`.

A claim is either `refused`, as `unknown_line`, `excluded_goods`, `before_purchase`, `too_late` or `all_returned`, or it gets a `decision`. That has `refund_cents`, and the `paid_cents`, `cost` and `already_refunded_cents` of the line's own kept packs. It has `kept_packs` if that line has had a return. Where two or more lines are alike it also has `together`, with `lines` (how many), `paid_cents` (for them all) and `share_cents` (this line's share).

The rest describes the joint purchase: `bonus_cents`, if `bonus_percent` is above 0, which is the whole bonus whatever was refunded before; `best`, if an offer that counts beats what was paid; and `rejected`, which gives these reasons:

| Reason | The offer |
|-|-|
| `excluded_seller`, `excluded_label` | is excluded by the policy |
| `other_region`, `not_in_group` | wasn't open to this buyer |
| `below_minimum`, `above_limit` | needs more packs than the joint purchase does, or allows fewer than the whole order needs |
| `ended_before_purchase`, `after_window`, `after_claim` | ended too soon, or started too late |
| `empty_window` | was already running, but the line's window is 0 days long |
| `out_of_stock` | never had enough packs at a time that counts |
| `pack_size` | saves nothing once whole packs are bought |
| `coupons` | doesn't beat the price after the buyer's coupons |
| `delivery` | saves nothing once it's delivered |
| `beaten` | counts, but the best is at least as cheap |

## The library
Add it to your project with `stet add DIR shop/price_drop`, where DIR is this folder. [price_drop.stet](price_drop.stet) lists its types. It reads no files and no clock. Build an `Order`, `Offer`s and a `Policy` with the fields above, and then:

```stet
import shop/price_drop { History, Ledger, LineId, Offer, Order, Policy }

pub fn refund_due(order: Order, offers: [Offer], now: Moment) -> Int {
  var ledger = Ledger.new()
  ledger.add_order(order)
  line = LineId { order: order.id, line: "1" }
  ledger.record_refund(line, 150)  // This was paid before.
  ledger.settle(line, now, Policy { window_days: 14 }, History.new(offers)).refund_cents
}
```
`settle` records the refund in the ledger, and `preview` gives the same decision without recording it. Build a new `History` when the offers change.

Stock and lists of names are indexed as they're built, so build a `Policy` once, and not for each claim.

| Field | Write | Read the list back as |
|-|-|-|
| An offer's `stock` | `StockHistory([StockLevel { at, packs }])` | `stock.levels` |
| `regions`, `groups`, `labels` and the four exclusions | `Names(["north", "south"])`, or `Names()` for an empty one | `regions.list`, or ask `regions.has(name)` |

Neither can be edited in place, so build a new one. In JSON they're plain lists, and even `json.decode` takes only `[]`, and not `null`, for an empty one. A value that holds `Names`, such as a `Buyer`, can't be a Map's key.

`settle_return(line, packs, now)` and `preview_return` do the same for a return, and `record_return(line, packs, cents)` records an earlier one. In `ledger.accounts`, a line's `purchase` stays as it was at the checkout, `refunded_cents` is all that it has been given back, and `kept` has its kept packs, their cost and R. `kept_purchase(line)` gives the purchase that a claim is now judged as. An order's purchases share their `buyer`, as a `Frozen<Buyer>`. Read its fields directly, or all of it as `buyer.value`.

## What's proved, and what's tested
Proved of the library's `Ledger` and `History`, for every input:
- **Orders.** An order is accepted exactly if its id is new, it has lines with different ids, its goods cover its coupons, and its cents and units fit in 64 bits. Each line is filed under its own id, with its own product, category, units and price, and with shares of the order's coupon and delivery that are less than a cent from exact.
- **Joint purchases.** A line's joint purchase adds up the units, shelf prices, coupons and delivery shares of the kept packs on exactly the lines alike to it, and counts the lines that have any. With none alike, it's just that line's. The order's total of a product counts only kept packs too. Until some of an order's product is returned, its lines are judged just as they were bought.
- **The cap.** Claims, returns and other refunds never give back more on a line than was paid for it. Once every pack is back, with no shortfall, they total exactly that. What was paid for an order's lines adds up to what the buyer was charged. The ledger never forgets a refund or a return.
- **Returns.** A return's value and refund, what the kept packs cost and the refunds on them are exactly as under Returns above, for earlier returns and refunds too. No claim or return pays an earlier shortfall. An earlier return is accepted exactly if its line is known, its packs are still kept and it stays within the cap.
- **One run or several.** Recording a run's payouts and returns in order is always accepted, and leaves the very same ledger as the run did.
- **Refusals.** A claim is refused exactly if its line is unknown, its goods are excluded, it comes before the purchase or after the window and the grace days, or nothing is kept. A return is refused exactly if its line is unknown, it comes before the purchase, or it has more packs than are kept. The first of those is the one named. A window is as long as the policy says for the line's category, up to about 36,000 years.
- **An offer counts** exactly if it's for the line's product, open to the buyer and not excluded, and was advertised and in stock at some moment in the window, up to the claim. The joint purchase has to reach its minimum. Its limit and its stock have to cover all that's kept of the product on the order, even on lines that aren't alike. This goes by the stock levels and names that were given, however brief a level or long a list, so their indexes change no answer.
- **The best offer** is the cheapest that counts, and a tie goes to the first. There is one exactly if an offer that counts beats what was paid for the joint purchase. Its total is the whole packs that cover the joint purchase, plus its delivery for those packs.
- **The refund** is exactly the line's share of the joint drop, rounded down, less the earlier refunds on its kept packs, or 0. If no offer's price per unit is below the joint purchase's average shelf price, a refund is never more than the order's delivery charge and the bonus on that.
- **Claiming again.** The same claim, with the same time, pays nothing the second time. Claiming early and again before it's too late pays as much in all as waiting, if the line gets no other refund in between. Both rules need the offers and the policy to stay the same.
- **The bonus** is exactly as in the formula at the top, so it's 0 where there's no difference, and with no bonus in the policy the drop is just the difference. A decision has `bonus_cents` exactly if `bonus_percent` is above 0. From the same ledger, a claim with a bonus gets the same refusal, or the same `best` and `rejected`, as it would without, and never a smaller refund. The rules on the cap, the refund and the drop all include the bonus.
- **Alike lines share one drop.** However often and in whatever order they're claimed, those claims never pay more in all than the largest joint drop that any of them found, even if the offers, the policy or its bonus change.
- **A decision's figures** are the kept packs', the joint purchase's and the best offer's own, their parts add up, and the formula above gives the refund from them. It has `together` exactly if two or more alike lines have packs kept, and `kept_packs` exactly if its own line has had a return.
- **Rejections.** The offers listed are exactly the product's others that look cheaper than the joint purchase. Each has its true total and at least one reason, and every reason is true. An exclusion, region, group, minimum or limit that rules an offer out is always given.
- **Safety.** Adding an order, or recording or settling a refund, a claim or a return, changes no other line's account, and changes nothing if it's refused. Neither they nor building a history can panic, unless memory runs out.

The rules on claiming again and on sharing one drop hold only while none of that product is returned from the order between the claims. A return never takes a drop back, so the kept packs can end up cheaper than any offer.

The proofs stop at the library's calls, and take the orders, offers, earlier refunds and times that it's given as true. So a return that's given twice counts as two, and a payout that's left out of the next run can be paid again.

Only tested:
- Which lines get the odd cents of a coupon or a delivery charge.
- The order of an offer's reasons, that none is repeated, and that one about its timing or its price is given when it has other reasons too.
- Which error a refused order, history, or earlier refund or return gets.
- The command and its JSON, including that it passes each refund, claim and return to the right line.
- Speed, as described below.

Whole answers are also compared with a slow model (src/model.tests), over runs of claims, returns and refunds on orders of up to four lines. Another test there spreads a purchase over several lines, and checks that only the odd cents change.

Numbers' ranges, an offer's dates and limits, and the order of its stock levels are checked at run time. Bad JSON is refused, and building such a value in code panics.

## Speed
It decides 200,000 claims over 10,000 products with ten offers each in about a second, and a return and a claim on each of 100,000 alike lines in less. Each of these takes at most about twice as long as a short list does:
- a stock level for every minute of the window, on each of a product's ten offers
- 30,000 postal codes as the regions or groups of each of those offers
- 20,000 excluded sellers, labels or categories, or 100,000 excluded products
- a buyer in 1,000 groups, on an order of 20,000 lines, which also takes about the same memory

Beyond the time and memory to read the input, these costs remain:
- Each claim reads all of its product's offers, even old ones.
- To compare an offer's groups with the buyer's, or its labels with the excluded ones, a claim reads the shorter list. So it's slow if both are long: with every buyer in 100 groups that none of the offers' 30,000 match, 200,000 claims take about ten seconds.
- Each line keeps its own copy of the order's id.
