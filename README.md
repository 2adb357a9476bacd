# Price Drop Promises

A library that decides refunds under a store's promise to match later price drops, and a small command that drives it. For each claim it gives the best offer that the buyer could really have used, the refund still due, and why cheaper-looking offers failed.

    paid   = shelf price - coupons + delivery    (an order's coupon and delivery are shared among its lines)
    offer  = the whole packs that cover what was bought + its delivery
    refund = paid - the best offer - earlier refunds, or 0 if that's negative

NOTES.md has the choices that the spec left open.

## The command

    stet build
    tmp/main --pretty examples/coffee.json

It reads one JSON document, from a file or standard input, and prints a JSON answer for each claim, in order. Without `--pretty`, each is one line. In the example, the first claim is paid 150 cents, the second a further 391 once a rival restocks, and the third is too late.

The command saves nothing, so **list what earlier runs paid in `refunds`**. It exits with 1 for bad input, having decided nothing, 2 for a wrong option or an unreadable file, and 3 if output was lost.

### Input
Start from [examples/coffee.json](examples/coffee.json). Fields in brackets are optional. Money is in whole cents, and times are RFC 3339. Give all of a product's pack sizes in one unit, such as grams.

| Part | Fields |
|-|-|
| `policy` | `window_days`, [`category_window_days`, as in `{"food": 2}`], [`grace_days` to claim after the window], [`excluded_products`], [`excluded_categories`], [`excluded_sellers`], [`excluded_labels`] |
| `orders` | `id`, `buyer` with `region` and [`groups`], `placed_at`, `lines`, [`coupon_cents`], [`delivery_cents`] |
| their `lines` | `id`, `product`, `category`, `pack_size`, `packs`, `price_cents` per pack, [`coupon_cents` off the whole line] |
| `offers` | `id`, `product`, `seller`, `pack_size`, `price_cents` per pack, `delivery`, `starts_at`, [`ends_at`], `stock`, [`min_packs`], [`max_packs`], [`regions`], [`groups`], [`labels`] |
| their `delivery` | `"free"`; `{"charged": {"cents": 499}}` with [`free_from_cents`]; or `"as_ordered"`, for the store's own offers that would have come in the same parcel |
| their `stock` | A list of `at` and `packs`, in order of time. Each level holds until the next, and there's none before the first. |
| [`refunds`] | `order`, `line`, `cents` |
| `claims` | `order`, `line`, `at` |

### Answers
A claim is either `refused`, as `unknown_line`, `excluded_goods`, `before_purchase` or `too_late`, or it gets a `decision`. That has `refund_cents`, what was paid and refunded before, `best` if an offer that counts beats what was paid, and `rejected`, which gives these reasons:

| Reason | The offer |
|-|-|
| `excluded_seller`, `excluded_label` | is excluded by the policy |
| `other_region`, `not_in_group` | wasn't open to this buyer |
| `below_minimum`, `above_limit` | wasn't open at this quantity |
| `ended_before_purchase`, `after_window`, `after_claim` | ended too soon, or started too late |
| `empty_window` | was already running, but the line's window is 0 days long |
| `out_of_stock` | never had enough packs at a time that counts |
| `pack_size` | saves nothing once whole packs are bought |
| `coupons` | doesn't beat the price after the buyer's coupons |
| `delivery` | saves nothing once it's delivered |
| `beaten` | counts, but the best is at least as cheap |

## The library
It's the modules in src/ other than main and batch. They read no files and no clock. Build an `Order`, `Offer`s and a `Policy` with the fields above, and then:

```stet
import ./history { History }
import ./ledger { Ledger, LineId }
import ./offers { Offer }
import ./orders { Order }
import ./policy { Policy }

pub fn refund_due(order: Order, offers: [Offer], now: Moment) -> Int {
  var ledger = Ledger.new()
  ledger.add_order(order)
  line = LineId { order: order.id, line: "1" }
  ledger.record_refund(line, 150)  // This was paid before.
  ledger.settle(line, now, Policy { window_days: 14 }, History.new(offers)).refund_cents
}
```
`settle` records the refund in the ledger, and `preview` gives the same decision without recording it. Build a new `History` when the offers change.

## What's proved, and what's tested
Proved of the library, for every input:
- The best offer was in stock, within the window, open to the buyer at that quantity and not excluded. No such offer for the product is cheaper, and one is found whenever any beats what was paid.
- A claim pays exactly the further drop, so the same claim made again pays nothing. The ledger never forgets a refund.
- Total refunds on a line never exceed the cents paid for it.
- If an order is accepted, the amounts worked out for its lines add up to what the buyer was charged.
- Every other offer that looks cheaper is listed with a reason.
- Settling a claim changes no other line, changes nothing if it's refused, and never panics.

Only tested, by examples and in part against a slow model:
- Which orders are accepted, each line's own quantities and shares, and filing them under the right line.
- An offer's delivered total, and whether it looks cheaper.
- The length of a window, the deadline for claims, and which goods are excluded.
- Which reasons an offer is given, and the other details in an answer.
- The command and its JSON. It decides 200,000 claims over 100,000 offers in about a second.

Numbers' ranges, an offer's dates and limits, and the order of its stock levels are checked at run time. Bad JSON is refused, and building such a value in code panics.
