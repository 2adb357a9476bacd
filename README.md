# Price Drop Promises

Some stores promise to refund the difference if a purchase gets cheaper soon afterward. This library, and the small command that drives it, decide those refunds. You give it the orders, the advertised offers and the store's policy. For each claim it finds the best offer that the buyer could really have used, works out the refund that's still due, and says why cheaper-looking offers failed. It also works out what a return is worth.

## Deciding a claim
Build the command, and give it a JSON file:

```sh
stet build src/price-drop/main.stet -o tmp/price-drop
tmp/price-drop --pretty examples/tea.json
```

Money is always in whole cents. In [examples/tea.json](examples/tea.json), a buyer pays 1000 each for four packs of tea, a rival then sells them for 800, and the buyer makes a claim:

```json
{
  "policy": {"window_days": 14},
  "orders": [{
    "id": "A", "buyer": {"region": "north"}, "placed_at": "2027-01-01T00:00:00Z",
    "lines": [{"id": "1", "product": "tea", "category": "food",
               "pack_size": 1, "packs": 4, "price_cents": 1000}]
  }],
  "offers": [{
    "id": "sale", "product": "tea", "seller": "rival", "pack_size": 1, "price_cents": 800,
    "delivery": "free", "starts_at": "2027-01-02T00:00:00Z",
    "stock": [{"at": "2027-01-02T00:00:00Z", "packs": 50}]
  }],
  "claims": [{"order": "A", "line": "1", "at": "2027-01-06T00:00:00Z"}]
}
```

The command prints that the store owes 800:

```text
{
  "order": "A",
  "line": "1",
  "at": "2027-01-06T00:00:00.000Z",
  "decision": {
    "refund_cents": 800,
    "already_refunded_cents": 0,
    "paid_cents": 4000,
    "cost": {
      "shelf_cents": 4000,
      "coupon_cents": 0,
      "delivery_cents": 0
    },
    "best": {
      "offer": "sale",
      "seller": "rival",
      "available_at": "2027-01-02T00:00:00.000Z",
      "packs": 4,
      "pack_size": 1,
      "goods_cents": 3200,
      "delivery_cents": 0,
      "total_cents": 3200
    },
    "rejected": []
  }
}
```

[examples/coffee.json](examples/coffee.json) is a fuller example, with a coupon, delivery charges and offers that fail.

The command reads standard input if it's given no file, and without `--pretty` it prints each answer on one line. It saves nothing, so **list what earlier runs paid in `refunds`, in order,** with `packs` for each return, even one that paid nothing. It exits with 1 for bad input, having decided nothing, 2 for a wrong option or an unreadable file, 3 if output couldn't be written, and 141 if its reader went away.

## Calling the library
Run `stet add DIR shop/price_drop` in your project, where DIR is this folder. This program decides the same claim for a buyer who has already had 150 back, so it prints `650`:

```stet
import shop/price_drop {
  Buyer, History, Ledger, Line, LineId, Offer, Order, Policy, StockHistory, StockLevel,
}
import time

fn main() {
  placed_at = time.parse("2027-01-01T00:00:00Z") else panic("the time is valid")
  tea =
    Line { id: "1", product: "tea", category: "food", pack_size: 1, packs: 4, price_cents: 1000 }
  sale = Offer {
    id: "sale",
    product: "tea",
    seller: "rival",
    pack_size: 1,
    price_cents: 800,
    delivery: :free,
    starts_at: placed_at + 24h,
    stock: StockHistory([StockLevel { at: placed_at + 24h, packs: 50 }]),
  }

  var ledger = Ledger.new()
  ledger.add_order(Order { id: "A", buyer: Buyer { region: "north" }, placed_at, lines: [tea] })
  line = LineId { order: "A", line: "1" }
  ledger.record_refund(line, 150)

  policy = Policy { window_days: 14 }
  decision = ledger.settle(line, placed_at + 5 * 24h, policy, History.new([sale]))
  Console.print("{decision.refund_cents}")
}
```

The library reads no files and no clock. [price_drop.stet](price_drop.stet) lists its types, whose fields are those under Input, below.

- `settle` records its refund in the ledger, and `preview` decides without recording. `settle_return(line, packs, now)` and `preview_return` do the same for a return, and `record_return(line, packs, cents)` records an earlier one.
- In `ledger.accounts`, a line's `purchase` is as it was at the checkout, `refunded_cents` is all that it has had back, and `kept` describes its kept packs. `kept_purchase(line)` gives the purchase that a claim is now judged as. A purchase's `buyer` is a shared `Frozen<Buyer>`.
- Write a list of regions, groups, labels or exclusions as `Names(["north"])`, and read it as `.list`. Read a `StockHistory` as `.levels`. Both are indexed as they're built and can't be edited, so build a `Policy` once, and a new `History` when the offers change. In JSON they're lists, and never `null`. A value that holds `Names` can't be a Map's key.

## The rules
[NOTES.md](NOTES.md) has the finer points. Claims and returns take effect in the order listed, whatever their times.

### Which offer is used
An offer counts if it was open to the buyer at their quantity, isn't excluded, and was advertised and in stock at some moment in the window, up to the claim. The window starts at the purchase. The offer may have begun before that, and may since have ended or sold out.

An offer's total is the whole packs that cover what was bought, plus its delivery. What the buyer paid is the shelf price, less coupons, plus delivery, with the order's coupon and delivery shared among its lines. So free delivery can earn a refund even at a higher shelf price. The best offer is the cheapest that counts and beats what was paid, and a tie goes to the one listed first.

Lines are **alike** if they have the same order, product, category and pack size, whatever their prices. A claim names one line, but offers are judged against that line and all those alike to it, added up as one **joint purchase** with one delivery. Other pack sizes and categories stay apart, but an offer's limit and its stock have to cover the order's total of the product.

### What a claim pays
1. The **difference** is what was paid for the joint purchase, less the best offer's total. With no best offer, it's 0.
2. The **bonus** is the policy's `bonus_percent` of the difference, rounded down. The two together are the **drop**, which stops at what was paid. At 10%, four packs that fall from 1000 to 800 earn 880, and one that falls from 1000 to 50 earns 1000.
3. The line's **share** of the drop is in proportion to what was paid for it, rounded down. Three equal lines get 333 each from a drop of 1000, and a line with none alike gets it all.
4. The **refund** is that share, less the line's own earlier refunds and bonuses, or 0 if those are more.

### What a return pays
The store has already accepted the goods, so windows, exclusions and offers don't matter, and no other line's cost or refunds change.

The **kept packs** cost their fraction of the line's original shelf price, coupons and delivery, each rounded down. A return's **value** is how much that cost falls. It pays that value times the fraction of the kept packs' cost that hadn't been refunded, rounded down, or 0 if they were free. The rest of the value comes off the refunds on the kept packs. So if four packs at 1000 have had 800 back, returning one pays 800, and leaves 600 of refunds on the other three.

After a return, a claim counts only kept packs and the refunds on them, and a line with nothing kept leaves its joint purchase. **Money is never taken back.** A buyer who gets 1200 from an offer of 700 with a minimum of four, and then returns a pack, keeps 900 on three packs that wouldn't have earned it.

An earlier return is listed with what was really paid for it. Any more than was due counts as a refund on the kept packs, and a shortfall, such as a restocking fee, is never paid later. A refund without `packs` is only money: it counts against later claims and returns, and the packs still count, even if they were refunded in full. The refunds on the kept packs stop at what they cost.

### Limits that can cost money without warning
- **Nothing spots a repeated or missing entry.** A return that's listed twice is paid twice while packs remain, and a claim is paid again if its payout is left out of the next run's `refunds`.
- **Splitting an order gets round an offer's limit and its stock.** Against an offer with a limit of one, an order of four packs gets nothing, but four orders of one pack are all paid.
- **Listing `refunds` out of order costs the buyer.** Say that a claim on four packs at 1000 paid 800, and then a return of one paid 800. Returning the rest pays 2400, but only 2200 if those two are listed the other way round.
- **A rival's delivery is counted once for each product.** If tea and a mug each fall from 1000 to 600, with delivery of 499, neither claim pays, though the two together would have cost 1699.
- **A fee that's given back is charged again if it's listed as a new refund,** since it looks like goodwill. Raise the earlier return's own entry instead. A `Ledger` can't amend a return, so build it again.

## Input
Fields in brackets are optional, and times are RFC 3339. Give all of a product's pack sizes in one unit, such as grams.

| Part | Fields |
|-|-|
| `policy` | `window_days`, [`category_window_days`, as in `{"food": 2}`], [`grace_days` to claim after the window], [`bonus_percent`, a whole number from 0 to 100], [`excluded_products`], [`excluded_categories`], [`excluded_sellers`], [`excluded_labels`] |
| `orders` | `id`, `buyer` with `region` and [`groups`], `placed_at`, `lines`, [`coupon_cents`], [`delivery_cents`] |
| their `lines` | `id`, `product`, `category`, `pack_size`, `packs`, `price_cents` per pack, [`coupon_cents` off the whole line] |
| `offers` | `id`, `product`, `seller`, `pack_size`, `price_cents` per pack, `delivery`, `starts_at`, [`ends_at`], `stock`, [`min_packs`], [`max_packs`], [`regions`], [`groups`], [`labels`] |
| their `delivery` | `"free"`; `{"charged": {"cents": 499}}` with [`free_from_cents`]; or `"as_ordered"`, for the store's own offers that would have come in the same parcel |
| their `stock` | A list of `at` and `packs`, in order of time. Each level holds until the next, and there's none before the first. |
| [`refunds`] | `order`, `line`, `cents`, [`packs`, for an earlier return]. It's bad input to list more packs than are kept, or more cents in all than were paid for the line. |
| `claims` | `order`, `line`, `at`, [`return_packs`, which makes it a return] |

## Answers
A return is either `refused`, as `unknown_line`, `before_purchase` or `too_many_packs`, or it gets `returned`, with `refund_cents`, `value_cents` and `kept_packs`.

A claim is either `refused`, as `unknown_line`, `excluded_goods`, `before_purchase`, `too_late` or `all_returned`, or it gets a `decision`. Its `paid_cents`, `cost` and `already_refunded_cents` are those of the line's own kept packs. It has `kept_packs` if the line has had a return. If other lines are alike, `together` gives their number with this one, what was paid for them all, and this line's share.

The rest describes the joint purchase. If the policy has a bonus, `bonus_cents` is the whole of it, after any cut and whatever was refunded before. `best` is the best offer, if there is one, and `rejected` has the others that looked cheaper, with these reasons:

| Reason | The offer |
|-|-|
| `excluded_seller`, `excluded_label` | is excluded by the policy |
| `other_region`, `not_in_group` | wasn't open to this buyer |
| `below_minimum`, `above_limit` | needs more packs than the joint purchase does, or allows fewer than the whole order needs |
| `ended_before_purchase`, `after_window`, `after_claim` | ended too soon, or started too late |
| `empty_window` | was already running, but the line's window is 0 days long |
| `out_of_stock` | never had enough packs at a time that counts |
| `pack_size` | saves nothing once whole packs are bought |
| `coupons` | doesn't beat the price after the buyer's coupons |
| `delivery` | saves nothing once it's delivered |
| `beaten` | counts, but the best is at least as cheap |

## What's proved, and what's only tested
The compiler proves these of the library's `Ledger` and `History`, for every input:
- **A line never gets back more than was paid for it,** from claims, bonuses, returns and other refunds together. Once every pack is back, with no shortfall, it has had exactly that. What an order's lines cost adds up to what the buyer was charged, and their shares of its coupon and delivery are less than a cent from exact.
- **The best offer and the amounts follow the rules above,** for claims, returns and earlier refunds, and a decision shows the figures that its refund came from. The indexes of stock and names change no answer.
- **A drop is paid once.** The same claim pays nothing the second time, and claiming early and again in time pays as much as waiting, if the line gets no other refund in between. Both need the offers and the policy to stay the same. Even if those change, claims on alike lines never pay more in all than the largest drop that any of them found. None of this is promised if the order's product is returned between the claims.
- **A refund needs a lower price.** If no offer's price per unit is below the joint purchase's average shelf price, a refund is at most the order's delivery charge and the bonus on that.
- **A bonus changes only the money.** From the same ledger, a claim gets the same refusal, best offer and rejections as it would without one, and no smaller a refund.
- **Rejections are true.** Just the product's unused offers that look cheaper are listed, each with its true total and at least one reason, and every reason is true. An exclusion, region, group, minimum or limit that rules one out is always given.
- **Nothing is refused without cause.** A claim or a return is refused exactly if one of the causes under Answers applies, and the first is named. An order is accepted exactly if its id is new, it has lines with different ids, its goods cover its coupons, and its cents and units fit in 64 bits. Windows are exact up to about 36,000 years.
- **Several runs equal one.** Recording a run's payouts and returns in order is always accepted, and leaves the very same ledger.
- **Changes are safe.** Adding an order, or recording or settling anything, leaves other lines' accounts alone, changes nothing if it's refused, and never forgets a refund or a return. Neither that nor building a `History` can panic, unless memory runs out.

The proofs take the orders, offers, earlier refunds and times that the library is given as true. The ranges of numbers, an offer's dates and limits, and the order of its stock levels are checked at run time: the command refuses a bad one, and building one in code panics.

These are only tested:
- The command and its JSON, including that each entry goes to the right line.
- Which lines get the odd cents of a coupon or a delivery charge.
- The order of an offer's reasons, that none is repeated, and that one about its timing or price is given when it has others too.
- Which error a refused order, history, or earlier refund or return gets.
- Speed. Memory is measured by hand, with test/memory_by_hand.py.

Whole answers are also compared with a slow model, src/model.tests. To check everything, run `stet prove --thorough` and `stet test --thorough --scripts`.

## Speed
It decides 200,000 claims over 10,000 products with ten offers each in about a second, and a return and a claim on each of 100,000 alike lines in less. Each of these takes at most about twice as long as a short list does:
- a stock level for every minute of the window, on each of a product's ten offers
- 30,000 postal codes as the regions or groups of each of those offers
- 20,000 excluded sellers, labels or categories, or 100,000 excluded products
- a buyer in 1,000 groups, on an order of 20,000 lines, which also takes about the same memory

These costs remain:
- Many middling lists take memory, since each list of more than 32 names gets an index. With 33 regions on each of 100,000 offers, 200,000 claims take about 900 MB, against 420 MB with eight.
- Each claim reads all of its product's offers, even old ones.
- To compare two lists of groups or labels, a claim reads the shorter. With every buyer in 100 groups that none of the offers' 30,000 match, 200,000 claims take about ten seconds.
- Each line keeps its own copy of the order's id.
