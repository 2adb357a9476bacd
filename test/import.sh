#!/bin/sh
# Adds the library to a separate project, and runs README.md's example and one more caller there.
set -eu

library=$PWD
scratch=$(mktemp -d)
trap 'rm -rf "$scratch"' EXIT
stet new "$scratch/shop" tool empty
cd "$scratch/shop"
stet add "$library" shop/price_drop

sed -n '/^```stet$/,/^```$/p' "$library/README.md" | grep -v '^```' > src/main.stet
refund=$(stet run src/main.stet)
[ "$refund" = 650 ] || { echo "expected README.md's example to print 650, but got: $refund"; exit 1; }

cat > src/main.stet <<'END'
import json
import shop/price_drop {
  Buyer, Charge, History, Ledger, Line, LineId, Names, Offer, Order, Policy, StockHistory,
  StockLevel,
}

fn main() {
  now = Moment.from_seconds(1_798_761_600)
  tea = Line { id: "1", product: "tea", category: "food", pack_size: 6, packs: 2, price_cents: 900 }
  order = Order { id: "A", buyer: Buyer { region: "north" }, placed_at: now, lines: [tea] }
  offer = Offer {
    id: "sale",
    product: "tea",
    seller: "rival",
    pack_size: 6,
    price_cents: 700,
    delivery: :charged(Charge { cents: 100 }),
    starts_at: now,
    regions: Names(["south", "north"]),
    stock: StockHistory([StockLevel { at: now, packs: 2 }]),
  }

  var ledger = Ledger.new()
  ledger.add_order(json.decode_strict<Order>(json.encode(order)))
  line = LineId { order: "A", line: "1" }
  ledger.record_refund(line, 150)
  decision = ledger.settle(line, now, Policy { window_days: 14 }, History.new([offer]))
  Console.print("{decision.refund_cents}")
}
END

refund=$(stet run src/main.stet)
[ "$refund" = 150 ] || { echo "expected a refund of 150, but got: $refund"; exit 1; }
