import ./samples { order_of, sample_line, sample_order }

fn paid(order: Order) -> List<Int> {
  order.purchases().map(purchase => purchase.cost.paid_cents())
}

test "an order's coupon and delivery are shared by value, after each line's own coupon" {
  order = order_of([sample_line(), Line { ..sample_line(), coupon_cents: 1000 }])
  expect paid(order) == [2000, 1000]
  expect paid(Order { ..order, coupon_cents: 100 }) == [1933, 967]
  expect paid(Order { ..order, delivery_cents: 300 }) == [2200, 1100]
  expect paid(Order { ..order, coupon_cents: 3000, delivery_cents: 300 }) == [200, 100]
}

test "free goods share their delivery equally" {
  gift = Line { ..sample_line(), price_cents: 0 }
  expect paid(Order { ..order_of([gift, gift]), delivery_cents: 499 }) == [250, 249]
}

test "a product's units are added up across the order" {
  order = order_of([
    sample_line(),
    Line { ..sample_line(), product: "jam" },
    Line { ..sample_line(), pack_size: 20, packs: 1 },
  ])
  expect order.purchases().map(each => (each.units, each.order_units))
    == [(12, 32), (12, 12), (20, 32)]
}

test "an order that makes no sense is refused" {
  expect order_of([]).purchases() fails :no_lines
  expect Order { ..sample_order(), coupon_cents: 2001 }.purchases() fails :coupon_too_large
  expect order_of([Line { ..sample_line(), coupon_cents: 2001 }, sample_line()])
    .purchases() fails :coupon_too_large
}

test "the largest order is exact, and a larger one is refused" {
  most = Int.max_value()
  dear = Line { ..sample_line(), packs: 1, price_cents: most }
  bulky = Line { ..sample_line(), packs: 1, pack_size: most }
  expect paid(Order { ..order_of([dear]), coupon_cents: 1 }) == [most - 1]
  expect Order { ..order_of([dear]), delivery_cents: 1 }.purchases() fails :too_large
  for line in [dear, bulky] {
    expect order_of([Line { ..line, packs: 2 }]).purchases() fails :too_large
    expect order_of([line, sample_line()]).purchases() fails :too_large
  }
}

test "any order is refused, or its lines add up to what was charged" (order: Order) {
  amounts = paid(order) catch _ { return }
  goods = order.lines.sum(line => line.packs * line.price_cents - line.coupon_cents)
  expect amounts.sum() == goods - order.coupon_cents + order.delivery_cents
}
