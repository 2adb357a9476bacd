import ./orders { Order }
import ./samples { purchase_of, sample_line, sample_order }

fn account_of(line: Line, coupon_cents: Int = 0, delivery_cents: Int = 0) -> Account {
  Account.new(
    purchase_of(Order { ..sample_order(), lines: [line], coupon_cents, delivery_cents }),
    line,
  )
}

// Returns the packs for just what's due.
fn Account.send_back(edit self, packs: Int) -> Return {
  due = @return_of(packs)
  @add_return(packs, due.refund_cents)
  due
}

test "the kept packs' coupon and delivery are each rounded down" {
  var account = account_of(Line { ..sample_line(), packs: 3 }, 100, 500)
  account.add_refund(250)
  expect account.send_back(1) == Return { refund_cents: 1049, value_cents: 1133, kept_packs: 2 }
  expect account.kept == Kept {
    packs: 2,
    cost: Cost { shelf_cents: 2000, coupon_cents: 66, delivery_cents: 333 },
    refunded_cents: 166,
  }

  expect account.send_back(1) == Return { refund_cents: 1050, value_cents: 1134, kept_packs: 1 }
  expect account.send_back(1) == Return { refund_cents: 1051, value_cents: 1133, kept_packs: 0 }
  expect account.refunded_cents == 3400
}

test "a line that its coupon made free returns for nothing" {
  var account = account_of(Line { ..sample_line(), coupon_cents: 2000 })
  expect account.send_back(1) == Return { refund_cents: 0, value_cents: 0, kept_packs: 1 }
}

test "the largest returns are exact" {
  var account =
    account_of(Line { ..sample_line(), packs: 3, price_cents: 3_000_000_000_000_000_000 })
  account.add_refund(1_000_000_000_000_000_000)
  expect account.send_back(1).refund_cents == 2_666_666_666_666_666_666
  expect account.send_back(2).refund_cents == 5_333_333_333_333_333_334
}

test "however the packs come back, the buyer gets just what they paid" (
  batches: List<u8>,
  price_cents: u32,
  coupon_cents: u32,
  delivery_cents: u32,
  refund_cents: u32,
) {
  sizes = batches.map(size => Int(size) + 1) + [1]
  line = Line { ..sample_line(), packs: sizes.sum(), price_cents }
  coupon = Int(coupon_cents) % (line.packs * line.price_cents + 1)
  charged = line.packs * line.price_cents - coupon + delivery_cents
  var account = account_of(line, coupon, delivery_cents), total = Int(refund_cents) % (charged + 1)
  account.add_refund(total)
  for packs in sizes { total += account.send_back(packs).refund_cents }
  expect total == charged
}
