// One line's account: what was bought, what's still kept, and the money that has been given back.
part proofs/accounts

import ./amounts { Cents, Count, Quantity }
import ./joint { Goods }
import ./orders { Cost, Line, Purchase }

pub data LineId { order: Text, line: Text }

// The lines of one order that are alike, and so make one joint purchase.
pub data JointId { order: Text, goods: Goods<Text> }

// All of an order's lines of one product, whether or not they're alike.
pub data ProductId { order: Text, product: Text }

internal fn joint_id(id: LineId, account: Account) -> JointId {
  Purchase { product, category, .. } = account.purchase
  JointId { order: id.order, goods: Goods { product, category, pack_size: account.pack_size } }
}

internal fn product_id(id: LineId, account: Account) -> ProductId {
  ProductId { order: id.order, product: account.purchase.product }
}

pub type Account {
  pub readonly purchase: Purchase,  // As it was at the checkout, whatever has come back since.
  pub readonly pack_size: Quantity,
  pub readonly bought_packs: Quantity,
  pub readonly price_cents: Cents,
  pub readonly refunded_cents: Cents,  // By claims, returns and other refunds.
  pub readonly kept: Kept,
}
  // Total refunds on a line never exceed the cents paid for it, whatever the kept packs still get.
  claim @refunded_cents + @kept.unrefunded_cents() <= @purchase.cost.paid_cents()
  claim @purchase.units == @bought_packs * @pack_size
    and @purchase.cost.shelf_cents == @bought_packs * @price_cents
  claim @kept.packs <= @bought_packs
    and is_cost_of_packs(@kept.cost, @purchase.cost, @kept.packs, @bought_packs)
  // Until there's a return, the kept packs are the whole line.
  claim if @kept.packs == @bought_packs {
    @kept.cost == @purchase.cost and @kept.refunded_cents == @refunded_cents
  }

// The packs that haven't been returned, what they cost, and the refunds on them.
pub data Kept { packs: Count, cost: Cost, refunded_cents: Cents }
  where refunded_cents <= cost.paid_cents()

pub data Return {
  refund_cents: Cents,  // What's due now: the value, less the part that was refunded before.
  value_cents: Cents,   // How much less the kept packs cost than before.
  kept_packs: Count,
}

// Whether `part` is what that many of a line's packs cost, with each amount rounded down.
pub spec fn is_cost_of_packs(part: Cost, whole: Cost, packs: Int, all_packs: Int) -> Bool {
  all_packs > 0
    and part.shelf_cents == whole.shelf_cents * packs / all_packs
    and part.coupon_cents == whole.coupon_cents * packs / all_packs
    and part.delivery_cents == whole.delivery_cents * packs / all_packs
}

// What that many of the line's packs cost.
pub spec fn Account.paid_for(self, packs: Int) -> Int {
  @purchase.cost.shelf_cents * packs / @bought_packs
    - @purchase.cost.coupon_cents * packs / @bought_packs
    + @purchase.cost.delivery_cents * packs / @bought_packs
}

pub spec fn Account.value_of(self, packs: Int) -> Int {
  @paid_for(@kept.packs) - @paid_for(@kept.packs - packs)
}

pub spec fn Account.due_for(self, packs: Int) -> Int {
  paid = @paid_for(@kept.packs)
  if paid == 0 { 0 } else { @value_of(packs) * (paid - @kept.refunded_cents) / paid }
}

pub spec fn Return.is_for(self, account: Account, packs: Int) -> Bool {
  @refund_cents == account.due_for(packs)
    and @value_cents == account.value_of(packs)
    and @kept_packs == account.kept.packs - packs
}

// What the buyer would still be out of pocket if all the kept packs came back.
pub spec fn Account.shortfall_cents(self) -> Int {
  @purchase.cost.paid_cents() - @refunded_cents - @kept.unrefunded_cents()
}

pub spec fn Account.is_same_line(self, was: Account) -> Bool {
  identical(@purchase, was.purchase)
    and @pack_size == was.pack_size
    and @bought_packs == was.bought_packs
    and @price_cents == was.price_cents
}

// Whether this is the account after a refund of just money.
pub spec fn Account.follows_refund(self, was: Account, cents: Int) -> Bool {
  @is_same_line(was)
    and @refunded_cents == was.refunded_cents + cents
    and @kept.packs == was.kept.packs
    and @kept.cost == was.kept.cost
    and @kept.refunded_cents == min(was.kept.refunded_cents + cents, @kept.cost.paid_cents())
}

// Whether this is the account after a return for which `cents` were paid.
pub spec fn Account.follows_return(self, was: Account, packs: Int, cents: Int) -> Bool {
  refunded_before = was.value_of(packs) - was.due_for(packs)
  excess = max(cents - was.due_for(packs), 0)
  @is_same_line(was)
    and @refunded_cents == was.refunded_cents + cents
    and @kept.packs == was.kept.packs - packs
    and @kept.cost.paid_cents() == was.kept.cost.paid_cents() - was.value_of(packs)
    and @kept.refunded_cents
      == min(was.kept.refunded_cents - refunded_before + excess, @kept.cost.paid_cents())
}

internal fn Account.new(take purchase: Purchase, line: Line) -> Account {
  proved require purchase.units == line.packs * line.pack_size,
    purchase.cost.shelf_cents == line.packs * line.price_cents

  Account {
    pack_size: line.pack_size,
    bought_packs: line.packs,
    price_cents: line.price_cents,
    refunded_cents: 0,
    kept: Kept { packs: line.packs, cost: purchase.cost, refunded_cents: 0 },
    purchase,
  }
}

internal fn Account.kept_units(self) -> Count {
  claim never panics
  claim result == @kept.packs * @pack_size and @kept.packs <= result <= @purchase.units

  @kept.packs * @pack_size
}

internal fn Account.unrefunded_cents(self) -> Int {
  claim @refunded_cents + result == @purchase.cost.paid_cents()

  @purchase.cost.paid_cents() - @refunded_cents
}

internal fn Account.add_refund(edit self, cents: Cents) {
  proved require cents <= @unrefunded_cents()
  claim @follows_refund(old self, cents)

  self = Account { ..self, refunded_cents: @refunded_cents + cents, kept: @kept.with_refund(cents) }
}

// Works out a return of that many packs, and changes nothing.
internal fn Account.return_of(self, packs: Quantity) -> Return {
  proved require packs <= @kept.packs
  claim never panics
  claim result.is_for(self, packs)

  // A return never pays more than its packs cost, or any cent that has been refunded before.
  claim result.refund_cents <= min(result.value_cents, @kept.unrefunded_cents())
  claim 0
    <= @kept.refunded_cents - (result.value_cents - result.refund_cents)
    <= @kept.cost.paid_cents() - result.value_cents

  proof fewer_packs_cost_less(self, @kept.packs - packs)

  paid_cents = @kept.cost.paid_cents()
  kept_packs = @kept.packs - packs
  value_cents = paid_cents - @cost_of(kept_packs).paid_cents()
  refund_cents = if paid_cents == 0 {
    0
  } else {
    prorate_cents(value_cents, @kept.unrefunded_cents(), paid_cents)
  }

  Return { refund_cents, value_cents, kept_packs }
}

// Records a return for which `cents` were really paid, which may be more or less than was due.
internal fn Account.add_return(edit self, packs: Quantity, cents: Cents) {
  proved require packs <= @kept.packs, cents <= @unrefunded_cents()
  claim never panics
  claim @follows_return(old self, packs, cents)
  claim @kept.cost.shelf_cents <= old @kept.cost.shelf_cents
    and @kept.cost.coupon_cents <= old @kept.cost.coupon_cents
    and @kept.cost.delivery_cents <= old @kept.cost.delivery_cents

  proof fewer_packs_cost_less(self, @kept.packs - packs)
  due = @return_of(packs)
  kept = Kept {
    packs: due.kept_packs,
    cost: @cost_of(due.kept_packs),
    refunded_cents: @kept.refunded_cents - (due.value_cents - due.refund_cents),
  }

  excess_cents = max(cents - due.refund_cents, 0)
  self = Account {
    ..self,
    refunded_cents: @refunded_cents + cents,
    kept: kept.with_refund(excess_cents),
  }
}

// This starts from the line's original cost each time, so that rounding doesn't build up.
fn Account.cost_of(self, packs: Count) -> Cost {
  proved require packs <= @bought_packs
  claim never panics
  claim is_cost_of_packs(result, @purchase.cost, packs, @bought_packs)

  proof part_is_a_cost(self, packs)
  Cost {
    shelf_cents: packs * @price_cents,
    coupon_cents: prorate_cents(@purchase.cost.coupon_cents, packs, @bought_packs),
    delivery_cents: prorate_cents(@purchase.cost.delivery_cents, packs, @bought_packs),
  }
}

fn prorate_cents(cents: Cents, part: Count, whole: Quantity) -> Cents {
  require part <= whole
  claim result == cents * part / whole

  cents.mul_div(part, whole, :floor) else never
}

internal fn Kept.unrefunded_cents(self) -> Cents { @cost.paid_cents() - @refunded_cents }

// The refunds on the kept packs stop at what they cost. Any more makes up an earlier shortfall.
fn Kept.with_refund(self, cents: Cents) -> Kept {
  Kept { ..self, refunded_cents: @refunded_cents + min(cents, @unrefunded_cents()) }
}
