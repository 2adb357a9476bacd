// The command's input and output: a JSON document that's run through a new ledger.
import json { Json }
import price_drop {
  Cents, Decision, History, Ledger, LineId, Offer, Order, Policy, Quantity, Refusal, Return,
}

data Batch is Json {
  policy: Policy,
  orders: List<Order>,
  offers: List<Offer>,
  refunds: List<Refund> = [],  // Those that were paid before this run.
  claims: List<Claim>,
}

// With `packs`, it's an earlier return.
data Refund { order: Text, line: Text, cents: Cents, packs: Quantity? = none }

// With `return_packs`, it's a return.
data Claim { order: Text, line: Text, at: Moment, return_packs: Quantity? = none }

data Answer is Json {
  order: Text,
  line: Text,
  at: Moment,
  refused: Refusal? = none,
  decision: Decision? = none,
  returned: Return? = none,
}

pub data BadInput { message: Text }

// Passes each claim's answer to `emit`, as JSON. Bad input fails before any answer is given.
pub fn run<E>(input: [u8], emit: fn(Str) fails E) {
  batch = json.decode_strict<Batch>(input) catch e { fail BadInput { message: e.public_message() } }
  history = History.new(batch.offers) catch e {
    fail BadInput { message: "offer {e.id}: another offer has the same id" }
  }

  var ledger = batch.opening_ledger()
  for request in batch.claims {
    emit(json.encode(answer(edit ledger, request, batch.policy, history)))
  }
}

fn Batch.opening_ledger(self) -> Ledger {
  var ledger = Ledger.new()
  for order in @orders {
    ledger.add_order(order) catch e { fail BadInput { message: "order {order.id}: {e.message}" } }
  }

  for refund in @refunds {
    record(edit ledger, refund) catch e {
      fail BadInput { message: "refund on order {refund.order}, line {refund.line}: {e.message}" }
    }
  }

  ledger
}

fn record(edit ledger: Ledger, refund: Refund) {
  id = LineId { order: refund.order, line: refund.line }
  if refund.packs is some(packs) {
    ledger.record_return(id, packs, refund.cents)
  } else {
    ledger.record_refund(id, refund.cents)
  }
}

fn answer(edit ledger: Ledger, request: Claim, policy: Policy, history: History) -> Answer {
  Claim { order, line, at, return_packs } = request
  id = LineId { order, line }
  {
    if return_packs is some(packs) {
      Answer { order, line, at, returned: ledger.settle_return(id, packs, at) }
    } else {
      Answer { order, line, at, decision: ledger.settle(id, at, policy, history) }
    }
  } catch refused {
    Answer { order, line, at, refused }
  }
}
