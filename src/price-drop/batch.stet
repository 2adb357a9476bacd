// The command's input and output: a JSON document that's run through a new ledger.
import json { Json }
import price_drop { Cents, Decision, History, Ledger, LineId, Offer, Order, Policy, Refusal }

data Batch is Json {
  policy: Policy,
  orders: List<Order>,
  offers: List<Offer>,
  refunds: List<Refund> = [],  // Those that were paid before this run.
  claims: List<Claim>,
}

data Refund { order: Text, line: Text, cents: Cents }
data Claim { order: Text, line: Text, at: Moment }

data Answer is Json {
  order: Text,
  line: Text,
  at: Moment,
  refused: Refusal? = none,
  decision: Decision? = none,
}

pub data BadInput { message: Text }

// Passes each claim's answer to `emit`, as JSON. Bad input fails before any answer is given.
pub fn run<E>(input: [u8], emit: fn(Str) fails E) {
  batch = json.decode_strict<Batch>(input) catch e { fail BadInput { message: e.public_message() } }
  history = History.new(batch.offers) catch e {
    fail BadInput { message: "offer {e.id}: another offer has the same id" }
  }

  var ledger = batch.opening_ledger()
  for request in batch.claims {
    emit(json.encode(answer(edit ledger, request, batch.policy, history)))
  }
}

fn Batch.opening_ledger(self) -> Ledger {
  var ledger = Ledger.new()
  for order in @orders {
    ledger.add_order(order) catch e { fail BadInput { message: "order {order.id}: {e.message}" } }
  }

  for refund in @refunds {
    ledger.record_refund(LineId { order: refund.order, line: refund.line }, refund.cents) catch e {
      fail BadInput { message: "refund on order {refund.order}, line {refund.line}: {e.message}" }
    }
  }

  ledger
}

fn answer(edit ledger: Ledger, request: Claim, policy: Policy, history: History) -> Answer {
  Claim { order, line, at } = request
  decision = ledger.settle(LineId { order, line }, at, policy, history) catch refused {
    return Answer { order, line, at, refused }
  }

  Answer { order, line, at, decision }
}
