// A small shop for tests to make claims and returns in.
import ./accounts { LineId, Return }
import ./decisions { Decision }
import ./history { History }
import ./ledger { Ledger }
import ./offers { Offer }
import ./orders { Order }
import ./policy { Policy }
import ./samples { boxes, day, offer_at, order_of }

// A ledger, and the offers and the policy that its claims are judged against.
pub data Shop { ledger: Ledger, history: History, policy: Policy }

// By default, order A has four boxes at $10, which cost $8 from day 1.
pub fn Shop.new(
  offers: [Offer] = [offer_at(800)],
  order: Order = order_of([boxes("1", 4)]),
  take policy: Policy = Policy { window_days: 14 },
) -> Shop {
  var ledger = Ledger.new()
  ledger.add_order(order)
  Shop { ledger, history: History.new(offers), policy }
}

pub fn line_id(line: Str) -> LineId { LineId { order: "A", line } }

pub fn Shop.preview(self, line: Str = "1", on: Int = 5) -> Decision {
  @ledger.preview(line_id(line), day(on), @policy, @history)
}

pub fn Shop.ask(edit self, line: Str = "1", on: Int = 5) -> Decision {
  @ledger.settle(line_id(line), day(on), @policy, @history)
}

// Makes a claim on every line of every order.
pub fn Shop.ask_all(edit self, on: Int = 5) -> List<Decision> {
  @ledger.accounts.keys().map(id => @ledger.settle(id, day(on), @policy, @history))
}

pub fn Shop.send_back(edit self, packs: Int, line: Str = "1", on: Int = 5) -> Return {
  @ledger.settle_return(line_id(line), packs, day(on))
}
