// A small shop for tests to make claims and returns in.
import ./accounts { LineId, Return }
import ./history { History }
import ./ledger { Decision, Ledger }
import ./offers { Offer }
import ./orders { Line, Order }
import ./policy { Policy }
import ./samples { boxes, day, offer_at, sample_order }

// A ledger with one order, and the offers that its claims are judged against.
pub data Shop { ledger: Ledger, history: History, policy: Policy = Policy { window_days: 14 } }

pub fn order_of(take lines: List<Line>) -> Order { Order { ..sample_order(), lines } }

pub fn Shop.new(
  offers: [Offer] = [offer_at(800)],
  order: Order = order_of([boxes("1", 4)]),
) -> Shop {
  var ledger = Ledger.new()
  ledger.add_order(order)
  Shop { ledger, history: History.new(offers) }
}

pub fn line_id(line: Str) -> LineId { LineId { order: "A", line } }

pub fn Shop.ask(edit self, line: Str = "1", on: Int = 5) -> Decision {
  @ledger.settle(line_id(line), day(on), @policy, @history)
}

pub fn Shop.send_back(edit self, packs: Int, line: Str = "1", on: Int = 5) -> Return {
  @ledger.settle_return(line_id(line), packs, day(on))
}
