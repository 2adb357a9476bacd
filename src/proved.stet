// Rules about several calls of the library. Nothing needs to call these.
import ./history { History }
import ./ledger { Ledger, LineId }
import ./policy { Policy }

// Asking twice is never paid twice.
pub fn second_claim_pays_nothing(
  take ledger: Ledger,
  id: LineId,
  claimed_at: Moment,
  policy: Policy,
  history: History,
) -> Bool {
  claim if succeeds { result }

  _ = ledger.settle(id, claimed_at, policy, history)
  ledger.settle(id, claimed_at, policy, history).refund_cents == 0
}
