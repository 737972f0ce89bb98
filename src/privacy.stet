// Proves how little a statement tells a contact about other clients. Nothing calls this.
import error
import server/http { SignedIn }
import ./billing/calendar { Month }
import ./billing/spans { Second }
import ./state { State }
import ./statements { Statement }
import ./workloads

type Outcome = replied(Statement) | refused(error.Error)

fn outcome(
  caller: SignedIn<Text>,
  state: State,
  client: Str,
  month: Month,
  now: Second,
) -> Outcome {
  found = statements.statement_for(caller, state, client, month, now) catch refusal {
    return :refused(refusal)
  }

  :replied(found)
}

// Whichever client an outsider asks about, they get the same statement or the same refusal from any
// two States that agree on their own clients.
pub fn other_clients_change_no_reply(
  a: State,
  b: State,
  caller: SignedIn<Text>,
  asked: Str,
  month: Month,
  now: Second,
) -> ProofOnly<Bool> fails nothing {
  proved require caller.role == 0 and agree_for(caller.id, a, b, now)
  claim result

  (from_a, from_b) = (outcome(caller, a, asked, month, now), outcome(caller, b, asked, month, now))
  if from_a is :replied(in_a) and from_b is :replied(in_b) {
    proof statements.statements_agree(a, b, in_a, in_b, asked, month, now)
  }

  proof_only(identical(from_a, from_b))
}

// They may differ in which other clients exist, in those clients' contracts, contacts, consents,
// write-offs, closed months and own tickets, and in any work that doesn't overlap work for this
// contact.
spec fn agree_for(contact: Str, a: State, b: State, now: Second) -> Bool {
  every client: Text {
    a.contacts.has((client, contact)) == b.contacts.has((client, contact))
      and if a.contacts.has((client, contact)) {
        a.has_same_account(b, client)
          and a.has_same_write_offs(b, client)
          and workloads.has_same_work(a, b, client, now)
      }
  }
}
