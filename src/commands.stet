// Carries out requests. One that changes something returns only once that's on disk.
import server/rules
import ./access { Accounts, Caller }
import ./protocol { Request }
import ./rejection { Rejection }
import ./report
import ./state { database }

// Returns the reply.
pub fn run(accounts: Accounts, caller: Caller, request: Request) -> Text {
  if caller is not :staff { fail Rejection.denied }
  match request {
    :define_plan(name, plan) => {
      if not plan.entries.all(entry => accounts.has_service(entry.definition.service)) {
        fail Rejection.unknown_service
      }

      database.change(rules.no_caller(), (state, _) => state.define_plan(name, plan))
      "OK"
    }
    :place_order(id, plan, details) => {
      database.change(rules.no_caller(), (state, _) => state.place_order(id, plan, details))
      "OK"
    }
    :status(id) => report.status(database.state().order(id))
  }
}
