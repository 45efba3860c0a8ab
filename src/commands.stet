// Carries out requests. One that changes something returns only once that's on disk.
import server/rules
import ./access { Accounts, Caller }
import ./protocol { Request, ServiceRequest, StaffRequest }
import ./rejection { Rejection }
import ./report
import ./state { database }
import ./words { Name }

// Returns the reply.
pub fn run(accounts: Accounts, caller: Caller, request: Request) -> Text {
  match (caller, request) {
    (:staff, :staff(command)) => run_for_staff(accounts, command)
    (:service(service), :service(command)) => run_for_service(service, command)
    (:staff, :service(_)) | (:service(_), :staff(_)) => fail Rejection.denied
  }
}

fn run_for_staff(accounts: Accounts, request: StaffRequest) -> Text {
  match request {
    :define_plan(name, plan) => {
      if not plan.entries.all(entry => accounts.has_service(entry.definition.service)) {
        fail Rejection.unknown_service
      }

      database.change(rules.no_caller(), (state, _) => state.define_plan(name, plan))
      "OK"
    }
    :place_order(id, plan, details) => {
      database.change(rules.no_caller(), (state, _) => state.place_order(id, plan, details))
      "OK"
    }
    :cancel(id) => {
      database.change(rules.no_caller(), (state, _) => state.cancel(id))
      "OK"
    }
    :status(id) => report.status(database.state().order(id))
    :list(phase, after) => report.listing(database.state().orders_in(phase, after))
  }
}

fn run_for_service(service: Name, request: ServiceRequest) -> Text {
  match request {
    // The hand-out is saved before it's sent, so a crash can't hide a step that may have happened.
    :next => {
      message =
        database.change(rules.no_caller(), (state, tx) => state.take_message(service, tx.now))
      message?.line() else "NONE"
    }
    :answer(id, answer, note) => {
      database.change(
        rules.no_caller(),
        (state, _) => state.record_answer(service, id, answer, note),
      )
      "OK"
    }
  }
}
