// Carries out requests. One that changes something returns only once that's on disk.
import server/listener
import server/saved_state
import ./access { Accounts, Caller }
import ./changes
import ./messages { Message }
import ./orders { Order }
import ./protocol { Request, ServiceRequest, StaffRequest }
import ./rejection { Rejection }
import ./report
import ./state { database, State }
import ./verdicts { Settlement }
import ./waiting
import ./words { Name }
import ./worker_lines

pub type Reply = text(Text) | message(Message)

pub fn run(
  edit connection: listener.Connection,
  accounts: Accounts,
  caller: Caller,
  request: Request,
) -> Reply {
  // Only staff define, place, cancel, settle and look at orders.
  claim if caller is not :staff(_) {
    State.define_plan never called
      and State.place_order never called
      and State.cancel never called
      and Order.cancel never called
      and State.settle never called
      and Order.settle never called
      and report.status never called
      and report.verdicts never called
      and report.listing never called
  }

  // A verdict is given under its sender's own name.
  claim before State.settle(_, _, settlement) { caller == :staff(settlement.staff_name) }
  claim before Order.settle(_, settlement) { caller == :staff(settlement.staff_name) }

  // A service takes and answers messages only under its own name.
  claim before State.take_message(_, service, _) { caller == :service(service) }
  claim before State.record_answer(_, service, _, _, _, _) { caller == :service(service) }
  claim before Order.record_answer(_, service, _, _, _, _) { caller == :service(service) }

  match (caller, request) {
    (:staff(name), :staff(command)) => :text(run_for_staff(accounts, name, command))
    (:service(service), :service(command)) => run_for_service(edit connection, service, command)
    (:staff(_), :service(_)) | (:service(_), :staff(_)) => fail Rejection.denied
  }
}

fn run_for_staff(accounts: Accounts, staff_name: Str, request: StaffRequest) -> Text {
  // A change is only acknowledged once the store has said that it's saved.
  claim if succeeds
      and request is :define_plan(_, _) | :place_order(_, _, _) | :cancel(_) | :settle(_, _, _, _) {
    saved_state.Database.change returned _
  }

  with_tokens = accounts.service_names
  _admission = changes.admit(request, with_tokens)
  match request {
    :define_plan(name, plan) => {
      plan.check_services(with_tokens)
      change(:plan, none, (state, _) => state.define_plan(name, plan))
    }
    :place_order(id, plan, details) =>
      change(:order, id, (state, _) => state.place_order(id, plan, details, with_tokens))
    :cancel(id) => change(:cancellation, id, (state, _) => state.cancel(id))
    :settle(id, step, verdict, reason) => {
      settlement = Settlement { step, verdict, staff_name, reason }
      change(:verdict, id, (state, _) => state.settle(id, settlement))
    }
    :status(id) => report.status(database.state().order(id))
    :verdicts(id) => report.verdicts(database.state().order(id))
    :list(filter, after) => report.listing(database.state().list_orders(filter, after))
  }
}

fn run_for_service(
  edit connection: listener.Connection,
  service: Name,
  request: ServiceRequest,
) -> Reply {
  claim if succeeds and request is :answer(_, _, _) { saved_state.Database.change returned _ }

  match request {
    :next(wait) => {
      message = waiting.next_message(edit connection, service, Duration.from_seconds(wait))
      if message is some(taken) { :message(taken) } else { :text("NONE") }
    }
    :answer(id, response, note) => :text(change(:answer, id.order, (state, now) => {
      state.record_answer(service, id, response, note, now)
    }))
  }
}

// Saves the change, wakes the workers that its order may now have messages for, and returns the
// reply.
fn change(
  kind: changes.Kind,
  order_id: Name?,
  apply: pure fn(edit State, Moment) fails Rejection uses nothing,
) -> Text {
  changes.save(kind, apply)
  if order_id is some(id) { worker_lines.wake_workers(id) }
  "OK"
}
