// What follows from the rules in orders.stet, for every order and through any chain of steps.
part of orders

// Whether the step at `later` relies on the one at `earlier`, directly or through other steps.
pub spec fn relies_on(steps: [Step], later: Int, earlier: Int) -> Bool {
  decreases max(later, 0)

  if not 0 <= later < steps.size { return false }
  any need in steps[later].needs {
    need < later and (need == earlier or relies_on(steps, need, earlier))
  }
}

// While a step may be in effect, nothing that it relies on has had an UNDO, or has one on offer.
pub proof fn undoes_in_reverse(order: Order, later: Size, earlier: Size) {
  require later < order.steps.size and earlier < order.steps.size
  require relies_on(order.steps, later, earlier) and order.steps[later].may_be_in_effect()
  claim order.steps[earlier].undo_attempts == 0
  claim order.offer(earlier) is not some(:undo)
  decreases later

  prove every need in order.steps[later].needs {
    if relies_on(order.steps, need, earlier) {
      order.steps[earlier].undo_attempts == 0 and order.offer(earlier) is not some(:undo)
    }
  } by {
    if relies_on(order.steps, need, earlier) { undoes_in_reverse(order, need, earlier) }
  }
}

// Whether the step at this position should have a message on offer.
pub spec fn is_due(order: Order, at: Int) -> Bool {
  step = order.steps.get(at) else return false
  if step.deadline is not none { return false }
  if order.stop is none {
    not step.is_confirmed() and every need in step.needs {
      order.steps.get(need) is some(needed) and needed.is_confirmed()
    }
  } else {
    step.may_be_in_effect()
      and not step.definition.is_irreversible
      and every later in order.steps { not (later.needs.has(at) and later.may_be_in_effect()) }
  }
}

// No step has a message on offer or a deadline running.
pub spec fn is_idle(order: Order) -> Bool {
  every at, step in order.steps { step.deadline is none and not is_due(order, at) }
}

// An order that's going forward is only idle once all of it is confirmed.
pub proof fn idle_means_completed(order: Order, count: Size) {
  require order.stop is none and is_idle(order) and count <= order.steps.size
  claim every at in 0..count { order.steps[at].is_confirmed() }
  decreases count

  if count > 0 { idle_means_completed(order, count - 1) }
}

// An order that has stopped is only idle once all that's left of it is irreversible, or is relied
// on by another step that's left.
pub proof fn idle_means_unwound(order: Order, at: Size) {
  require order.stop is not none and is_idle(order)
  require at < order.steps.size and order.steps[at].may_be_in_effect()
  claim order.steps[at].definition.is_irreversible
    or any later in order.steps { later.needs.has(at) and later.may_be_in_effect() }
}

// So a canceled order is only idle once none of it is in effect.
pub proof fn canceled_unwinds_fully(order: Order, first: Size) {
  require order.stop is some(:canceled) and is_idle(order) and first <= order.steps.size
  claim every at in first..order.steps.size { not order.steps[at].may_be_in_effect() }
  decreases order.steps.size - first

  if first < order.steps.size { canceled_unwinds_fully(order, first + 1) }
}
