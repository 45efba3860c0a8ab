// What follows from the rules in orders.stet, for every order and through any chain of steps.
part of orders

// Whether the step at `later` relies on the one at `earlier`, directly or through other steps.
pub spec fn relies_on(steps: [Step], later: Int, earlier: Int) -> Bool {
  decreases max(later, 0)

  if not 0 <= later < steps.size { return false }
  any need in steps[later].needs {
    need < later and (need == earlier or relies_on(steps, need, earlier))
  }
}

// While a step may be in effect, all that it relies on is in effect too, and has had no UNDO, and
// has none on offer.
pub proof fn undoes_in_reverse(order: Order, later: Size, earlier: Size) {
  require later < order.steps.size and earlier < order.steps.size
  require relies_on(order.steps, later, earlier) and order.steps[later].may_be_in_effect()
  claim order.steps[earlier].undo_attempts == 0 and order.steps[earlier].may_be_in_effect()
  claim order.offer(earlier) is not some(:undo)
  decreases later

  prove every need in order.steps[later].needs {
    if relies_on(order.steps, need, earlier) {
      order.steps[earlier].undo_attempts == 0
        and order.steps[earlier].may_be_in_effect()
        and order.offer(earlier) is not some(:undo)
    }
  } by {
    if relies_on(order.steps, need, earlier) { undoes_in_reverse(order, need, earlier) }
  }
}

// Whether the step at this position should have a message on offer.
pub spec fn is_on_offer(order: Order, at: Int) -> Bool {
  step = order.steps.get(at) else return false
  if step.deadline is not none { return false }
  if order.stop is none {
    not step.is_confirmed() and step.paused_until is none and every need in step.needs {
      order.steps.get(need) is some(needed) and needed.is_confirmed()
    }
  } else {
    step.may_be_in_effect()
      and not step.definition.is_irreversible
      and not step.verdicts.has(:kept)
      and every later in order.steps { not (later.needs.has(at) and later.may_be_in_effect()) }
  }
}

// When the step's pause ends, if it has one and could still get another DO.
pub spec fn running_pause(order: Order, step: Step) -> Moment? {
  if order.stop is not none or step.is_confirmed() { none } else { step.paused_until }
}

// No step has a message on offer, or a deadline or a pause running.
pub spec fn is_idle(order: Order) -> Bool {
  every at, step in order.steps {
    step.deadline is none and running_pause(order, step) is none and not is_on_offer(order, at)
  }
}

// An order that's going forward is only idle once all of it is confirmed.
pub proof fn idle_means_completed(order: Order, count: Size) {
  require order.stop is none and is_idle(order) and count <= order.steps.size
  claim every at in 0..count { order.steps[at].is_confirmed() }
  decreases count

  if count > 0 { idle_means_completed(order, count - 1) }
}

// A canceled order is only idle once none of it is in effect, unless staff are keeping some of it.
pub proof fn canceled_unwinds_fully(order: Order, first: Size) {
  require order.stop is some(:canceled) and is_idle(order) and first <= order.steps.size
  require every step in order.steps { not (step.verdicts.has(:kept) and step.may_be_in_effect()) }
  claim every at in first..order.steps.size { not order.steps[at].may_be_in_effect() }
  decreases order.steps.size - first

  if first < order.steps.size { canceled_unwinds_fully(order, first + 1) }
}

// A step that may be in effect, and is irreversible or is kept by staff.
pub spec fn is_pin(step: Step) -> Bool {
  (step.definition.is_irreversible or step.verdicts.has(:kept)) and step.may_be_in_effect()
}

// Whether the step at this position is a pin, or is needed by a step that has to stay.
pub spec fn has_to_stay(steps: [Step], at: Int) -> Bool {
  decreases max(steps.size - at, 0)

  if not 0 <= at < steps.size { return false }
  is_pin(steps[at])
    or any later in at + 1..steps.size { steps[later].needs.has(at) and has_to_stay(steps, later) }
}

// The steps that have to stay are exactly the pins, and all that they rely on through any chain.
pub proof fn stays_for_a_pin(order: Order, at: Size) {
  require at < order.steps.size
  claim has_to_stay(order.steps, at) == any pin, step in order.steps {
    is_pin(step) and (pin == at or relies_on(order.steps, pin, at))
  }

  if has_to_stay(order.steps, at) { has_a_pin(order, at) }
  prove every pin, step in order.steps {
    if is_pin(step) and relies_on(order.steps, pin, at) { has_to_stay(order.steps, at) }
  } by {
    needs_stay(order, pin, at)
  }
}

proof fn has_a_pin(order: Order, at: Size) {
  require has_to_stay(order.steps, at)
  claim any pin, step in order.steps {
    is_pin(step) and (pin == at or relies_on(order.steps, pin, at))
  }

  decreases order.steps.size - at

  prove every later in at + 1..order.steps.size {
    if order.steps[later].needs.has(at) and has_to_stay(order.steps, later) {
      any pin, step in order.steps { is_pin(step) and relies_on(order.steps, pin, at) }
    }
  } by {
    has_a_pin(order, later)
    prove relies_on(order.steps, later, at)
    prove every pin in 0..order.steps.size {
      if relies_on(order.steps, pin, later) { relies_on(order.steps, pin, at) }
    }
  }
}

proof fn needs_stay(order: Order, later: Size, earlier: Size) {
  require has_to_stay(order.steps, later) and relies_on(order.steps, later, earlier)
  claim has_to_stay(order.steps, earlier)
  decreases later

  prove every need in order.steps[later].needs {
    if relies_on(order.steps, need, earlier) { has_to_stay(order.steps, earlier) }
  } by {
    needs_stay(order, need, earlier)
  }
}

// What has to stay is in effect, and no UNDO for it is on offer. It has had none either, unless
// staff have kept it since.
pub proof fn kept_is_never_undone(order: Order, at: Size) {
  require has_to_stay(order.steps, at)
  claim order.steps[at].may_be_in_effect()
  claim order.steps[at].undo_attempts == 0 or order.steps[at].verdicts.has(:kept)
  claim order.offer(at) is not some(:undo)
  decreases order.steps.size - at

  prove every later in at + 1..order.steps.size {
    if has_to_stay(order.steps, later) { order.steps[later].may_be_in_effect() }
  } by {
    kept_is_never_undone(order, later)
  }
}

// Once an order that has stopped is idle, all that's left of it has to stay.
pub proof fn idle_leaves_only_kept(order: Order, first: Size) {
  require order.stop is not none and is_idle(order) and first <= order.steps.size
  claim every at in first..order.steps.size {
    order.steps[at].may_be_in_effect() == has_to_stay(order.steps, at)
  }

  decreases order.steps.size - first

  if first < order.steps.size { idle_leaves_only_kept(order, first + 1) }
}
