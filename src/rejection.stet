// Why a request was rejected. The client gets "ERR" and the case's name, and nothing has changed.
pub type Rejection =
  | denied            // The client hasn't signed in, or may not do that.
  | try_later         // The client's address has sent too many short, wrong tokens.
  | unknown_command   // There's no such command.
  | malformed         // An argument is missing, misspelled or out of range.
  | too_many_steps    // The plan is over the limit.
  | duplicate_step    // Two of the plan's steps have the same name.
  | unknown_step      // There's no such step. In a plan, there's none earlier in the list.
  | unknown_service   // The plan names a service that has no token, so it can't call in.
  | unknown_plan      // There's no such plan.
  | unknown_order     // There's no such order.
  | order_exists      // An order with another plan or other details has that id.
  | not_sent          // The answer is to a message that hasn't been handed out.
  | already_answered  // The answer contradicts an earlier one.
  | irreversible      // The order can't be canceled, because an irreversible step was handed out.
  | too_late          // The answer is to a DO, and the step has had an UNDO or is undone.
  | last_attempt      // The DO can't be deferred, because the plan allows no attempt after it.
  | cannot_settle     // The verdict isn't for such a step.
  | still_out         // The verdict has to wait for the deadline of the step's latest DO.
  | relied_on         // The step can't be undone while one that relied on it may be in effect.
