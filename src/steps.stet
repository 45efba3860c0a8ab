// One step of an order, and what's known about it. orders.stet decides how it may change.
import ./messages { Answer }
import ./plans { Definition }
import ./verdicts { Verdict }
import ./words { Note }

pub data Step {
  definition: Definition,
  needs: List<Size>,             // The positions of the steps that it relies on.
  attempts: List<Answer?> = [],  // The answer to each DO that was handed out, if there is one.
  undo_attempts: Size = 0,       // How many UNDOs were handed out.
  undo_answer: Answer? = none,   // The latest answer to any of them.
  deadline: Moment? = none,      // While this is set, the step has no message on offer.
  note: Note = "",               // The latest that its service sent.
  sent_back_to: Int? = none,     // Its place in line, if that's no longer its order's.
  verdicts: List<Verdict> = [],  // What staff have said of it. Its order records who and why.
  paused_until: Moment? = none,  // The end of a deferral's pause. Read it by `Order.end_of_pause`.
}

pub fn Step.was_handed_out(self) -> Bool {
  claim result == (@attempts.size > 0)

  not @attempts.is_empty()
}

pub fn Step.is_confirmed(self) -> Bool {
  claim result == (@attempts.has(:confirmed) or @verdicts.has(:done))

  @attempts.any(answer => answer is some(:confirmed)) or @verdicts.has(:done)
}

// An attempt that has no answer may have been carried out.
pub fn Step.may_have_happened(self) -> Bool {
  claim result == (@attempts.has(none) or @attempts.has(:confirmed) or @verdicts.has(:done))

  @attempts.any(answer => answer is none | some(:confirmed)) or @verdicts.has(:done)
}

pub fn Step.is_undone(self) -> Bool {
  // An UNDO that was only handed out, or was refused, doesn't count.
  claim result == (@undo_answer == some(Answer.confirmed) or @verdicts.has(:undone))

  @undo_answer is some(:confirmed) or @verdicts.has(:undone)
}

pub fn Step.may_be_in_effect(self) -> Bool {
  claim result
    == (@undo_answer is not some(:confirmed)
      and not @verdicts.has(:undone)
      and (@verdicts.has(:done)
        or any answer in @attempts { answer is not some(:refused | :deferred) }))

  @may_have_happened() and not @is_undone()
}

// Whether its latest DO was deferred. An earlier one may still have been carried out.
pub fn Step.is_deferred(self) -> Bool { @attempts.last() is some(some(:deferred)) }

// Whether its service mustn't be asked to undo it.
pub fn Step.is_permanent(self) -> Bool { @definition.is_irreversible or @verdicts.has(:kept) }

// Whether the deadline of its latest DO is running.
pub fn Step.is_still_out(self) -> Bool { @deadline is not none and @undo_attempts == 0 }

// Whether it needs staff to look into it, if its order has stopped.
pub fn Step.is_stuck(self) -> Bool {
  if not @may_be_in_effect() or @verdicts.has(:kept) { return false }
  if @definition.is_irreversible { return not @is_confirmed() and not @is_still_out() }

  // Only the latest UNDO can still have its deadline running.
  undos_out = if @deadline is none { 0 } else { 1 }
  @undo_answer is some(:refused) or @undo_attempts > undos_out
}

// `note` is empty if the answer had none.
pub fn Step.update_note(edit self, note: Note) {
  if not note.is_empty() { @note = note }
}
