// One step of an order, and what's known about it. orders.stet decides how it may change.
import ./messages { Answer }
import ./plans { Definition }
import ./words { Note }

pub data Step {
  definition: Definition,
  needs: List<Size>,             // The positions of the steps that it relies on.
  attempts: List<Answer?> = [],  // The answer to each DO that was handed out, if there is one.
  note: Note = "",               // The latest that its service sent.
}

pub fn Step.was_handed_out(self) -> Bool { not @attempts.is_empty() }

pub fn Step.is_confirmed(self) -> Bool { @attempts.any(answer => answer is some(:confirmed)) }
