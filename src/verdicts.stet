// What staff say became of a step.
import ./words { Name, Note }

pub type Verdict =
  | done    // Its service did carry it out.
  | undone  // It's no longer in effect, or never was.
  | kept    // It's staying in effect.

// A verdict as it goes on record. `staff_name` goes with the sender's token, and needn't be a Name.
pub data Settlement { step: Name, verdict: Verdict, staff_name: Text, reason: Note }
