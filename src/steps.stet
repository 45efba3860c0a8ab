// One step of an order, and what's known about it. orders.stet decides how it may change.
import ./plans { Definition }

pub data Step {
  definition: Definition,
  needs: List<Size>,  // The positions of the steps that it relies on.
}
