// What a service is sent, and what it sends back.
import ./words { Details, Name }

pub table Action | word: Str {
  perform        | "DO"
  undo           | "UNDO"
}

// The first four words of a message, which the service repeats in its answer. Attempts count
// from 1.
pub data MessageId { action: Action, order: Name, step: Name, attempt: Int }

pub data Message { id: MessageId, details: Details }

pub type PauseSeconds = Int where 1 <= it <= 86_400

// What a service says of a message. Only a DO can be deferred.
pub type Response = confirmed | refused | deferred(pause: PauseSeconds)

// A response as it goes on record.
pub type Answer = confirmed | refused | deferred

pub table Response.answer(self) -> Answer {
  :confirmed   => :confirmed
  :refused     => :refused
  :deferred(_) => :deferred
}

claim every response: Response {
  (response.answer() is :confirmed) == (response is :confirmed)
    and (response.answer() is :refused) == (response is :refused)
}

pub fn Message.line(self) -> Text {
  head = "{@id.action.word} {@id.order} {@id.step} {@id.attempt}"
  if @details.is_empty() { head } else { "{head} {@details}" }
}
