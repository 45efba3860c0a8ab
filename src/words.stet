// The text that clients send. Its limits are part of its types, so they're checked where it's read.

// The name of a plan, a step, a service or an order.
pub type Name = Text where is_name(it)

// What the services need to know about an order, such as the words to engrave.
pub type Details = Text where it.size <= 4_096 and is_one_line(it)

pub const max_note_size = 256

// What a service tells staff with an answer, such as the number of the book that it set aside.
pub type Note = Text where it.size <= max_note_size and is_one_line(it)

fn is_name(text: Str) -> Bool {
  1 <= text.size <= 64
    and text.bytes.all(c => c is 'a'..='z' | 'A'..='Z' | '0'..='9' | '-' | '_' | '.')
}

// This text is passed on to other clients, so it mustn't be able to pass for a line of the
// server's.
fn is_one_line(text: Str) -> Bool { not text.chars.any(c => c.is_unsafe_to_print()) }
