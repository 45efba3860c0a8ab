// The text that clients send. Its limits are part of its types, so they're checked where it's read.

// The name of a plan, a step, a service or an order.
pub type Name = Text where is_name(it)

fn is_name(text: Str) -> Bool {
  1 <= text.size <= 64
    and text.bytes.all(c => c is 'a'..='z' | 'A'..='Z' | '0'..='9' | '-' | '_' | '.')
}
