// The texts that callers choose, and their limits.

const name_bytes =
  ascii_set_where(c => c is 'a'..='z' | 'A'..='Z' | '0'..='9' | '_' | '-' | '.' | ':')

// Names a gateway, a merchant or a kind of call. It's always safe as a segment of a path.
pub type Name = Text
  where is_name(it), "must be 1 to 64 letters, digits or _-.: and can't begin with a dot"

fn is_name(text: Str) -> Bool {
  1 <= text.size <= 64 and not text.starts_with(".") and text.bytes.all(c => name_bytes.has(c))
}

expect is_name("lagos-1") and is_name("charge.success") and is_name("a".repeat(64))
expect not is_name(each("", "..", "a/b", "a b", "ọja")) and not is_name("a".repeat(65))

pub type Title = Text
  where not it.is_blank() and it.char_count() <= 200, "must be 1 to 200 characters"

// An id that another system made up, for a payment or an event.
pub type Reference = Text where 1 <= it.size <= 200, "must be 1 to 200 bytes"
