// Prints a recipient's key, for every sentence and refusal that names one.

part keys_rules, proofs/keys

const code_start = `\u{`

// The key as it's printed. A character that could break the line, move the cursor or turn the text
// is written as its code, such as `\u{a}`, or a key could add a false line or hide a true one. So
// is a backslash that would seem to start a code, or two keys could print as the same text.
pub fn printable(key: Str) -> Text {
  claim result == spelling(key)
  claim if not key.chars.any(c => c.is_unsafe_to_print()) and not key.contains(code_start) {
    result == key
  }

  if not key.chars.any(c => c.is_unsafe_to_print()) and not key.contains(code_start) {
    proof plain_key_is_its_spelling(key)
    return key
  }

  with_codes(key)
}

// If this loop is in `printable`, a caller's `claim never panics` isn't proved (slow/caller.sh).
fn with_codes(key: Str) -> Text {
  claim result == spelling(key)

  var text = "", rest = key
  while rest.decode_char(0) is some((c, size)) {
    invariant text + spelling(rest) == spelling(key)
    decreases rest.size

    if c.is_unsafe_to_print() or rest.starts_with(code_start) {
      text.add(code_for(c))
    } else {
      proof character_is_its_bytes(rest, c, size)
      text.push_char(c)
    }

    rest = rest[size..]
  }

  text
}

fn code_for(c: Char) -> Text { "{code_start}{Int(c).hex(1)}}" }

pub fn quoted(key: Str) -> Text { "\"{printable(key)}\"" }
