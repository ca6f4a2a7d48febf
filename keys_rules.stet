// The terms in which claims say how a key is printed. None of this is compiled.

part of keys

// What `printable` writes, from the front, so that a proof can follow it by induction.
pub spec fn spelling(key: Str) -> [u8] {
  decreases key.size

  (c, size) = key.decode_char(0) else return []
  start = if needs_code_first(key) { code_for(c) } else { key[..size] }
  start + spelling(key[size..])
}

spec fn needs_code_first(key: Str) -> Bool {
  key.decode_char(0) is some((c, _)) and (c.is_unsafe_to_print() or key.starts_with(code_start))
}
