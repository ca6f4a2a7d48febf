// Why different keys print differently: whatever looks like a code in the text is one, so the text
// can be read back a character at a time.

part of keys

proof fn plain_key_is_its_spelling(key: Str) {
  require not key.chars.any(c => c.is_unsafe_to_print()), not key.contains(code_start)
  claim spelling(key) == key
  decreases key.size

  if key.decode_char(0) is some((_, size)) {
    prove every at in 0..=key.size - size {
      if appears_at(key[size..], code_start, at) { appears_at(key, code_start, at + size) }
    }

    plain_key_is_its_spelling(key[size..])
  }
}

proof fn character_is_its_bytes(key: Str, first: Char, size: Int) {
  require key.decode_char(0) == (first, size)
  claim "{first}" == key[..size]
}

proof fn only_codes_look_like_codes(key: Str) {
  claim spelling(key).starts_with(code_start) == needs_code_first(key)
}

proof fn only_one_code_fits(a: Char, b: Char, after_a: [u8], after_b: [u8]) {
  require code_for(a).bytes + after_a == code_for(b).bytes + after_b
  claim a == b and after_a == after_b
}

pub proof fn only_one_key_fits(a: Str, b: Str) {
  require spelling(a) == spelling(b)
  claim a == b
  decreases a.size

  if a.decode_char(0) is some((first_a, size_a)) and b.decode_char(0) is some((first_b, size_b)) {
    // So both begin with a code, or neither does.
    only_codes_look_like_codes(a)
    only_codes_look_like_codes(b)
    if needs_code_first(a) {
      only_one_code_fits(first_a, first_b, spelling(a[size_a..]), spelling(b[size_b..]))
      character_is_its_bytes(a, first_a, size_a)
      character_is_its_bytes(b, first_b, size_b)
    }

    only_one_key_fits(a[size_a..], b[size_b..])
  }
}
