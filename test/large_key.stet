// Prints a key that needs millions of codes. If telling whether a backslash starts a code took a
// search, this would take quadratic time.

import splits { Recipient }
import ./large/million { check, count }

fn main() {
  split = splits.split(1, [Recipient { key: "\\u\{\n\\".repeat(count), weight: 1 }])
  name = `\u{5c}u{\u{a}\`.repeat(count)
  check(split.derivations()[0].starts_with("{name} gets 1: "), "a long key is written in codes")
}
