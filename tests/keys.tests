// Keys often come from outside, as a customer's name does, and they're printed in the explanation
// and in the messages of problems.

import splits { Recipient }

test "a key with a line break can't add a false line to the explanation" {
  pay = splits.split(100, [
    Recipient { key: "ann", weight: 1 },
    Recipient { key: "ann gets 0: it has no weight.\nbo", weight: 1 },
  ])

  expect pay.explain().lines() == [
    "Splitting 100.",
    "Round 1 divides 100 by a total weight of 2.",
    "ann gets 50: round 1 offers 100 × 1/2 = 50.",
    `ann gets 0: it has no weight.\u{a}bo gets 50: round 1 offers 100 × 1/2 = 50.`,
  ]
}

// All that's printed about a recipient with this key: for each basis, each problem that names it,
// and its installments, with a share and without.
fn lines_about(key: Str) -> List<Text> {
  who = Recipient { key, weight: 1 }
  other = Recipient { key: "{key}, too", weight: 1 }
  cases: List<List<Recipient>> = [
    [who, other],
    [Recipient { ..who, floor: 15 }, other],
    [Recipient { ..who, cap: 5 }, other],
    [Recipient { ..who, weight: 0 }, other],
    [who, who],
    [Recipient { ..who, weight: -1 }],
    [Recipient { ..who, floor: -1 }],
    [Recipient { ..who, floor: 6, cap: 5 }],
    [Recipient { ..who, floor: 6, cap: 9 }],
  ]

  cases.flat_map(recipients => printed(recipients).split('\n').map(line => "{line}"))
}

fn printed(recipients: [Recipient]) -> Text {
  split = splits.split(20, recipients, step: 5) catch problem { return "{problem}" }
  var payout = split.payout()
  sentences = split.derivations() + payout.pay(5).derivations()
  "{split.explain()}\n{sentences.join("\n")}"
}

fn changes_only_its_own_name(key: Str) -> Bool {
  marked = key.replace(`\u{`, `\u{5c}u{`)
  name = marked.chars.map(c => if c.is_unsafe_to_print() { "\\u\{{Int(c).hex(1)}}" } else { "{c}" })
  lines_about(key) == lines_about("KEY").map(line => line.replace("KEY", name.join("")))
}

test "whatever a key holds, it's shown on its own line, with nothing that a terminal acts on" (
  key: Text,
) {
  expect changes_only_its_own_name(key)
  expect lines_about(key).all(line => not line.chars.any(c => c.is_unsafe_to_print()))
}

test "that goes for each kind of character that breaks a line, moves the cursor or turns text" {
  code = each(0x0, 0x8, 0x9, 0xa, 0xd, 0x1b, 0x7f, 0x85, 0x9b, 0x2028, 0x2029, 0x202e, 0x2066)
  c = Char.of(u32(code)) else panic("these are all characters")
  expect c.is_unsafe_to_print() and changes_only_its_own_name("a{c}é{c}")
}

test "any other key is shown as it is, and a share always keeps the key that it was given" {
  pay = splits.split(2, [
    Recipient { key: `HQ\"Zoë" 王`, weight: 1 },
    Recipient { key: "bo\r", weight: 1 },
  ])

  expect pay.derivations()[0].starts_with(`HQ\"Zoë" 王 gets 1: `)
  expect pay.share_of("bo\r")?.recipient.key == "bo\r"
}

test "a handover's sentence and its refusals print a key in the same way" {
  split = splits.split(
    13,
    [Recipient { key: "a\nb", weight: 1 }, Recipient { key: "c\rd", weight: 1, cap: 5 }],
    step: 5,
  )

  (key, expected) = each(
    ("a\nb", `a\u{a}b gets 8: its share of 5, and the leftover of 3.`),
    ("c\rd", `"c\u{d}d" would get 8 with the leftover, but has a cap of 5`),
    ("é\nf", `no recipient has the key "é\u{a}f"`),
    (`a\u{a}b`, `no recipient has the key "a\u{5c}u{a}b"`),
  )
  text = (split.hand_leftover_to(key).sentence) catch problem { "{problem}" }
  expect text == expected
}

test "a key that spells a code doesn't print like the key that has that character" {
  keys = ["a\nb", `a\u{a}b`, `C:\users`]
  pay = splits.split(3, keys.map(key => Recipient { key, weight: 1 }))
  expect pay.derivations() == [
    `a\u{a}b gets 1: round 1 offers 3 × 1/3 = 1.`,
    `a\u{5c}u{a}b gets 1: round 1 offers 3 × 1/3 = 1.`,
    `C:\users gets 1: round 1 offers 3 × 1/3 = 1.`,
  ]

  expect pay.shares.map(share => share.recipient.key) == ["a\nb", `a\u{a}b`, `C:\users`]
}

test "nor does it in a refusal" {
  who = Recipient { key: `a\u{a}b`, weight: 1 }
  expect printed([who, who]) == `more than one recipient has the key "a\u{5c}u{a}b"`
}

// Every key of up to four pieces, each a part of a code or a character that needs one.
fn keys_like_codes() -> List<Text> {
  var keys: List<Text> = [""]
  for _ in 0..4 {
    pieces = ["", `\`, "u", "\{", `u{a}`, `u{5c}`, "\n", "é"]
    keys = Set.of(keys.flat_map(key => pieces.map(piece => "{key}{piece}"))).keys()
  }

  keys
}

// The brackets pick out the lines that name the key.
test "no line about a key is also a line about another" {
  var owners = Map<Text, Text>()
  for key in keys_like_codes() {
    for line in lines_about("<{key}>").filter(line => line.contains("<")) {
      expect owners.get_or_insert(line, key) == key
    }
  }
}

test "only a backslash that would seem to start a code is written as one" {
  for key in keys_like_codes() { expect changes_only_its_own_name(key) }
}
