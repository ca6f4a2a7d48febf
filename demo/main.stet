// Splits cents, pixels and workers.

import splits { Recipient }

fn main() {
  Console.print("A bill of $100.00 among three friends, in cents:")
  show(10_000, [
    Recipient { key: "cy", weight: 1 },
    Recipient { key: "ann", weight: 1 },
    Recipient { key: "bo", weight: 1 },
  ])

  Console.print("\nA window of 1366 pixels, on a grid of 8:")
  show(
    1366,
    [
      Recipient { key: "sidebar", weight: 1, floor: 240 },
      Recipient { key: "editor", weight: 5, cap: 720 },
      Recipient { key: "preview", weight: 2 },
    ],
    step: 8,
  )

  Console.print("\nFive workers, for queues that need three each:")
  show(5, [
    Recipient { key: "mail", weight: 9, floor: 3 },
    Recipient { key: "video", weight: 4, floor: 3 },
  ])
}

fn show(total: Int, recipients: [Recipient], step: Int = 1) {
  split = splits.split(total, recipients, step) catch problem {
    Console.print("Refused: {problem}.")
    return
  }

  Console.print(split.explain())
}
