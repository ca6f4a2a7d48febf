import random
import ../tests/requests { who }

fn with_a_house() -> Ledger {
  Ledger(splits.split(103, [who("a", 1), who("b", 1), who("house", 0)], step: 5))
}

test "a refund after a second payment comes from whoever got that payment" {
  var ledger = Ledger(splits.split(3, [who("a", 1), who("b", 1), who("c", 1)]))
  expect ledger.pay(1) == [1, 0, 0]
  expect ledger.refund(1) == [1, 0, 0]
  expect ledger.pay(1) == [0, 1, 0]
  expect ledger.refund(1) == [0, 1, 0]
  expect ledger.pay(2) fails splits.PaymentProblem.payment_too_large(2, 1)
}

test "a floor plays no part in a refund" {
  var ledger = Ledger(splits.split(100, [who("a", 1, floor: 50), who("b", 9)]))
  expect ledger.pay(50) == [25, 25]
  expect ledger.refund(50) == [25, 25]
}

test "a leftover that was handed over comes back too, in steps of 1" {
  var ledger = with_a_house()
  expect ledger.pay(103) == [50, 50, 0]
  expect ledger.hand_leftover_to("house") == [0, 0, 3]

  var in_parts = copy ledger
  expect ledger.refund(103) == [50, 50, 3]
  expect in_parts.refund(40) == [20, 19, 1]
  expect in_parts.refund(63) == [30, 31, 2]
}

test "less than a step waits for the next refund, even if a payment comes between" {
  var ledger = Ledger(splits.split(100, [who("a", 1), who("b", 1)], step: 5))
  expect ledger.pay(22) == [10, 10]
  expect ledger.refund(7) == [5, 0] and ledger.waiting == 2
  expect ledger.pay(10) == [5, 5]
  expect ledger.refund(3) == [0, 5]
  expect ledger.refund(22) == [10, 10] and ledger.holdings == [0, 0]
}

test "a refunded piece that nobody was given comes back once a payment has given it" {
  var ledger = with_a_house()
  expect ledger.pay(22) == [10, 10, 0]
  expect ledger.refund(22) == [10, 10, 0]
  expect ledger.pay(3) == [5, 0, 0]
  expect ledger.refund(3) == [5, 0, 0]
}

test "refunds in a row share one payout" {
  var ledger = Ledger(splits.split(14, [who("a", 6), who("b", 6), who("c", 2)]))
  expect ledger.pay(14) == [6, 6, 2]
  expect ledger.refund(10) == [5, 4, 1]
  expect ledger.refund(1) == [0, 1, 0]
  expect ledger.refund(3) == [1, 1, 1]
}

test "even a payment of 0 makes the next refund start afresh" {
  var ledger = Ledger(splits.split(6, [who("a", 1), who("b", 1), who("c", 4)]))
  expect ledger.pay(6) == [1, 1, 4]
  expect ledger.refund(2) == [0, 0, 2]

  var interrupted = copy ledger
  expect ledger.refund(1) == [1, 0, 0]
  expect interrupted.pay(0) == [0, 0, 0]
  expect interrupted.refund(1) == [0, 0, 1]
}

test "a refund that's negative or too large is refused, and changes nothing" {
  var ledger = with_a_house()
  _ = ledger.pay(22)
  _ = ledger.refund(7)
  before = ledger
  expect ledger.refund(each(Int.min_value(), -1, 16, Int.max_value())) fails :refund_out_of_range
  expect ledger == before
}

test "a leftover can't be handed over before it's in, a second time or after a full refund" {
  var ledger = with_a_house()
  _ = ledger.pay(102)
  expect ledger.hand_leftover_to("house") fails :leftover_not_in_hand
  _ = ledger.pay(1)

  var refunded = copy ledger
  expect refunded.refund(103) == [50, 50, 0]
  expect refunded.hand_leftover_to("house") fails :leftover_not_in_hand

  expect ledger.refund(101) == [50, 50, 0]
  expect ledger.hand_leftover_to("house") == [0, 0, 3]
  expect ledger.hand_leftover_to("a") fails :leftover_not_in_hand
  expect ledger.refund(2) == [0, 0, 3]
}

test "a cap refuses a handover, and a piece that waits comes back once someone else takes it" {
  var ledger = Ledger(splits.split(103, [who("a", 1), who("b", 1, cap: 52)], step: 5))
  expect ledger.pay(103) == [50, 50]
  before = ledger
  expect ledger.hand_leftover_to("b") fails splits.HandoverProblem.above_cap("b", 53, 52)
  expect ledger == before

  expect ledger.refund(7) == [5, 0] and ledger.waiting == 2
  expect ledger.hand_leftover_to("a") == [3, 0]
  expect ledger.refund(1) == [1, 2] and ledger.waiting == 0
  expect ledger.refund(95) == [47, 48] and ledger.holdings == [0, 0]
}

test "handing over a leftover of 0 keeps the split's step" {
  var ledger = Ledger(splits.split(100, [who("a", 1), who("b", 1)], step: 5))
  _ = ledger.pay(100)
  expect ledger.hand_leftover_to("b") == [0, 0]
  expect ledger.refund(7) == [5, 0]
}

type Move = pay(Int) | hand_over(Text) | refund(Int)

// What someone who only watches the money knows. A row is the refunds since the last payment or
// handover.
data Books {
  split: Split,
  holdings: List<Int>,
  refund_step: Int,
  received: Int = 0,
  refunded: Int = 0,
  returned: Int = 0,
  row: Payout? = none,
}

fn Books.new(split: Split) -> Books {
  Books { split, holdings: List.filled(split.shares.size, 0), refund_step: split.step }
}

// Makes the move, and checks what must hold however a refund is shared out.
fn Books.watch(edit self, edit ledger: Ledger, move: Move) {
  match move {
    :pay(payment) => {
      @note_given(ledger.pay(payment))
      @received += payment
    }
    :hand_over(key) => {
      amounts = ledger.hand_leftover_to(key) catch _ { return }
      @note_given(amounts)
      if amounts.sum() > 0 { @refund_step = 1 }
    }
    :refund(refund) => {
      amounts = ledger.refund(refund)
      @refunded += refund
      for at, amount in amounts {
        expect 0 <= amount <= @holdings[at] and amount % @refund_step == 0
      }

      expect amounts == @next_installments()
      for at, amount in amounts { @holdings[at] -= amount }
      @returned += amounts.sum()
      expect 0 <= @refunded - @returned < @refund_step
    }
  }

  if @refunded == @received { expect @holdings.all(holding => holding == 0) }
}

fn Books.note_given(edit self, amounts: [Int]) {
  for at, amount in amounts { @holdings[at] += amount }
  @row = none
}

// What the row's payout gives once all that's been refunded has gone into it. With no weights, the
// floors make its shares the holdings outright. Its leftover is the piece that nobody was given.
fn Books.next_installments(edit self) -> List<Int> {
  holders = List.filled_by(@holdings.size, at => {
    who(@split.shares[at].recipient.key, 0, floor: @holdings[at])
  })

  var row = @row else splits.split(@received - @returned, holders, @refund_step).payout()
  amounts = row.pay(@refunded - @returned - row.received % row.step).amounts()
  @row = row
  amounts
}

// Many amounts are a step or so, and many are all that's left, or nearly.
fn amount_up_to(edit rng: random.Rng, most: Int, step: Int) -> Int {
  limit = if rng.below(2) == 0 { most } else { min(most / 3, step) * 3 }
  if limit == 0 or rng.below(3) == 0 { return most - rng.below(min(most, 2) + 1) }
  rng.below(limit)
}

fn Books.any_move(self, edit rng: random.Rng) -> Move {
  if rng.below(5) == 0 and not @split.shares.is_empty() {
    return :hand_over(@split.shares[rng.below(@split.shares.size)].recipient.key)
  }

  if rng.below(2) == 0 {
    :pay(amount_up_to(edit rng, @split.total - @received, @split.step))
  } else {
    :refund(amount_up_to(edit rng, @received - @refunded, @split.step))
  }
}

test "in any mix of moves, nobody returns more than they hold, and in the end all hold 0" (
  seed: u64,
) {
  var rng = random.new(seed)
  for _ in 0..20 {
    split = requests.well_formed(edit rng).split() catch _ { continue }
    var ledger = Ledger(split), books = Books(split)
    for _ in 0..rng.below(16) { books.watch(edit ledger, books.any_move(edit rng)) }
    books.watch(edit ledger, :refund(books.received - books.refunded))
  }
}

fn watch_every_run(ledger: Ledger, books: Books, length: Int) {
  if length == 0 { return }

  var moves: List<Move> = [:hand_over("a"), :hand_over("house")]
  for payment in 1..=books.split.total - books.received { moves.push(:pay(payment)) }
  for refund in 1..=books.received - books.refunded { moves.push(:refund(refund)) }
  for move in moves {
    var next_ledger = copy ledger, next_books = copy books
    next_books.watch(edit next_ledger, move)
    watch_every_run(next_ledger, next_books, length - 1)
  }
}

test "that goes for every run of five moves on a split of 8" {
  recipients = [who("b", 2), who("a", 1, floor: 3), who("house", 0)]
  split = splits.split(8, recipients, step: each(1, 2, 3))
  watch_every_run(Ledger(split), Books(split), 5)
}
