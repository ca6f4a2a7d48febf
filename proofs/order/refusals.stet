// Why the order of the recipients can't change a refusal: whether a problem is true and comes first
// doesn't depend on that order, and only one problem can be both.

part of proved

spec fn is_reported(problem: Problem, total: Int, recipients: [Recipient], step: Int) -> Bool {
  problem.is_true_of(total, recipients, step) and problem.comes_first(total, recipients, step)
}

proof fn still_comes_first(
  problem: Problem,
  total: Int,
  recipients: [Recipient],
  reordered: [Recipient],
  step: Int,
) {
  require is_permutation(recipients, reordered), is_reported(problem, total, recipients, step)
  claim is_reported(problem, total, reordered, step)

  permutation_has_same_items(recipients, reordered)
}

proof fn only_one_problem_comes_first(
  a: Problem,
  b: Problem,
  total: Int,
  recipients: [Recipient],
  step: Int,
) {
  require is_reported(a, total, recipients, step), is_reported(b, total, recipients, step)
  claim a == b
}
