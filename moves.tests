// Most of these questions have about 2^40 configurations between their two ends. They're decided in
// a small budget only because the search doesn't try the same changes in every order.

import ./preferences { Comparison, Preferences }
import ./samples { near_miss }
import ./test/products { Question, follower, independent }

fn Question.answer(self, budget: Int) -> Comparison {
  Preferences.new(@tables).compare(@first, @second, budget)
}

test "the near miss takes one try" {
  expect near_miss().answer(0) == :undecided and near_miss().answer(1) == :incomparable
}

test "options that already agree, and that nothing depends on, are left alone" {
  var question = near_miss()
  for n in 0..40 { question.add(follower("extra {n}", "a"), "1", "1") }
  expect question.answer(1) == :incomparable
}

test "options that nothing depends on are finished in just one order" {
  var question = near_miss()
  for n in 0..40 { question.add(follower("extra {n}", "a"), "0", "1") }
  expect question.answer(41) == :incomparable
}

test "unrelated groups of options are searched one at a time" {
  var question = near_miss()
  for n in 0..40 {
    question.add(independent("leader {n}"), "1", "0")
    question.add(follower("follower {n}", "leader {n}"), "1", "0")
  }

  expect question.answer(121) == :incomparable
}

test "a small group that can't be finished is found before a large one is started" {
  var question = near_miss()
  question.add(independent("hub"), "1", "0")
  for n in 0..40 {
    question.add(follower("spoke {n}", "hub"), "1", "0")
    question.add(follower("rim {n}", "spoke {n}"), "1", "0")
  }

  if each(false, true) { question.tables.reverse() }
  expect question.answer(1) == :incomparable
}

test "flips to the goal go first and those from it last, then later options and smaller steps" {
  // Each option prefers higher values.
  (row, goal) = ([Size(3), 2, 1, 0], [Size(2), 3, 0])
  expected: List<Flip> = [(1, 3), (0, 2), (1, 1), (1, 2), (0, 1), (0, 3), (2, 1), (2, 2)].map(
    ((option, to)) => Flip { option, from: 0, to }
  )
  expect expected.reversed().sorted_by(flip => priority(row, goal[flip.option], flip)) == expected
}
