import ./students { sit }

test "a careful student meets every kind of question and every trap" (seed: u32) {
  attempts = sit(seed, none).book.attempts
  expect attempts.map(attempt => attempt.question.kind()) == usual_kinds.repeat(3)
  expect attempts.map(attempt => attempt.question.drawing().tree.members().size)
    == [5, 5, 5, 5, 6, 6, 6, 6, 7, 7, 7, 7]
  for method in Method.all { expect chances(attempts, method) >= 2 }
}

test "a tree keeps its history from one question to the next" (seed: u32, method: Method?) {
  for on_one_tree in sit(seed, method).book.attempts.chunks(questions_per_tree) {
    first = on_one_tree[0].question.drawing().tree
    expect on_one_tree.all(attempt => kinship.agree(first, attempt.question.drawing().tree))
  }
}

test "once a method has a clue, every question catches it out" (seed: u32, method: Method) {
  attempts = sit(seed, method).book.attempts
  first_clue =
    attempts.find_where(attempt => attempt.supports == some(method)) else panic("no clue")
  expect attempts[first_clue..].all(attempt => attempt.supports == some(method))
}

test "no one answer is usually right" {
  var counts = Map<Text, Int>()
  for seed in 0..50 {
    for attempt in sit(u32(seed), none).book.attempts {
      match attempt.answer {
        :closer(closer) => counts.get_or_insert(closer.name, 0) += 1
        :agree(is_same) => counts.get_or_insert("{is_same}", 0) += 1
        :branch(_) => {}
      }
    }
  }

  // There are 300 questions about relatives, and 150 comparisons.
  for answer in ["first", "second", "tie"] { expect 50 <= (counts.get(answer) else 0) <= 150 }
  for answer in ["true", "false"] { expect 50 <= (counts.get(answer) else 0) <= 100 }
}
