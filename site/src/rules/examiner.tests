import ./drawing { Stretch }
import ./samples { initials, parse, trio }
import ./students { sit }

test "a careful student meets every kind of question and every trap" (seed: u32) {
  attempts = sit(seed, none).book.attempts
  expect attempts.map(attempt => attempt.question.kind()) == usual_kinds.repeat(3)
  expect attempts.map(attempt => attempt.question.drawing().tree.members().size)
    == [5, 5, 5, 5, 6, 6, 6, 6, 7, 7, 7, 7]
  for method in Method.all { expect chances(attempts, method) >= 2 }
}

test "a tree keeps its history from one question to the next" (seed: u32, method: Method?) {
  for on_one_tree in sit(seed, method).book.attempts.chunks(questions_per_tree) {
    first = on_one_tree[0].question.drawing().tree
    expect on_one_tree.all(attempt => kinship.agree(first, attempt.question.drawing().tree))
  }
}

test "once a method has a clue, every question catches it out" (seed: u32, method: Method) {
  attempts = sit(seed, method).book.attempts
  first_clue =
    attempts.find_where(attempt => attempt.supports == some(method)) else panic("no clue")
  expect attempts[first_clue..].all(attempt => attempt.supports == some(method))
}

test "no one answer is usually right" {
  var counts = Map<Text, Int>()
  for seed in 0..50 {
    for attempt in sit(u32(seed), none).book.attempts {
      match attempt.answer {
        :closer(closer) => counts.get_or_insert(closer.name, 0) += 1
        :agree(is_same) => counts.get_or_insert("{is_same}", 0) += 1
        :branch(_) => {}
      }
    }
  }

  // There are 300 questions about relatives, and 150 comparisons.
  for answer in ["first", "second", "tie"] { expect 50 <= (counts.get(answer) else 0) <= 150 }
  for answer in ["true", "false"] { expect 50 <= (counts.get(answer) else 0) <= 100 }
}

// A repeat on a tree of seven would be rare even if nothing stopped it, so this takes many drills.
test "no three species are compared twice on one tree, right up to the last question" {
  set_time_limit(120s)
  method = each(Method.tips, Method.forks, Method.lengths)
  for seed in 0..60 {
    attempts = sit(u32(seed), method).book.attempts
    expect attempts.size == 18
    for on_one_tree in attempts.chunks(4) {
      compared = on_one_tree.filter_map(attempt => {
        :closer(_, asked) = attempt.question else return none
        initials(species.alphabetical(asked.members()))
      })

      expect Set.of(compared).size == compared.size
    }
  }
}

// The drill's own stretches only make even gaps, so a gap of one has to be drawn by hand.
test "a trap for measuring needs a gap of two units, whichever relative is offered first" {
  plan = Plan { kind: :closer, target: :lengths, closer: :tie }
  (asked, gap) = (trio(each("jbd", "jdb")), each(0..=3))
  detail = Detail.stretched(Map.of([Species.bika], it => (it, Stretch(gap))))
  question = Question.closer(Drawing { tree: parse("(j(bd))"), detail }, asked)
  expect Method.lengths.is_exposed_by(question) == (gap > 0)
  expect suits(question, plan) == (gap >= 2)
}

test "nobody is caught measuring by lengths that look the same" (seed: u32, method: Method?) {
  for attempt in sit(seed, method, guesses: 0.3).book.attempts {
    if attempt.question is :closer(shown, asked) and attempt.exposes.has(:lengths) {
      to_first = shown.length_between(asked.subject, asked.first)
      expect (to_first - shown.length_between(asked.subject, asked.second)).abs() >= 2
    }
  }
}

test "a question is new even if no trap can be found for it" {
  for seed in 0..60 {
    var rng = random.new(seed), book = Casebook()
    for _ in 0..2 {
      question = next_question(edit rng, book, drafts: 0)
      book.record(Attempt(question, question.right_answer()))
    }

    [:closer(_, one), :closer(_, other)] = book.attempts.map(attempt => attempt.question)
      else panic("the first two questions compare relatives")
    expect Set.of(one.members()) != Set.of(other.members())
  }
}
