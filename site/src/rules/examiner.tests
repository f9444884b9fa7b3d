import ./drawing { Stretch }
import ./owed_tie { is_unresolved_tie }
import ./samples { bush, example, initials, parse, random_newick, trio, written }
import ./students { sit }

test "a careful student meets every kind of question and every trap" (seed: u32) {
  attempts = sit(seed, none).book.attempts
  expect attempts.map(attempt => attempt.question.kind()) == usual_kinds.repeat(3)
  expect attempts.map(attempt => attempt.question.drawing().tree.members().size)
    == [5, 5, 5, 5, 6, 6, 6, 6, 7, 7, 7, 7]
  for method in Method.all { expect chances(attempts, method) >= 2 }
}

test "a tree keeps its history from one question to the next" (seed: u32, method: Method?) {
  for on_one_tree in sit(seed, method).book.attempts.chunks(questions_per_tree) {
    first = on_one_tree[0].question.drawing().tree
    expect on_one_tree.all(attempt => kinship.agree(first, attempt.question.drawing().tree))
  }
}

test "once a method has a clue, every question catches it out" (seed: u32, method: Method) {
  attempts = sit(seed, method).book.attempts
  first_clue =
    attempts.find_where(attempt => attempt.supports == some(method)) else panic("no clue")
  expect attempts[first_clue..].all(attempt => attempt.supports == some(method))
}

test "no one answer is usually right" {
  var counts = Map<Text, Int>()
  for seed in 0..50 {
    for attempt in sit(u32(seed), none).book.attempts {
      match attempt.answer {
        :closer(closer) => counts.get_or_insert(closer.name, 0) += 1
        :agree(is_same) => counts.get_or_insert("{is_same}", 0) += 1
        :branch(_) => {}
      }
    }
  }

  // There are 300 questions about relatives, and 150 comparisons.
  for answer in ["first", "second", "tie"] { expect 50 <= (counts.get(answer) else 0) <= 150 }
  for answer in ["true", "false"] { expect 50 <= (counts.get(answer) else 0) <= 100 }
}

// A repeat on a tree of seven would be rare even if nothing stopped it, so this takes many drills.
test "no three species are compared twice on one tree, right up to the last question" {
  set_time_limit(120s)
  method = each(Method.tips, Method.forks, Method.lengths)
  for seed in 0..60 {
    attempts = sit(u32(seed), method).book.attempts
    expect attempts.size == 18
    for on_one_tree in attempts.chunks(4) {
      compared = on_one_tree.filter_map(attempt => {
        :closer(_, asked) = attempt.question else return none
        initials(species.in_code_order(asked.members()))
      })

      expect Set.of(compared).size == compared.size
    }
  }
}

// The drill's own stretches only make even gaps, so a gap of one has to be drawn by hand.
test "a trap for measuring needs a gap of two units, whichever relative is offered first" {
  plan = Plan { kind: :closer, target: :lengths, closer: :tie }
  (asked, gap) = (trio(each("jbd", "jdb")), each(0..=3))
  detail = Detail.stretched(Map.of([Species.bika], it => (it, Stretch(gap))))
  question = Question.closer(Drawing { tree: parse("(j(bd))"), detail }, asked)
  expect Method.lengths.is_exposed_by(question) == (gap > 0)
  expect suits(question, plan) == (gap >= 2)
}

test "nobody is caught measuring by lengths that look the same" (seed: u32, method: Method?) {
  for attempt in sit(seed, method, guesses: 0.3).book.attempts {
    if attempt.question is :closer(shown, asked) and attempt.exposes.has(:lengths) {
      to_first = shown.length_between(asked.subject, asked.first)
      expect (to_first - shown.length_between(asked.subject, asked.second)).abs() >= 2
    }
  }
}

test "a question is new even if no trap can be found for it" {
  for seed in 0..60 {
    var rng = random.new(seed), book = Casebook()
    for _ in 0..2 {
      question = next_question(edit rng, book, none, drafts: 0)
      book.record(Attempt(question, question.right_answer()))
    }

    [:closer(_, one), :closer(_, other)] = book.attempts.map(attempt => attempt.question)
      else panic("the first two questions compare relatives")
    expect Set.of(one.members()) != Set.of(other.members())
  }
}

type LabSize = Int where 5 <= it <= 12

test "a drill on any tree has its usual questions, and asks about an unresolved fork if there is one" (
  seed: u32,
  size: LabSize,
) {
  set_time_limit(120s)
  var rng = random.new(seed)
  given = LabTree(random_newick(edit rng, size)) catch :no_branch_of_three { return }
  questions = sit(seed, none, lab: given).book.attempts.map(attempt => attempt.question)
  expect questions.map(it => it.kind()) == usual_kinds.repeat(3)
  expect questions.map(it => it.drawing().tree.members().size)
    == [5, 5, 5, 5, 6, 6, 6, 6, 7, 7, 7, 7].map(it => min(it, size))
  expect questions.any(is_unresolved_tie) == given.tree.has_unresolved_fork()
  if questions.first_where(it => it.right_answer() == :closer(:tie)) is some(first_tie) {
    expect is_unresolved_tie(first_tie) == given.tree.has_unresolved_fork()
  }

  for question in questions {
    if question is :branch(shown, a, b) {
      expect 2 < kinship.common_branch(shown.tree, a, b).tip_count() < shown.tree.tip_count()
    }
  }
}

test "the unresolved tie is asked even if no trap can be found for it" {
  var rng = random.new(1), book = Casebook()
  for _ in 0..2 {
    question = next_question(edit rng, book, LabTree(example), drafts: 0)
    book.record(Attempt(question, question.right_answer()))
  }

  expect is_unresolved_tie(book.attempts[0].question)
}

test "the unresolved tie comes at no fixed place, and no one answer is usually right" {
  set_time_limit(120s)
  given = LabTree(each(example, bush))
  books = List.filled_by(50, seed => sit(u32(seed), none, lab: given).book)
  places = books.filter_map(book => book.attempts.find_where(it => is_unresolved_tie(it.question)))
  expect places.size == 50 and Set.of(places) == Set.of([0, 1, 4, 5, 8, 9])
  for closer in Closer.all {
    expect 50 <= books.sum(book => book.attempts.count(it => it.answer == :closer(closer))) <= 150
  }

  expect 50 <= books.sum(book => book.attempts.count(it => it.answer == :agree(true))) <= 100
}

test "drawing B has A's branches or contradicts them, and is never a resolved or blurred A" {
  start = Drawing { tree: parse("((PQR)ST)") }
  var rng = random.new(1), seen = Set<Text>()
  for _ in 0..20_000 {
    question = draft(edit rng, Plan { kind: :agree, target: none, closer: :tie }, start)
    :agree(_, other) = question else panic("not a comparison")
    seen.add(written(other.tree))
  }

  expect seen.has("(T(RPQ)S)") and seen.has("((PQS)RT)")
  expect seen.keys()
    .all(it => may_ask(:agree(start, Drawing { tree: parse(it) }), Casebook(), :not_owed))
  for never_drawn in ["(((PQ)R)ST)", "((PQR)(ST))", "(PQRST)", "((PQ)R(ST))"] {
    expect not may_ask(:agree(start, Drawing { tree: parse(never_drawn) }), Casebook(), :not_owed)
  }
}
