import crc
import ./drawing { Drawing }
import ./samples { bush, example, initials, random_newick, written }
import ./students { answer_by, sit }

test "a careful student finishes in twelve questions, with nothing named" (seed: u32) {
  book = sit(seed, none).book
  expect book.attempts.size == 12 and book.score() == 12 and book.named == []
}

test "a student who keeps to one method has that one named, and no other" (
  seed: u32,
  method: Method,
) {
  book = sit(seed, method).book
  expect book.named == [method] and book.favorite() == some(method)
  expect book.attempts.size == 18
}

test "a student who learns from the naming breaks the habit" (seed: u32, method: Method) {
  book = sit(seed, method, learns: true).book
  expect book.named == [method] and book.has_broken(method)
  expect book.score() == book.attempts.size - 4
}

test "the naming comes between an explanation and the next question" {
  var run = Drill(1)
  for number in 1..=4 {
    expect run.ambush(:tips) is none
    :asking(question) = run.stage else panic("no question")
    run.take_step(:answer(answer_by(:tips, question)))
    expect run.stage == :explaining and run.revealed == []
    expect run.held_back() == if number == 4 { some(Method.tips) } else { none }
    run.take_step(:advance)
  }

  expect run.stage == :naming(:tips) and run.revealed == [:tips]
  expect run.ambush(:tips) is not none and run.ambush(:forks) is none
  run.take_step(:advance)
  expect run.stage is :asking(_)
}

test "a question can't be skipped, answered twice or given another kind of answer" {
  asked = Log { seed: 1 }.replay()
  expect Log { seed: 1, steps: [:advance, :answer(:agree(true))] }.replay() == asked

  once = Log { seed: 1, steps: [:answer(:closer(:tie))] }.replay()
  expect once.book.attempts.size == 1
  expect Log { seed: 1, steps: [:answer(:closer(:tie)), :answer(:closer(:first))] }.replay() == once
}

// A log's tree can only come from Newick that was accepted.
test "any log can be replayed" (seed: u32, steps: List<Step>, is_on_lab_tree: Bool) {
  log = Log { seed, steps, lab: if is_on_lab_tree { LabTree(example) } else { none } }
  expect log.replay().book.attempts.size <= log.steps.count(step => step is :answer(_))
}

// How many such students have some method named that isn't theirs, and how many have theirs.
fn count_namings(method: Method?, guesses: F64, students: Size = 200) -> (Int, Int) {
  named = List.filled_by(students, seed => sit(u32(seed), method, guesses: guesses).book.named)
  (
    named.count(it => it.any(found => some(found) != method)),
    named.count(it => it.any(found => some(found) == method)),
  )
}

test "guesses seldom hide a student's method, or give them one that they don't have" {
  set_time_limit(120s)
  expect count_namings(none, 0.2).0 <= 4

  // Someone who only guesses will now and then match one method four times running.
  expect count_namings(none, 1.0, students: 400).0 == 38
  for method in Method.all {
    (wrongly, rightly) = count_namings(method, 0.2)
    expect wrongly <= 4 and rightly > 180
  }
}

// A save has only the answers. If this test fails, they would be replayed against other questions,
// so give session.stet a new edition along with the new figures.
test "a seed still gives the questions that it gave when it was saved" {
  last_trees = Method.all.map(method => {
    written(sit(1, method, learns: true).book.attempts[11].question.drawing().tree)
  })

  expect last_trees == ["((v((hr)j))(m(sn)))", "(((sn)m)(v((rh)j)))", "(((sn)m)(v((hr)j)))"]
}

fn pictured(shown: Drawing) -> Text {
  details = shown.tree.tips().map(it => "{shown.stretch(it)}{shown.fossil_count(it)}")
  "{written(shown.tree)} {shown.shape.name} {shown.facing.name} {details.join("")}"
}

fn worded(question: Question) -> Text {
  match question {
    :closer(shown, trio) => "{pictured(shown)} closer {initials(trio.members())}"
    :branch(shown, a, b) => "{pictured(shown)} branch {initials([a, b])}"
    :agree(one, other) => "{pictured(one)} agree {pictured(other)}"
  }
}

// The same goes for this test, which also sees the styles, who is asked about, the extra questions
// and the way that mixed answers steer the drill.
test "every question of a saved drill comes back as it was asked" {
  set_time_limit(120s)
  var sum = u32(0)
  for seed in 0..40 {
    for method in Method.all {
      for guesses in [0.0, 0.4] {
        for attempt in sit(u32(seed), method, guesses: guesses).book.attempts {
          sum = crc.crc32(sum, worded(attempt.question))
        }
      }
    }
  }

  expect sum == 2456982953
}

type LabSize = Int where 5 <= it <= 12

fn expect_only_that_method_named(seed: u32, method: Method, given: LabTree) {
  run = sit(seed, method, lab: given)
  expect run.book.named == [method] and run.book.attempts.size == 18
  expect run.ambush(method) is some(shown) and shown.start.tree.is_real()
  expect run.book.attempts.any(it => owed_tie.is_unresolved_tie(it.question))
    == given.tree.has_unresolved_fork()
}

test "on a lab's tree of any shape, a student who keeps to one method has that one named" (
  seed: u32,
  size: LabSize,
  method: Method,
) {
  set_time_limit(120s)
  var rng = random.new(seed)
  given = LabTree(random_newick(edit rng, size)) catch :no_branch_of_three { return }
  expect_only_that_method_named(seed, method, given)
}

test "each method is named and shaken off on the example, a bush and the smallest tree" {
  set_time_limit(120s)
  (given, method) =
    (LabTree(each(example, bush, "((P,Q,R),S,T)")), each(Method.tips, Method.forks, Method.lengths))
  for seed in 0..10 {
    expect_only_that_method_named(u32(seed), method, given)
    book = sit(u32(seed), method, learns: true, lab: given).book
    expect book.has_broken(method) and book.score() == book.attempts.size - 4
  }
}

// If this fails, session.stet needs a new `lab_edition`.
test "every question of a saved drill on a lab's tree comes back as it was asked" {
  set_time_limit(120s)
  var sum = u32(0)
  for given in [LabTree(example), LabTree(bush)] {
    for seed in 0..10 {
      for method in Method.all {
        for attempt in sit(u32(seed), method, guesses: 0.3, lab: given).book.attempts {
          sum = crc.crc32(sum, worded(attempt.question))
        }
      }
    }
  }

  expect sum == 4071454046
}

test "a log on a lab's tree reads back from its save" {
  log = Log {
    seed: 1,
    steps: [:answer(:branch(Set.of([Species.real("Coquerel's sifaka"), :real("Avahi")])))],
    lab: LabTree(each(Text(samples.untidy_example), samples.ladder(200))),
  }

  expect json.decode<Log>(json.encode(log)) == log
}
