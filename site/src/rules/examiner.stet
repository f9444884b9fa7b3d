// Chooses each question, to catch out the method that the student seems to be using.
import random { Rng }
import ./casebook { Attempt, Casebook, chances }
import ./drawing { Detail, Drawing, Move }
import ./invent { TreeSize, pick }
import ./kinship { Closer, Trio, are_at_odds, grouped_alike, is_trio_of }
import ./lab { LabTree }
import ./method { Method }
import ./owed_tie { OwedTie, meets_the_deadline }
import ./question { Kind, Question, is_well_posed }
import ./species { Species }
import ./tree { is_part_of, same_history, same_species }

// Each tree is asked about this many times, and is redrawn in between.
pub const questions_per_tree = 4

const usual_kinds = [Kind.closer, Kind.closer, Kind.branch, Kind.agree]

// If every draft misses, the next fresh one is asked anyway. It's fair, but may not be a trap.
const max_drafts = 300

// Lengths are judged by eye, so a trap that rests on them has to be obvious.
const plain_length_gap = 2

// Ties make the easiest traps, and would crowd out the other answers if they were left to chance.
// So the right answer to a question about relatives is drawn first.
data Plan { kind: Kind, target: Method?, closer: Closer, tie: OwedTie = :not_owed }

fn Plan.asks_the_owed_tie(self) -> Bool {
  @tie != :not_owed and @kind == :closer and @closer == :tie
}

// Whether the question at this index is on the same tree as the one before it.
pub fn is_redrawn(index: Int) -> Bool { index % questions_per_tree != 0 }

// Rule 1, for a question that's asked after the `earlier` ones.
pub spec fn keeps_the_history(earlier: [Attempt], question: Question) -> Bool {
  previous = earlier.last() else return true
  not is_redrawn(earlier.size)
    or same_history(question.drawing().tree, previous.question.drawing().tree)
}

// None of the `earlier` questions on this tree compared the same three species.
pub spec fn compares_a_new_trio(earlier: [Attempt], question: Question) -> Bool {
  :closer(_, trio) = question else return true
  every index in earlier.size - earlier.size % questions_per_tree..earlier.size {
    if earlier[index].question is :closer(_, other) {
      any species: Species { is_in(other, species) != is_in(trio, species) }
    }
  }
}

spec fn is_in(trio: Trio, species: Species) -> Bool {
  species == trio.subject or species == trio.first or species == trio.second
}

// Rule 6. It's about the question's drawing, or the first of its two.
pub spec fn follows_the_lab(lab: LabTree?, question: Question) -> Bool {
  given = lab else return true
  is_part_of(question.drawing().tree, given.tree)
}

// Rule 9.
pub spec fn is_clear_cut(question: Question) -> Bool {
  :agree(one, other) = question else return true
  are_at_odds(one.tree, other.tree) or every a: Species {
    every b: Species { grouped_alike(one.tree, other.tree, a, b) }
  }
}

// With no `lab`, the trees are invented.
pub fn next_question(
  edit rng: Rng,
  book: Casebook,
  lab: LabTree?,
  drafts: Int = max_drafts,
) -> Question {
  proved require every attempt in book.attempts {
    is_well_posed(attempt.question) and follows_the_lab(lab, attempt.question)
  }

  claim is_well_posed(result)
  claim keeps_the_history(book.attempts, result)
  claim compares_a_new_trio(book.attempts, result)
  claim is_clear_cut(result)
  claim meets_the_deadline(lab, book.attempts, result)
  claim follows_the_lab(lab, result)

  tie = OwedTie(lab, book.attempts)
  start = starting_point(edit rng, book, lab, tie)
  find_trap(edit rng, book, start, tie, drafts) else any_fair_question(edit rng, book, start, tie)
}

fn find_trap(
  edit rng: Rng,
  book: Casebook,
  start: Drawing,
  tie: OwedTie,
  drafts: Int,
) -> Question? {
  // Some trees have no fresh trap left with the answer that's drawn first, so the others follow.
  for closer in if tie == :due { [Closer.tie].list() } else { rng.sample(Closer.all, 3) } {
    plan = plan_for(book, closer, tie)
    for _ in 0..drafts {
      question = draft(edit rng, plan, start, is_first: book.attempts.is_empty())
      if suits(question, plan) and may_ask(question, book, tie) { return question }
    }
  }

  none
}

// The smallest tree has ten trios, and at most three have been used, so this soon ends. While an
// unresolved tie is owed, the tree has one that hasn't been used.
fn any_fair_question(edit rng: Rng, book: Casebook, start: Drawing, tie: OwedTie) -> Question {
  plan = plan_for(book, :tie, tie)
  loop {
    question = draft(edit rng, plan, start, is_first: book.attempts.is_empty())
    if may_ask(question, book, tie) { return question }
  }
}

fn may_ask(question: Question, book: Casebook, tie: OwedTie) -> Bool {
  if question is :agree(one, other) and not kinship.agree(one.tree, other.tree) {
    if not kinship.contradict(one.tree, other.tree) { return false }
  }

  is_fresh(question, book) and tie.allows(question)
}

fn plan_for(book: Casebook, closer: Closer, tie: OwedTie) -> Plan {
  (kind, target) = kind_and_target(book)
  Plan { kind, target, closer, tie }
}

fn kind_and_target(book: Casebook) -> (Kind, Method?) {
  kind = usual_kinds[book.attempts.size % questions_per_tree]
  if (book.favorite() else book.suspect()) is some(method) {
    return (if method.applies_to(kind) { kind } else { :closer }, method)
  }

  // With nothing to go on, each method is tried in turn. Comparisons are left to chance, so that
  // going against the look of a picture doesn't become a method of its own.
  target: Method? = match kind {
    :closer => Method.all.min_by(method => chances(book.attempts, method))
    :branch => Method.tips
    :agree => none
  }

  (kind, target)
}

// The last question's picture, or a new and larger tree when that one has been used up.
fn starting_point(edit rng: Rng, book: Casebook, lab: LabTree?, tie: OwedTie) -> Drawing {
  asked = book.attempts.size
  previous = book.attempts.last()?.question.drawing()
  if previous is some(shown) and is_redrawn(asked) { return Drawing { ..shown, detail: :plain } }

  size = TreeSize(min(5 + asked / questions_per_tree, 7))
  given = lab else return Drawing { tree: invent.new_tree(edit rng, size) }
  Drawing { tree: given.sample(edit rng, size, tie.showing) }
}

fn draft(edit rng: Rng, plan: Plan, start: Drawing, is_first: Bool = false) -> Question {
  claim is_well_posed(result)
  claim same_history(result.drawing().tree, start.tree)

  trio = pick_trio(edit rng, plan, start)
  var moves = invent.spins(edit rng, start.tree, rng.between(1, 3))
  if not is_first { moves.push(invent.restyle(edit rng, start)) }
  moves.push(:show(lure(edit rng, plan, start, trio)))

  match plan.kind {
    :closer => :closer(start.after_all(moves), trio)
    :branch => :branch(start.after_all(moves), trio.subject, trio.first)
    :agree => :agree(start, second_drawing(edit rng, start, moves))
  }
}

fn pick_trio(edit rng: Rng, plan: Plan, shown: Drawing) -> Trio {
  claim is_trio_of(shown.tree, result)

  if plan.asks_the_owed_tie() {
    return pick(
      edit rng,
      kinship.trios(shown.tree).filter(it => kinship.is_three_way_tie(shown.tree, it)),
    )
  }

  chosen = rng.sample(shown.tree.members(), 3)
  Trio { subject: chosen[0], first: chosen[1], second: chosen[2] }
}

// Extra detail that may mislead someone who uses the targeted method.
fn lure(edit rng: Rng, plan: Plan, shown: Drawing, trio: Trio) -> Detail {
  pair = rng.sample([trio.first, trio.second], 2)
  match plan.target {
    some(:lengths) => invent.stretches(edit rng, shown.tree, pair[0], pair[1])
    some(:forks) if rng.chance(0.3) => invent.fossils(edit rng, shown.tree, pair[0], pair[1])
    else => :plain
  }
}

// The second picture may show another history, and may keep its tips in the first one's order.
fn second_drawing(edit rng: Rng, start: Drawing, moves: [Move]) -> Drawing {
  claim same_species(result.tree, start.tree)

  history = if rng.chance(0.5) { invent.lookalike(edit rng, start.tree) } else { start.tree }
  keeps_order = rng.chance(0.5)
  Drawing { ..start, tree: history }.after_all(
    moves.filter(move => not keeps_order or move is not :spin(_))
  )
}

fn suits(question: Question, plan: Plan) -> Bool {
  if plan.target is some(method) and not method.is_exposed_by(question) { return false }
  match question {
    :closer(shown, trio) => kinship.closer(shown.tree, trio) == plan.closer
      and (plan.target != some(:lengths) or length_gap(shown, trio) >= plain_length_gap)
    // A branch of just the two, or of the whole tree, is too easy to guess.
    :branch(shown, a, b) =>
      2 < kinship.common_branch(shown.tree, a, b).members().size < shown.tree.members().size
    :agree(..) => true
  }
}

fn length_gap(shown: Drawing, trio: Trio) -> Int {
  (
    shown.length_between(trio.subject, trio.first) - shown.length_between(trio.subject, trio.second)
  ).abs()
}

// The explanation of one question mustn't give away the next.
fn is_fresh(question: Question, book: Casebook) -> Bool {
  claim if result { compares_a_new_trio(book.attempts, question) }

  :closer(_, trio) = question else return true
  on_this_tree = book.attempts.last_items(book.attempts.size % questions_per_tree)
  not on_this_tree.any(attempt => {
    attempt.question is :closer(_, earlier) and Set.of(earlier.members()) == Set.of(trio.members())
  })
}
