// One run of the drill, from its first screen to its results.
import json { Json }
import random
import ./ambush { Ambush }
import ./casebook { Attempt, Casebook, has_open_trail }
import ./examiner { compares_a_new_trio, follows_the_lab, is_clear_cut, keeps_the_history }
import ./kinship { grouped_alike }
import ./lab { LabTree }
import ./method { Method }
import ./owed_tie { asks_an_unresolved_tie, meets_the_deadline, tie_deadline }
import ./question { Answer, Question, is_well_posed }
import ./species { Species }
import ./tree { has_unresolved_fork, is_part_of, sets_apart }

pub const usual_length = 12

// The drill runs on while a habit is unbroken or a trail is open, but no further than this.
pub const longest = 18

pub type Stage = asking(Question) | explaining | naming(Method) | finished

pub type Step = answer(Answer) | advance
pub Step is Json

// `lab` is none for a drill on invented lemurs. `revealed` has the methods whose names the page may
// show. A new one is held back until its own screen.
pub type Drill {
  pub readonly seed: u32,
  pub readonly lab: LabTree?,
  pub readonly book: Casebook,
  pub readonly stage: Stage,
  pub readonly revealed: List<Method> = [],
}
  claim every method in @revealed { @book.named.has(method) }
  claim if @stage is :naming(method) { @revealed.has(method) }
  // No name waits until after the next question, or is left out of the results.
  claim if @stage is :asking(_) | :finished {
    every method in @book.named { @revealed.has(method) }
  }
  claim if @stage is :asking(question) { is_fair(@lab, @book.attempts, question) }
  claim every index, attempt in @book.attempts {
    is_fair(@lab, @book.attempts[..index], attempt.question)
  }
  // A drill is 12 questions, or up to 18 while a habit lasts or a trail is open.
  claim @book.attempts.size <= 18
  claim if @stage is :asking(_) { not may_end(@book) }
  claim if @stage is :finished { may_end(@book) }

spec fn may_end(book: Casebook) -> Bool {
  book.attempts.size >= 18
    or (book.attempts.size >= 12
      and not has_open_trail(book)
      and every method in book.named { book.has_broken(method) })
}

// What's true of every question that a drill asks, given the answers that came before it.
spec fn is_fair(lab: LabTree?, earlier: [Attempt], question: Question) -> Bool {
  is_well_posed(question)
    and keeps_the_history(earlier, question)
    and compares_a_new_trio(earlier, question)
    and follows_the_lab(lab, question)
    and is_clear_cut(question)
    and meets_the_deadline(lab, earlier, question)
}

pub fn Drill.new(seed: u32, lab: LabTree? = none) -> Drill {
  claim result.lab == lab

  book = Casebook()
  Drill { seed, lab, stage: next_stage(seed, lab, book), book }
}

// A step that doesn't fit the stage does nothing, so that no question is answered twice.
pub fn Drill.take_step(edit self, step: Step) {
  claim if step is :answer(answer)
      and old @stage is :asking(question)
      and answer.kind() == question.kind() {
    @book.attempts == old @book.attempts + [Attempt(question, answer)] and @stage is :explaining
  } else {
    identical(@book, old @book)
  }

  claim @lab == old @lab

  // A name first shows on the screen that's about it, and is never taken back.
  claim every method: Method {
    @revealed.has(method) == ((old @revealed).has(method) or @stage == :naming(method))
  }

  match (step, @stage) {
    (:answer(answer), :asking(question)) if answer.kind() == question.kind() => {
      @book.record(Attempt(question, answer))
      @stage = :explaining
    }
    (:advance, :explaining | :naming(_)) => if @held_back() is some(method) {
      @revealed.push(method)
      @stage = :naming(method)
    } else {
      @stage = next_stage(@seed, @lab, @book)
    }
    else => {}
  }
}

// The next method that has been named, but hasn't had its screen.
pub fn Drill.held_back(self) -> Method? {
  @book.named.first_where(method => not @revealed.has(method))
}

// Rule 2, for every answer in every drill. Nothing here depends on how the tree is drawn.
pub proof fn marks_follow_the_ancestors(run: Drill, attempt: Attempt) {
  require run.book.attempts.has(attempt)

  claim if attempt.question is :closer(shown, trio) {
    first_is_closer = sets_apart(shown.tree, trio.subject, trio.first, trio.second)
    second_is_closer = sets_apart(shown.tree, trio.subject, trio.second, trio.first)
    attempt.is_right == match attempt.answer {
      :closer(:first) => first_is_closer
      :closer(:second) => second_is_closer
      :closer(:tie) => not first_is_closer and not second_is_closer
      else => false
    }
  }

  claim if attempt.question is :branch(shown, a, b) {
    attempt.is_right
      == (attempt.answer is :branch(group) and every species: Species {
        group.has(species) == not sets_apart(shown.tree, a, b, species)
      })
  }

  claim if attempt.question is :agree(one, other) {
    are_alike = every a: Species {
      every b: Species { grouped_alike(one.tree, other.tree, a, b) }
    }

    attempt.is_right == (attempt.answer == :agree(are_alike))
  }
}

// Rule 6, for both drawings of a comparison. B is only let off if the right answer is to disagree.
pub proof fn drawings_follow_the_lab(run: Drill, given: LabTree, attempt: Attempt) {
  require run.lab == some(given), run.book.attempts.has(attempt)
  claim is_part_of(attempt.question.drawing().tree, given.tree)
  claim if attempt.question is :agree(_, other)
      and attempt.question.right_answer() == :agree(true) {
    is_part_of(other.tree, given.tree)
  }
}

// Rule 8.
pub proof fn an_unresolved_fork_is_asked_about(run: Drill, given: LabTree) {
  require run.lab == some(given), has_unresolved_fork(given.tree), run.stage is :finished
  claim any attempt in run.book.attempts { asks_an_unresolved_tie(attempt.question) }

  spec attempts = run.book.attempts
  prove meets_the_deadline(run.lab, attempts[..tie_deadline], attempts[tie_deadline].question)
}

fn next_stage(seed: u32, lab: LabTree?, book: Casebook) -> Stage {
  proved require every attempt in book.attempts {
    is_well_posed(attempt.question) and follows_the_lab(lab, attempt.question)
  }

  claim if may_end(book) { result is :finished } else { result is :asking(_) }
  claim if result is :asking(question) { is_fair(lab, book.attempts, question) }

  if is_complete(book) { return :finished }
  var rng = random.stream(seed, book.attempts.size)
  :asking(examiner.next_question(edit rng, book, lab))
}

pub fn is_complete(book: Casebook) -> Bool {
  asked = book.attempts.size
  asked >= longest or (asked >= usual_length and book.favorite() is none and book.suspect() is none)
}

// Shows a named method going wrong, on the tree that was asked about last.
pub fn Drill.ambush(self, method: Method) -> Ambush? {
  claim if result is some(found) { found.method == method and @book.named.has(method) }
  claim if result is some(found) {
    @book.attempts.last()?.question.drawing().tree == some(found.start.tree)
  }

  if not @book.named.has(method) { return none }
  var rng = random.new(@seed)
  ambush.plan(edit rng, method, (try @book.attempts.last()).question.drawing())
}

// A drill is saved as what the student did. The questions follow from that, the seed and the
// drill's own copy of the lab's tree.
pub data Log { seed: u32, steps: List<Step> = [], lab: LabTree? = none }
pub Log is Json

pub fn Log.replay(self) -> Drill {
  claim result.lab == @lab

  var drill = Drill(@seed, lab: @lab)
  for step in @steps { drill.take_step(step) }
  drill
}
