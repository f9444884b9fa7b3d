// A student's answers, and the false methods that they're evidence for.
import ./method { Method }
import ./question { Answer, Question }

// "Several" answers have to support a method before it's named.
pub const clues_to_name = 4

// A habit is broken by this many right answers in a row to questions that would catch it out.
pub const escapes_to_break = 3

// An answer, marked once so that nothing has to be worked out again.
pub type Attempt {
  pub readonly question: Question,
  pub readonly answer: Answer,
  pub readonly is_right: Bool,
  pub readonly exposes: List<Method>,
  pub readonly supports: Method?,
}
  claim @question.right_answer() returns _
  claim @is_right == (@answer == @question.right_answer())
  // A right answer never counts against anyone.
  claim @supports is none or not @is_right
  claim if @supports is some(method) { @exposes.has(method) }

pub fn Attempt.new(take question: Question, take answer: Answer) -> Attempt {
  claim result.question == question and result.answer == answer
  claim result.is_right == (answer == question.right_answer())
  claim every method: Method { result.exposes.has(method) == method.is_exposed_by(question) }
  claim every method: Method {
    (result.supports == some(method))
      == (method.is_exposed_by(question) and method.answer(question) == some(answer))
  }

  is_right = answer == question.right_answer()
  exposes = Method.all.filter(method => method.is_exposed_by(question))
  supports = exposes.first_where(method => method.answer(question) == some(answer))
  Attempt { question, answer, is_right, exposes, supports }
}

// `named` is in the order of naming. The page only says a method's name if it's in there.
pub type Casebook {
  pub readonly attempts: List<Attempt>,
  pub readonly named: List<Method>,
  streaks: Map<Method, Int> = Map(),
}
  claim every method in @named { clues(@attempts, method) >= 4 }
  // Each name was earned by the answers up to some point, given the names that came before it.
  claim every index, method in @named { was_earned(@attempts, @named[..index], method) }
  // No name is overdue, and none is given twice.
  claim every method: Method {
    @named.has(method) or not earns_a_name(@attempts, @named, method)
  }
  claim @named.all_distinct(method => method)
  // A streak that's under way is just the dodges since the last trap that wasn't dodged.
  claim every method: Method {
    streak = @streaks.get(method) else 0
    streak >= 3 or streak == dodges_in_a_row(@attempts, method)
  }

// Counts back from the latest answer, over the questions that would catch the method out.
spec fn dodges_in_a_row(attempts: [Attempt], method: Method) -> Int {
  claim result >= 0

  latest = attempts.last() else return 0
  before = dodges_in_a_row(attempts[..attempts.size - 1], method)
  if not latest.exposes.has(method) { before } else if latest.is_right { before + 1 } else { 0 }
}

// Rule 3. It's written out apart from `is_convincing` and its helpers, so that a slip in those
// can't change it too.
pub spec fn earns_a_name(attempts: [Attempt], named: [Method], method: Method) -> Bool {
  supporting = attempts.count(attempt => attempt.supports == some(method))
  could_have = could_have_supported(attempts, named, method)
  unexplained = attempts.count(attempt => {
    not attempt.is_right and not named.any(other => attempt.supports == some(other))
  })

  supporting >= 4
    and supporting >= 3 * (could_have - supporting)
    and supporting >= 3 * (unexplained - supporting)
}

spec fn was_earned(attempts: [Attempt], named: [Method], method: Method) -> Bool {
  any count in 0..=attempts.size { earns_a_name(attempts[..count], named, method) }
}

// An answer that supports a named method isn't a chance for another.
spec fn could_have_supported(attempts: [Attempt], named: [Method], method: Method) -> Int {
  attempts.count(attempt => {
    attempt.exposes.has(method) and not named.any(other => attempt.supports == some(other))
  })
}

pub spec fn has_open_trail(book: Casebook) -> Bool {
  any method: Method {
    not book.named.has(method) and is_worth_following(book.attempts, book.named, method)
  }
}

// The method has a supporting answer, and was followed at least as often as not.
spec fn is_worth_following(attempts: [Attempt], named: [Method], method: Method) -> Bool {
  supporting = attempts.count(attempt => attempt.supports == some(method))
  supporting >= 1 and supporting >= could_have_supported(attempts, named, method) - supporting
}

pub fn Casebook.new() -> Casebook {
  claim result.attempts.is_empty() and result.named.is_empty()

  Casebook { attempts: [], named: [] }
}

// How many answers support the method.
pub fn clues(attempts: [Attempt], method: Method) -> Int {
  attempts.count(attempt => attempt.supports == some(method))
}

// How many of the questions could catch it out.
pub fn chances(attempts: [Attempt], method: Method) -> Int {
  attempts.count(attempt => attempt.exposes.has(method))
}

fn is_explained(attempt: Attempt, named: [Method]) -> Bool {
  attempt.supports is some(method) and named.has(method)
}

// Someone who was following a named method had no chance to show another.
fn open_chances(attempts: [Attempt], named: [Method], method: Method) -> Int {
  attempts.count(attempt => attempt.exposes.has(method) and not is_explained(attempt, named))
}

// How many mistakes there are that none of the named methods accounts for.
fn open_mistakes(attempts: [Attempt], named: [Method]) -> Int {
  attempts.count(attempt => not attempt.is_right and not is_explained(attempt, named))
}

// A few slips among many right answers aren't a habit, so the method must have been followed three
// times in four. Nor are a few coincidences among many guesses, so it must account for three in
// four of the open mistakes.
fn is_convincing(attempts: [Attempt], named: [Method], method: Method) -> Bool {
  claim result == earns_a_name(attempts, named, method)

  count = clues(attempts, method)
  count >= clues_to_name
    and 4 * count >= 3 * open_chances(attempts, named, method)
    and 4 * count >= 3 * open_mistakes(attempts, named)
}

// Adds an answer, and names each method that has now earned it.
pub fn Casebook.record(edit self, take attempt: Attempt) {
  claim @attempts == old @attempts + [attempt]
  claim @named.size >= old @named.size and @named[..old @named.size] == old @named
  claim every index in old @named.size..@named.size {
    earns_a_name(@attempts, @named[..index], @named[index])
  }

  // Nobody is told of a habit that they've seen through more than one time in four.
  claim every method in @named {
    (old @named).has(method) or 3 * dodges(@attempts, method) <= clues(@attempts, method)
  }

  // Three dodges in a row break a habit, and nothing less does.
  claim every method: Method {
    if not (old self).has_broken(method) {
      @has_broken(method) == (dodges_in_a_row(@attempts, method) >= 3)
    }
  }

  // A habit that's been broken comes back with an answer that supports it, and with no other.
  claim every method: Method {
    if (old self).has_broken(method) { @has_broken(method) == (attempt.supports != some(method)) }
  }

  spec before = self
  spec latest = attempt
  @streaks = Map.of(Method.all, method => (method, streak_after(@escapes(method), attempt, method)))
  @attempts.push(attempt)

  // The streaks still count the dodges.
  prove @attempts[..@attempts.size - 1] == before.attempts and @attempts.last() == some(latest)
  prove every method: Method {
    streak = @streaks.get(method) else 0
    streak >= 3 or streak == dodges_in_a_row(@attempts, method)
  }

  @named = with_earned_names(@attempts, @named)

  // The new names are earned now, and the earlier ones by the same answers as before.
  prove every index in before.named.size..@named.size {
    3 * dodges(@attempts, @named[index]) <= clues(@attempts, @named[index])
  } by {
    a_named_method_was_seldom_dodged(@attempts, @named[..index], @named[index])
  }

  prove every index, method in @named { was_earned(@attempts, @named[..index], method) } by {
    if index < before.named.size {
      prove @named[..index] == before.named[..index] and method == before.named[index]
    }

    a_name_stays_earned(before.attempts, latest, @named[..index], method)
  }
}

// One name explains some of the mistakes, which can be all that another was waiting for.
fn with_earned_names(attempts: [Attempt], earlier: [Method]) -> List<Method> {
  claim result.size >= earlier.size and result[..earlier.size] == earlier
  claim every index in earlier.size..result.size {
    not result[..index].has(result[index])
      and earns_a_name(attempts, result[..index], result[index])
  }

  claim every method: Method {
    result.has(method) or not earns_a_name(attempts, result, method)
  }

  var named = earlier.list()
  while Method.all.first_where(it => not named.has(it) and is_convincing(attempts, named, it))
      is some(method) {
    named.push(method)
  }

  named
}

// Any mistake on a trap spoils a streak that's under way. Once the habit is broken, it takes the
// method's own answer to show that it's back.
fn streak_after(streak: Int, attempt: Attempt, method: Method) -> Int {
  if not attempt.exposes.has(method) { return streak }
  if attempt.is_right { return streak + 1 }
  if streak >= escapes_to_break and attempt.supports != some(method) { streak } else { 0 }
}

spec fn dodges(attempts: [Attempt], method: Method) -> Int {
  attempts.count(attempt => attempt.is_right and attempt.exposes.has(method))
}

proof fn a_name_stays_earned(
  earlier: [Attempt],
  attempt: Attempt,
  named: [Method],
  method: Method,
) {
  spec attempts = earlier + [attempt]

  require was_earned(earlier, named, method) or earns_a_name(attempts, named, method)

  claim was_earned(attempts, named, method)
}

proof fn a_named_method_was_seldom_dodged(attempts: [Attempt], named: [Method], method: Method) {
  require not named.has(method), earns_a_name(attempts, named, method)
  claim 3 * dodges(attempts, method) <= clues(attempts, method)

  prove dodges(attempts, method) + clues(attempts, method)
    <= could_have_supported(attempts, named, method)
}

// Someone who has made fewer than four mistakes is never told that they have a false method.
pub proof fn careful_students_are_not_accused(book: Casebook) {
  claim if book.attempts.count(attempt => not attempt.is_right) < 4 { book.named.is_empty() }

  if book.named.first() is some(method) {
    prove clues(book.attempts, method) <= book.attempts.count(attempt => not attempt.is_right)
  }
}

// The student's streak of right answers to questions that would catch the method out.
pub fn Casebook.escapes(self, method: Method) -> Int { @streaks.get(method) else 0 }

pub fn Casebook.has_broken(self, method: Method) -> Bool { @escapes(method) >= escapes_to_break }

// The method named most recently, of those that the student hasn't shaken off.
pub fn Casebook.favorite(self) -> Method? { @named.last_where(method => not @has_broken(method)) }

// The best supported of the methods that aren't named, while its evidence is worth following up.
pub fn Casebook.suspect(self) -> Method? {
  claim (result is not none) == has_open_trail(self)

  Method.all
    .filter(method => not @named.has(method) and @is_plausible(method))
    .max_by(method => clues(@attempts, method))
}

fn Casebook.is_plausible(self, method: Method) -> Bool {
  claim result == is_worth_following(@attempts, @named, method)

  count = clues(@attempts, method)
  count > 0 and 2 * count >= open_chances(@attempts, @named, method)
}

// The numbers of the questions whose answers support the method, counted from 1.
pub fn Casebook.clue_numbers(self, method: Method) -> List<Int> {
  List
    .filled_by(@attempts.size, i => i + 1)
    .filter(number => @attempts[number - 1].supports == some(method))
}

pub fn Casebook.score(self) -> Int { @attempts.count(attempt => attempt.is_right) }

// The answers to the questions whose right answer was a tie.
pub fn Casebook.ties(self) -> List<Attempt> {
  @attempts.filter(attempt => attempt.question.right_answer() == :closer(:tie))
}
