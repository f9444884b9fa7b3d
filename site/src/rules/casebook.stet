// A student's answers, and the false methods that they're evidence for.
import ./method { Method }
import ./question { Answer, Question }

// "Several" answers have to support a method before it's named.
pub const clues_to_name = 4

// A habit is broken by this many right answers in a row to questions that would catch it out.
pub const escapes_to_break = 3

// An answer, marked once so that nothing has to be worked out again.
pub type Attempt {
  pub readonly question: Question,
  pub readonly answer: Answer,
  pub readonly is_right: Bool,
  pub readonly exposes: List<Method>,
  pub readonly supports: Method?,
}
  claim @is_right == (@answer == @question.right_answer())
  // A right answer never counts against anyone.
  claim @supports is none or not @is_right
  claim if @supports is some(method) { @exposes.has(method) }

pub fn Attempt.new(take question: Question, take answer: Answer) -> Attempt {
  claim result.question == question and result.answer == answer
  claim result.is_right == (answer == question.right_answer())
  claim every method: Method { result.exposes.has(method) == method.is_exposed_by(question) }
  claim every method: Method {
    (result.supports == some(method))
      == (method.is_exposed_by(question) and method.answer(question) == some(answer))
  }

  is_right = answer == question.right_answer()
  exposes = Method.all.filter(method => method.is_exposed_by(question))
  supports = exposes.first_where(method => method.answer(question) == some(answer))
  Attempt { question, answer, is_right, exposes, supports }
}

// `named` is in the order of naming. The page only says a method's name if it's in there.
pub type Casebook {
  pub readonly attempts: List<Attempt>,
  pub readonly named: List<Method>,
  streaks: Map<Method, Int> = Map(),
}
  claim every method in @named { clues(@attempts, method) >= 4 }
  // Each name was earned by the answers up to some point, given the names that came before it.
  claim every index, method in @named {
    any count in 0..=@attempts.size { earns_a_name(@attempts[..count], @named[..index], method) }
  }
  // A streak that's under way is just the dodges since the last trap that wasn't dodged.
  claim every method: Method {
    streak = @streaks.get(method) else 0
    streak >= 3 or streak == dodges_in_a_row(@attempts, method)
  }

// Counts back from the latest answer, over the questions that would catch the method out.
spec fn dodges_in_a_row(attempts: [Attempt], method: Method) -> Int {
  claim result >= 0

  latest = attempts.last() else return 0
  before = dodges_in_a_row(attempts[..attempts.size - 1], method)
  if not latest.exposes.has(method) { before } else if latest.is_right { before + 1 } else { 0 }
}

// Rule 3. It's written out apart from `is_convincing` and its helpers, so that a slip in those
// can't change it too.
pub spec fn earns_a_name(attempts: [Attempt], named: [Method], method: Method) -> Bool {
  supporting = attempts.count(attempt => attempt.supports == some(method))
  could_have = could_have_supported(attempts, named, method)
  unexplained = attempts.count(attempt => {
    not attempt.is_right and not named.any(other => attempt.supports == some(other))
  })

  supporting >= 4
    and supporting >= 3 * (could_have - supporting)
    and supporting >= 3 * (unexplained - supporting)
}

// An answer that supports a named method isn't a chance for another.
spec fn could_have_supported(attempts: [Attempt], named: [Method], method: Method) -> Int {
  attempts.count(attempt => {
    attempt.exposes.has(method) and not named.any(other => attempt.supports == some(other))
  })
}

// A method that isn't named has a supporting answer, and was followed at least as often as not.
pub spec fn has_open_trail(book: Casebook) -> Bool {
  any method: Method {
    supporting = book.attempts.count(attempt => attempt.supports == some(method))
    could_have = could_have_supported(book.attempts, book.named, method)
    not book.named.has(method) and supporting >= 1 and supporting >= could_have - supporting
  }
}

pub fn Casebook.new() -> Casebook {
  claim result.attempts.is_empty() and result.named.is_empty()

  Casebook { attempts: [], named: [] }
}

// How many answers support the method.
pub fn clues(attempts: [Attempt], method: Method) -> Int {
  attempts.count(attempt => attempt.supports == some(method))
}

// How many of the questions could catch it out.
pub fn chances(attempts: [Attempt], method: Method) -> Int {
  attempts.count(attempt => attempt.exposes.has(method))
}

fn is_explained(attempt: Attempt, named: [Method]) -> Bool {
  attempt.supports is some(method) and named.has(method)
}

// Someone who was following a named method had no chance to show another.
fn open_chances(attempts: [Attempt], named: [Method], method: Method) -> Int {
  attempts.count(attempt => attempt.exposes.has(method) and not is_explained(attempt, named))
}

// How many mistakes there are that none of the named methods accounts for.
fn open_mistakes(attempts: [Attempt], named: [Method]) -> Int {
  attempts.count(attempt => not attempt.is_right and not is_explained(attempt, named))
}

// A few slips among many right answers aren't a habit, so the method must have been followed three
// times in four. Nor are a few coincidences among many guesses, so it must account for three in
// four of the open mistakes.
fn is_convincing(attempts: [Attempt], named: [Method], method: Method) -> Bool {
  claim result == earns_a_name(attempts, named, method)

  count = clues(attempts, method)
  count >= clues_to_name
    and 4 * count >= 3 * open_chances(attempts, named, method)
    and 4 * count >= 3 * open_mistakes(attempts, named)
}

// Adds an answer, and returns the method that it leads to naming, if any.
pub fn Casebook.record(edit self, take attempt: Attempt) -> Method? {
  claim @attempts == old @attempts + [attempt]
  claim if result is some(method) { @named == old @named + [method] } else { @named == old @named }
  claim every method: Method {
    (result == some(method))
      == (attempt.supports == some(method)
        and not (old @named).has(method)
        and earns_a_name(@attempts, old @named, method))
  }

  // Nobody is told of a habit that they've seen through more than one time in four.
  claim if result is some(method) { 3 * dodges(@attempts, method) <= clues(@attempts, method) }

  // Three dodges in a row break a habit, and nothing less does.
  claim every method: Method {
    if not (old self).has_broken(method) {
      @has_broken(method) == (dodges_in_a_row(@attempts, method) >= 3)
    }
  }

  // A habit that's been broken comes back with an answer that supports it, and with no other.
  claim every method: Method {
    if (old self).has_broken(method) { @has_broken(method) == (attempt.supports != some(method)) }
  }

  supported = attempt.supports
  @streaks = Map.of(Method.all, method => (method, streak_after(@escapes(method), attempt, method)))
  @attempts.push(attempt)
  method = try supported
  if @named.has(method) or not is_convincing(@attempts, @named, method) { return none }

  proof dodges_and_clues_are_chances(@attempts, @named, method)
  @named.push(method)
  method
}

// Any mistake on a trap spoils a streak that's under way. Once the habit is broken, it takes the
// method's own answer to show that it's back.
fn streak_after(streak: Int, attempt: Attempt, method: Method) -> Int {
  if not attempt.exposes.has(method) { return streak }
  if attempt.is_right { return streak + 1 }
  if streak >= escapes_to_break and attempt.supports != some(method) { streak } else { 0 }
}

spec fn dodges(attempts: [Attempt], method: Method) -> Int {
  attempts.count(attempt => attempt.is_right and attempt.exposes.has(method))
}

proof fn dodges_and_clues_are_chances(attempts: [Attempt], named: [Method], method: Method) {
  require not named.has(method)
  claim dodges(attempts, method) + clues(attempts, method) <= open_chances(attempts, named, method)
}

// Someone who has made fewer than four mistakes is never told that they have a false method.
pub proof fn careful_students_are_not_accused(book: Casebook) {
  claim if book.attempts.count(attempt => not attempt.is_right) < 4 { book.named.is_empty() }
}

// The student's streak of right answers to questions that would catch the method out.
pub fn Casebook.escapes(self, method: Method) -> Int { @streaks.get(method) else 0 }

pub fn Casebook.has_broken(self, method: Method) -> Bool { @escapes(method) >= escapes_to_break }

// The method named most recently, of those that the student hasn't shaken off.
pub fn Casebook.favorite(self) -> Method? { @named.last_where(method => not @has_broken(method)) }

// The best supported of the methods that aren't named, while its evidence is worth following up.
pub fn Casebook.suspect(self) -> Method? {
  claim (result is not none) == has_open_trail(self)

  Method.all
    .filter(method => not @named.has(method) and @is_plausible(method))
    .max_by(method => clues(@attempts, method))
}

fn Casebook.is_plausible(self, method: Method) -> Bool {
  count = clues(@attempts, method)
  count > 0 and 2 * count >= open_chances(@attempts, @named, method)
}

// The numbers of the questions whose answers support the method, counted from 1.
pub fn Casebook.clue_numbers(self, method: Method) -> List<Int> {
  List
    .filled_by(@attempts.size, i => i + 1)
    .filter(number => @attempts[number - 1].supports == some(method))
}

pub fn Casebook.score(self) -> Int { @attempts.count(attempt => attempt.is_right) }
