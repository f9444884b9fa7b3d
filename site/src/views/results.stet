// The end of a drill: the score, the habits that were found, and a way back to each question.
import icons { Icon }
import ../habits
import ../rules/casebook { Attempt, Casebook, chances, clues }
import ../rules/drill { Drill }
import ../rules/method { Method }
import ../rules/question { Kind }
import ../words
import ./ambush_sheet { AmbushSheet }
import ./clicks { is_deliberate }
import ./notebook { Bead, Remark }
import ./worksheet { Worksheet }

type Review = question(index: Int) | ambush(Method)

table topic(kind: Kind) -> Str {
  :closer => "Closer pairs"
  :branch => "Complete branches"
  :agree  => "Two drawings"
}

pub view Results(run: Drill, on.restart) {
  var review = Review.question(run.book.attempts.find_where(attempt => not attempt.is_right) else 0)

  fn open(chosen: Review) {
    @review = chosen
    Window.scroll_into_view("review")
  }

  <div class="results">
    <section class="summary">
      <p class="eyebrow">"Your results"</p>
      <h2 id="results" tabindex="-1">"{run.book.score()} of {run.book.attempts.size} right"</h2>
      <p class="outcome">{outcome(run.book)}</p>
      <Scores book={run.book}/>
      <button class="primary large" on.click={if is_deliberate(event) { on.restart() }}>
        "Take a new drill" <Icon name={icons.arrow_right}/>
      </button>
    </section>
    <section class="notes">
      for method in run.revealed key method {
        <Habit book={run.book} method={method} on.watch={open(:ambush(method))}/>
      }
      <TheRule has_unresolved_fork={run.lab is some(given) and given.tree.has_unresolved_fork()}/>
    </section>
  </div>
  <section id="review">
    <div class="look-back">
      <h3>"Look back at a question"</h3>
      for index, attempt in run.book.attempts key index {
        <button
          class="ghost small"
          aria-label="Question {index + 1}, {if attempt.is_right { "right" } else { "wrong" }}"
          aria-pressed={@review == :question(index)}
          on.click={open(:question(index))}
        >
          "{index + 1}" <Bead number={index + 1} attempt={attempt}/>
        </button>
      }
    </div>
    <Revisit key={@review} run={run} review={@review}/>
  </section>
}

fn outcome(book: Casebook) -> Str {
  if book.score() == book.attempts.size {
    return "No redrawing fooled you. To see the page catch someone out, take it again and use a shortcut on purpose."
  }

  after_mistakes(not book.named.is_empty(), book.favorite() is not none, book.suspect() is not none)
}

table after_mistakes(has_named: Bool, habit_lasts: Bool, is_on_trail: Bool) -> Str {
  false | _     | false => "No one shortcut fit your answers often enough to be named."
  false | _     | true  => "Some of your answers may point to a shortcut, but the drill ended before it could tell. Have another go to find out."
  true  | false | false => "The picture had you fooled, and then you saw through it."
  true  | false | true  => "You shook off what was spotted, but some of your other answers may point to a shortcut too. Have another go to find out."
  true  | true  | false => "The look of the picture is still steering you. Watch the shortcut fail, and then have another go."
  true  | true  | true  => "The look of the picture is still steering you, and some of your other answers may point to a shortcut too. Watch the one that was spotted fail, and then have another go."
}

view Scores(book: Casebook) {
  <dl class="scores">
    for kind in Kind.all key kind {
      <Score topic={topic(kind)} asked={book.attempts.filter(it => it.question.kind() == kind)}/>
      if kind == :closer { <Score topic="Ties among them" asked={book.ties()}/> }
    }
  </dl>
}

view Score(topic: Str, asked: [Attempt]) {
  if not asked.is_empty() {
    <div><dt>{topic}</dt><dd>"{asked.count(attempt => attempt.is_right)} of {asked.size}"</dd></div>
  }
}

view Habit(book: Casebook, method: Method, on.watch) {
  is_broken = book.has_broken(method)

  <article class="note habit tone-{if is_broken { "right" } else { "wrong" }}">
    <p class="eyebrow">
      if is_broken { "Shaken off" } else { "Still to shake off" }
    </p>
    <h3>{habits.title(method)}</h3>
    <p class="tally">
      "You gave its answer to {clues(book.attempts, method)} of the {chances(book.attempts, method)} questions that could catch it out."
    </p>
    <p>{habits.flaw(method)}</p>
    <button class="small" aria-label="Watch it fail: {habits.title(method)}" on.click={on.watch()}>
      "Watch it fail"
    </button>
  </article>
}

view TheRule(has_unresolved_fork: Bool) {
  <article class="note tone-subject">
    <p class="eyebrow">"What always works"</p>
    <h3>"Find the most recent common ancestor"</h3>
    <p>
      "Follow two species back toward the root until their lines meet. Of two relatives, the one that's met sooner is the closer. If both are met at the same fork, it's a tie."
      if has_unresolved_fork { " {words.crossbar_rule}" }
    </p>
  </article>
}

view Revisit(run: Drill, review: Review) {
  match review {
    :question(index) => {
      attempt = run.book.attempts.get(index) else return
      <Worksheet question={attempt.question} attempt={attempt} heading="Question {index + 1}">
        <Remark attempt={attempt} named={run.revealed}/>
      </Worksheet>
    }
    :ambush(method) => {
      ambush = run.ambush(method) else return
      <AmbushSheet ambush={ambush} clues={run.book.clue_numbers(method)}/>
    }
  }
}
