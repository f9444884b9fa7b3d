// How the drill is going: the answers so far, and what they're evidence for.
import icons { Icon }
import ../habits
import ../rules/casebook { Attempt, Casebook, clues, escapes_to_break }
import ../rules/drill
import ../rules/method { Method }

// A bead for each question. `current` is the index of the one that's open, if any is.
pub view Progress(book: Casebook, current: Int?) {
  count =
    max(drill.usual_length, if current is some(index) { index + 1 } else { book.attempts.size })

  <ol class="beads" aria-label="Your answers">
    for index in 0..count {
      <li aria-current={if current == some(index) { "step" }}>
        <Bead number={index + 1} attempt={book.attempts.get(index)}/>
      </li>
    }
  </ol>
}

pub view Bead(number: Int, attempt: read Attempt?) {
  if attempt is some(marked) {
    <span class="bead marked tone-{if marked.is_right { "right" } else { "wrong" }}">
      <Icon name={if marked.is_right { icons.check } else { icons.x }}/>
      <span class="sr-only">"{number}: {if marked.is_right { "right" } else { "wrong" }}"</span>
    </span>
  } else {
    <span class="bead">"{number}"</span>
  }
}

// `named` has the methods whose names may be shown.
pub view Findings(book: Casebook, named: [Method]) {
  <ul class="findings" aria-label="Shortcuts">
    for method in named key method {
      <li class="tone-{if book.has_broken(method) { "right" } else { "wrong" }}">
        <span><b>{habits.title(method)}</b> " " {standing(book, method)}</span>
      </li>
    }
    if named.size < book.named.size {
      <li class="tone-wrong"><Icon name={icons.search}/><b>"A shortcut has been spotted"</b></li>
    } else if book.suspect() is some(method) {
      <li class="tone-second">
        <Icon name={icons.search}/>
        "On the trail of a shortcut: {clues(book.attempts, method).with_noun("clue", "clues")}"
      </li>
    }
  </ul>
}

fn standing(book: Casebook, method: Method) -> Text {
  if book.has_broken(method) { return "is shaken off" }
  "takes {(escapes_to_break - book.escapes(method)).with_noun("more dodge", "more dodges")} to shake off"
}

// What one answer says about the student's method.
pub view Remark(attempt: Attempt, named: [Method]) {
  if remark(attempt, named) is some(text) {
    <p class="remark"><Icon name={icons.notebook_pen}/>{text}</p>
  }
}

fn remark(attempt: Attempt, named: [Method]) -> Text? {
  if attempt.supports is some(method) {
    if not named.has(method) {
      return "A common shortcut gives that very answer. It's noted as a clue."
    }

    return "{habits.title(method)} gives that very answer."
  }

  dodged = try named.last_where(method => attempt.is_right and attempt.exposes.has(method))
  "{habits.title(dodged)} would have got this one wrong."
}
