// The drill, at whichever stage it has reached.
import icons { Icon }
import ../rules/drill { Drill, Step }
import ../rules/examiner { questions_per_tree }
import ../rules/question { Question }
import ../session
import ./worksheet { Worksheet }

pub view DrillScreen(run: Drill) {
  attempt = if run.stage is :asking(_) { none } else { run.book.attempts.last() }
  question = if run.stage is :asking(asked) { asked } else { attempt?.question else return }
  index = run.book.attempts.size - Int(attempt is not none)

  <Worksheet
    key={index / questions_per_tree}
    question={question}
    attempt={attempt}
    heading={heading(index, question)}
    on.answer={take_step(:answer(value), focus: "verdict")}
  >
    <button class="primary large" on.click={take_step(:advance)}>
      "Next" <Icon name={icons.arrow_right}/>
    </button>
  </Worksheet>
}

fn heading(index: Int, question: Question) -> Text {
  about = if question is :agree(..) {
    "a second drawing"
  } else if index % questions_per_tree == 0 {
    "a new tree"
  } else {
    "the same tree, redrawn"
  }

  "Question {index + 1} · {about}"
}

// The button that was pressed is about to go, so the focus moves to what should be read next.
fn take_step(step: Step, focus: Str = "prompt") {
  session.take_step(step)
  Window.focus(focus)
}
