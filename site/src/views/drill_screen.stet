// The drill, at whichever stage it has reached.
import icons { Icon }
import widgets/dialog
import ../rules/drill { Drill, Step }
import ../rules/examiner { questions_per_tree }
import ../rules/method { Method }
import ../rules/question { Question }
import ../session
import ./ambush_sheet { AmbushSheet }
import ./notebook { Findings, Progress, Remark }
import ./worksheet { Worksheet }

pub view DrillScreen(run: Drill) {
  <div class="bar">
    <Progress
      book={run.book}
      current={if run.stage is :asking(_) { run.book.attempts.size } else { none }}
    />
    <Findings book={run.book} named={run.revealed()}/>
    <button class="ghost small end" on.click={await start_over()}>
      <Icon name={icons.rotate_ccw}/>"Start over"
    </button>
  </div>
  if run.stage is :naming(method) {
    <Naming run={run} method={method}/>
  } else {
    <CurrentQuestion run={run}/>
  }
}

view Naming(run: Drill, method: Method) {
  live found = run.ambush(method)

  if @found is some(ambush) {
    <AmbushSheet ambush={ambush} clues={run.book.clue_numbers(method)}>
      <Onward label="Carry on"/>
    </AmbushSheet>
  } else {
    <Onward label="Carry on"/>
  }
}

view Onward(label: Str) {
  <button class="primary large" on.click={take_step(:advance)}>
    {label} <Icon name={icons.arrow_right}/>
  </button>
}

view CurrentQuestion(run: Drill) {
  attempt = if run.stage is :asking(_) { none } else { run.book.attempts.last() }
  question = if run.stage is :asking(asked) { asked } else { attempt?.question else return }
  index = run.book.attempts.size - Int(attempt is not none)

  <Worksheet
    key={(run.seed, index / questions_per_tree)}
    question={question}
    attempt={attempt}
    heading={heading(index, question)}
    on.answer={take_step(:answer(value), focus: "verdict")}
  >
    if attempt is some(marked) { <Remark attempt={marked} named={run.revealed()}/> }
    <Onward label={if run.stage is :explaining(some(_)) { "Show me my shortcut" } else { "Next" }}/>
  </Worksheet>
}

fn heading(index: Int, question: Question) -> Text {
  about = if question is :agree(..) {
    "a second drawing"
  } else if index % questions_per_tree == 0 {
    "a new tree"
  } else {
    "the same tree, redrawn"
  }

  "Question {index + 1} · {about}"
}

// The button that was pressed is about to go, so the focus moves to what should be read next.
fn take_step(step: Step, focus: Str = "prompt") {
  session.take_step(step)
  Window.focus(focus)
}

fn start_over() {
  is_sure = await dialog.confirm(
    "Start over?",
    detail: "Your answers will be forgotten, and you'll get new trees.",
    accept: "Yes, start over",
  )
  if is_sure { start() }
}

pub fn start() {
  session.start()
  Window.focus("prompt")
}
