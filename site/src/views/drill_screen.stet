// The drill, at whichever stage it has reached.
import icons { Icon }
import ../rules/casebook { Attempt }
import ../rules/drill { Drill }
import ../rules/examiner { is_redrawn, questions_per_tree }
import ../rules/method { Method }
import ../rules/question { Answer, Question }
import ../session
import ./ambush_sheet { AmbushSheet }
import ./asking { may_forget }
import ./clicks { is_deliberate }
import ./notebook { Findings, Progress, Remark }
import ./results { Results }
import ./worksheet { Worksheet }

pub view DrillScreen(run: Drill) {
  match run.stage {
    :asking(_) | :explaining => {
      <Bar run={run}/>
      <CurrentQuestion run={run}/>
    }
    :naming(method) => {
      <Bar run={run}/>
      <Naming key={method} run={run} method={method}/>
    }
    :finished => <Results run={run} on.restart={start()}/>
  }
}

view Bar(run: Drill) {
  <div class="bar">
    <Progress
      book={run.book}
      current={if run.stage is :asking(_) { run.book.attempts.size } else { none }}
    />
    <Findings book={run.book} named={run.revealed}/>
    <button class="ghost small end" aria-label="Start over" on.click={await start_over()}>
      <Icon name={icons.rotate_ccw}/><span class="wide-only">"Start over"</span>
    </button>
  </div>
}

view Naming(run: Drill, method: Method) {
  live ambush = run.ambush(method) else panic("every tree has a demonstration for each method")

  <AmbushSheet ambush={@ambush} clues={run.book.clue_numbers(method)}>
    <Onward label="Carry on"/>
  </AmbushSheet>
}

view Onward(label: Str) {
  <button class="primary large" on.click={if is_deliberate(event) { advance() }}>
    {label} <Icon name={icons.arrow_right}/>
  </button>
}

view CurrentQuestion(run: Drill) {
  attempt: read Attempt? = if run.stage is :asking(_) { none } else { run.book.attempts.last() }
  question = if run.stage is :asking(asked) { asked } else { attempt?.question else return }
  index = run.book.attempts.size - Int(attempt is not none)

  <Worksheet
    key={(run.seed, index / questions_per_tree)}
    question={question}
    attempt={attempt}
    heading={heading(index, question)}
    on.answer={give(value)}
  >
    if attempt is some(marked) { <Remark attempt={marked} named={run.revealed}/> }
    <Onward label={onward_label(run)}/>
  </Worksheet>
}

fn onward_label(run: Drill) -> Str {
  if run.held_back() is not none { return "Show me my shortcut" }
  if drill.is_complete(run.book) { return "See my results" }
  if run.book.attempts.size < drill.usual_length { return "Next" }
  if run.book.favorite() is none { "One more, to be sure" } else { "One more, to shake it off" }
}

fn heading(index: Int, question: Question) -> Text {
  about = if question is :agree(..) {
    "a second drawing"
  } else if is_redrawn(index) {
    "the same tree, redrawn"
  } else if question.drawing().tree.is_real() {
    "the lab's tree, drawn afresh"
  } else {
    "a new tree"
  }

  "Question {index + 1} · {about}"
}

// The button that was pressed is about to go, so the focus moves to what should be read next.
fn give(answer: Answer) {
  session.take_step(:answer(answer))
  Window.focus("verdict")
}

fn advance() {
  session.take_step(:advance)
  focus_on_heading()
}

fn focus_on_heading() {
  Window.focus(if session.current?.stage == some(:finished) { "results" } else { "prompt" })
}

// The question is the same for any drill, so the tab needn't catch up before it asks.
fn start_over() {
  is_agreed = await may_forget(
    () => session.current,
    "Start over?",
    detail: "Your answers will be forgotten, and you'll get new trees.",
    accept: "Yes, start over",
  )
  if is_agreed { start() }
}

pub fn start() {
  session.start()
  focus_on_heading()
}
