// One question: its picture, the choices, and once it's answered, the explanation.
import icons { Icon }
import ../explanation { Explanation }
import ../rules/casebook { Attempt }
import ../rules/drawing { Drawing, Move }
import ../rules/question { Answer, Question }
import ../rules/species { Species }
import ../words
import ./choices { Choices }
import ./clicks { is_deliberate }
import ./tree_picture { TreePicture }

// What someone has done to one question's picture. It's kept with its question, so that the sheet
// can stay on the page and let one drawing glide into the next.
data Scribbles {
  question: Question,
  picked: Set<Species> = Set(),
  moves: List<Move> = [],
  is_matched: Bool = false,
}

// `children` follow the explanation.
pub view Worksheet(
  question: Question,
  attempt: read Attempt?,
  heading: Str,
  on.answer: Answer,
  children: view(),
) {
  var latest = Scribbles { question }
  live scribbles = if @latest.question == question { @latest } else { Scribbles { question } }
  live explained: Explanation? = attempt.map(explanation.explain)
  live marks = @explained?.marks else explanation.open_marks(question, @scribbles.picked)

  fn toggle(species: Species) {
    var picked = @scribbles.picked
    if picked.has(species) { _ = picked.swap_remove(species) } else { picked.add(species) }
    @latest = Scribbles { ..@scribbles, picked }
  }

  fn redraw(move: Move) {
    @latest = Scribbles { ..@scribbles, moves: @scribbles.moves + [move] }
  }

  fn toggle_match() {
    @latest = Scribbles { question, is_matched: not @scribbles.is_matched }
  }

  <div class="sheet" class.comparing={question is :agree(..)}>
    <header>
      <p class="eyebrow">{heading}</p>
      <h2 id="prompt" tabindex="-1">{prompt(question)}</h2>
    </header>
    <figure class="plate">
      <div class="drawings">
        if question is :agree(one, _) {
          <div class="lettered" id="drawing-a">
            <b>"A"</b><TreePicture shown={one} marks={@marks}/>
          </div>
        }
        <div class="lettered" id="drawing">
          if question is :agree(..) { <b>"B"</b> }
          // B mustn't glide out of the last picture, which would hint that it's the same tree.
          <TreePicture
            key={question is :agree(..)}
            shown={spinnable(question, @scribbles)}
            marks={
              if question is :agree(..) { @explained?.other_marks else @marks } else { @marks }
            }
            pickable={if attempt is none { pickable(question) } else { [] }}
            can_spin={attempt is not none}
            on.pick={toggle(value)}
            on.spin={redraw(:spin(value))}
          />
        </div>
      </div>
      <figcaption>
        drawing_a: read Drawing? = if question is :agree(one, _) { one } else { none }
        <span>{words.legend(spinnable(question, @scribbles), beside: drawing_a)}</span>
        if attempt is not none {
          <span>"Press a fork to spin it. The answer won't change."</span>
        }
      </figcaption>
    </figure>
    <div class="side">
      <Choices
        question={question}
        given={attempt?.answer}
        picked={@scribbles.picked}
        on.answer={on.answer(value)}
      />
      if attempt is some(marked) and @explained is some(explained) {
        <section
          id="verdict"
          class="verdict tone-{if marked.is_right { "right" } else { "wrong" }}"
          tabindex="-1"
        >
          <h3>
            <Icon name={if marked.is_right { icons.circle_check } else { icons.circle_x }}/>
            if marked.is_right { "Right" } else { "Not quite" }
          </h3>
          <p class="reason">{explained.text}</p>
          if question.right_answer() == :agree(true) {
            <button class="small" on.click={if is_deliberate(event) { toggle_match() }}>
              if @scribbles.is_matched { "Put B back" } else { "Turn B into A" }
            </button>
          }
        </section>
        children()
      }
    </div>
  </div>
}

fn prompt(question: Question) -> Text {
  match question {
    :closer(..) => "Which pair is more closely related?"
    :branch(_, a, b) => "What's the smallest complete branch with both {a.label()} and {b.label()}?"
    :agree(..) => "Do these two drawings agree on how the lemurs are related?"
  }
}

// The question's drawing, or the second of its two, as the student has left it.
fn spinnable(question: Question, scribbles: Scribbles) -> Drawing {
  start = match question {
    :agree(_, other) if not scribbles.is_matched => other
    else => question.drawing()
  }

  start.after_all(scribbles.moves)
}

fn pickable(question: Question) -> List<Species> {
  :branch(shown, a, b) = question else return []
  shown.tree.members().filter(species => species != a and species != b)
}
