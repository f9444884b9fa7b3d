// One question: its picture, the choices, and once it's answered, the explanation.
import icons { Icon }
import ../explanation { Explanation }
import ../picture/marks { Marks }
import ../rules/casebook { Attempt }
import ../rules/drawing { Drawing, Move }
import ../rules/question { Answer, Question }
import ../rules/species { Species }
import ../rules/tree { Ancestor }
import ../words
import ./choices { Choices }
import ./clicks { is_deliberate }
import ./tree_picture { TreePicture }

// What someone has done to one question's picture. It's kept with its question, so that the sheet
// can stay on the page and let one drawing glide into the next.
data Scribbles {
  question: Question,
  picked: Set<Species> = Set(),
  moves: List<Move> = [],
  is_matched: Bool = false,
}

// `children` follow the explanation.
pub view Worksheet(
  question: Question,
  attempt: read Attempt?,
  heading: Str,
  on.answer: Answer,
  children: view(),
) {
  var latest = Scribbles { question }
  live scribbles = if @latest.question == question { @latest } else { Scribbles { question } }
  live explained: Explanation? = attempt.map(explanation.explain)
  live marks = @explained?.marks else explanation.open_marks(question, @scribbles.picked)

  fn toggle(species: Species) {
    var picked = @scribbles.picked
    if picked.has(species) { _ = picked.swap_remove(species) } else { picked.add(species) }
    @latest = Scribbles { ..@scribbles, picked }
  }

  fn redraw(move: Move) {
    @latest = Scribbles { ..@scribbles, moves: @scribbles.moves + [move] }
  }

  fn toggle_match() {
    @latest = Scribbles { question, is_matched: not @scribbles.is_matched }
  }

  <div class="sheet" class.comparing={question is :agree(..)}>
    <header>
      <p class="eyebrow">{heading}</p>
      <h2 id="prompt" tabindex="-1">{prompt(question)}</h2>
    </header>
    <figure class="plate">
      // A view of its own keeps B from gliding out of the last picture, which would hint that it's
      // the same tree.
      if question is :agree(a, b) {
        <TwoDrawings
          a={a}
          b={(if @scribbles.is_matched { a } else { b }).after_all(@scribbles.moves)}
          marks_on_a={@marks}
          marks_on_b={@explained?.other_marks else Marks {}}
          can_spin={attempt is not none}
          on.spin={redraw(:spin(value))}
        />
      } else {
        <OneDrawing
          shown={question.drawing().after_all(@scribbles.moves)}
          marks={@marks}
          pickable={if attempt is none { pickable(question) } else { [] }}
          can_spin={attempt is not none}
          on.pick={toggle(value)}
          on.spin={redraw(:spin(value))}
        />
      }
    </figure>
    <div class="side">
      <Choices
        question={question}
        given={attempt?.answer}
        picked={@scribbles.picked}
        on.answer={on.answer(value)}
      />
      if attempt is some(marked) and @explained is some(explained) {
        <section
          id="verdict"
          class="verdict tone-{if marked.is_right { "right" } else { "wrong" }}"
          tabindex="-1"
        >
          <h3>
            <Icon name={if marked.is_right { icons.circle_check } else { icons.circle_x }}/>
            if marked.is_right { "Right" } else { "Not quite" }
          </h3>
          <p class="reason">{explained.text}</p>
          if question.right_answer() == :agree(true) {
            <button class="small" on.click={if is_deliberate(event) { toggle_match() }}>
              if @scribbles.is_matched { "Put B back" } else { "Turn B into A" }
            </button>
          }
        </section>
        children()
      }
    </div>
  </div>
}

view OneDrawing(
  shown: Drawing,
  marks: Marks,
  pickable: [Species],
  can_spin: Bool,
  on.pick: Species,
  on.spin: Ancestor,
) {
  <div class="drawings">
    <div class="lettered" id="drawing">
      <TreePicture
        shown={shown}
        marks={marks}
        pickable={pickable}
        can_spin={can_spin}
        on.pick={on.pick(value)}
        on.spin={on.spin(value)}
      />
    </div>
  </div>
  <Caption legend={words.legend(shown)} can_spin={can_spin}/>
}

// Only B can be spun.
view TwoDrawings(
  a: Drawing,
  b: Drawing,
  marks_on_a: Marks,
  marks_on_b: Marks,
  can_spin: Bool,
  on.spin: Ancestor,
) {
  <div class="drawings">
    <div class="lettered" id="drawing-a"><b>"A"</b><TreePicture shown={a} marks={marks_on_a}/></div>
    <div class="lettered" id="drawing">
      <b>"B"</b>
      <TreePicture shown={b} marks={marks_on_b} can_spin={can_spin} on.spin={on.spin(value)}/>
    </div>
  </div>
  <Caption legend={words.legend_of_two(a, b)} can_spin={can_spin}/>
}

view Caption(legend: Str, can_spin: Bool) {
  <figcaption>
    <span>{legend}</span>
    if can_spin {
      <span>"Press a fork to spin it. The answer won't change."</span>
    }
  </figcaption>
}

fn prompt(question: Question) -> Text {
  match question {
    :closer(..) => "Which pair is more closely related?"
    :branch(_, a, b) => "What's the smallest complete branch with both {a.label()} and {b.label()}?"
    :agree(..) => "Do these two drawings agree on how the lemurs are related?"
  }
}

fn pickable(question: Question) -> List<Species> {
  :branch(shown, a, b) = question else return []
  shown.tree.members().filter(species => species != a and species != b)
}
