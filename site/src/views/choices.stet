// The controls that answer a question.
import icons { Icon }
import ../rules/kinship { Closer }
import ../rules/question { Answer, Question }
import ../rules/species { Species }
import ../rules/tree { Tree }
import ../words
import ./clicks { is_deliberate }
import ./portrait { Portrait }

// `picked` has the species that have been pressed on the tree, for a question about a branch.
pub view Choices(question: Question, given: read Answer?, picked: Set<Species>, on.answer: Answer) {
  match question {
    :closer(shown, trio) => <div class="choices">
      for (closer, relative) in [(Closer.first, trio.first), (Closer.second, trio.second)]
          key closer {
        <Choice
          answer={:closer(closer)}
          question={question}
          given={given}
          on.choose={on.answer(value)}
        >
          <span class="faces">
            <Portrait species={trio.subject} among={shown.tree}/>
            <Portrait species={relative} among={shown.tree}/>
          </span>
          {words.listed([trio.subject, relative])}
        </Choice>
      }
      <Choice answer={:closer(:tie)} question={question} given={given} on.choose={on.answer(value)}>
        <span class="faces"><Icon name={icons.scale}/></span>"They're equally close"
      </Choice>
    </div>
    :branch(shown, a, b) => {
      group = if given is some(:branch(answered)) { answered } else { with_both(picked, a, b) }
      <BranchChoice
        among={shown.tree}
        group={group}
        is_open={given is none}
        on.check={on.answer(:branch(group))}
      />
    }
    :agree(..) => <div class="choices">
      <Choice answer={:agree(true)} question={question} given={given} on.choose={on.answer(value)}>
        <span class="faces"><Icon name={icons.equal}/></span>"They agree"
      </Choice>
      <Choice answer={:agree(false)} question={question} given={given} on.choose={on.answer(value)}>
        <span class="faces"><Icon name={icons.equal_not}/></span>"They disagree"
      </Choice>
    </div>
  }
}

fn with_both(take group: Set<Species>, a: Species, b: Species) -> Set<Species> {
  group.add(a)
  group.add(b)
  group
}

view Choice(
  answer: Answer,
  question: Question,
  given: read Answer?,
  on.choose: Answer,
  children: view(),
) {
  is_right = given is not none and answer == question.right_answer()
  is_given = given == some(answer)

  <button
    class="choice"
    class.tone-right={is_right}
    class.tone-wrong={is_given and not is_right}
    disabled={given is not none}
    on.click={if is_deliberate(event) { on.choose(answer) }}
  >
    children()
    if is_given { <small>"Your answer"</small> } else if is_right { <small>"Right answer"</small> }
  </button>
}

// Everything stays in place once the branch is checked, so that nothing new slides under the
// pointer.
view BranchChoice(among: Tree, group: Set<Species>, is_open: Bool, on.check) {
  <div class="choices">
    <p class="muted">
      "A complete branch is one ancestor and all its descendants. Press each lemur on the tree that belongs in it."
    </p>
    <div class="tray">
      <p class="eyebrow">"Your branch"</p>
      <ul>
        for species in among.members() if group.has(species) key species {
          <li><Portrait species={species} among={among}/>{species.label()}</li>
        }
      </ul>
    </div>
    <button
      class="large"
      class.primary={is_open}
      disabled={not is_open}
      on.click={if is_deliberate(event) { on.check() }}
    >
      "Check this branch"
    </button>
  </div>
}
