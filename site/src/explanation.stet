// Says why the right answer is right, in words and in marks on the picture.
import ./picture/marks { Glow, Marks, Tone, flag_on, lines_within, route }
import ./rules/casebook { Attempt }
import ./rules/drawing { Detail, Drawing }
import ./rules/kinship { Trio, common_branch }
import ./rules/question { Question }
import ./rules/species { Species, in_code_order }
import ./rules/tree { Tree }
import ./words { listed }

// `other_marks` are for the second picture of a comparison.
pub data Explanation { text: Text, marks: Marks, other_marks: Marks = Marks {} }

pub fn explain(attempt: Attempt) -> Explanation {
  match attempt.question {
    :closer(shown, trio) => of_trio(shown, trio)
    :branch(shown, a, b) => {
      picked = if attempt.answer is :branch(group) { group } else { Set<Species>() }
      of_branch(common_branch(shown.tree, a, b), [a, b], picked)
    }
    :agree(one, other) => of_comparison(one.tree, other.tree, other.detail)
  }
}

// The marks on a question that's still open, which only show who it's about.
pub fn open_marks(question: Question, picked: Set<Species>) -> Marks {
  match question {
    :closer(_, trio) => Marks { rings: trio_rings(trio) }
    :branch(shown, a, b) => {
      var rings = ringed(shown.tree.members().filter(it => picked.has(it)), :first)
      for given in [a, b] { rings[given] = :subject }
      Marks { rings }
    }
    :agree(..) => Marks {}
  }
}

pub fn trio_rings(trio: Trio) -> Map<Species, Tone> {
  Map.of(
    [(trio.subject, Tone.subject), (trio.first, Tone.first), (trio.second, Tone.second)],
    it => it,
  )
}

fn ringed(group: [Species], tone: Tone) -> Map<Species, Tone> { Map.of(group, it => (it, tone)) }

pub fn of_trio(shown: Drawing, trio: Trio) -> Explanation {
  tree = shown.tree
  closer = kinship.closer(tree, trio)
  first = (trio.first, Tone.first)
  second = (trio.second, Tone.second)
  ((near, near_tone), (far, far_tone)) = if closer == :second {
    (second, first)
  } else {
    (first, second)
  }

  subject = trio.subject

  var marks = Marks {
    rings: trio_rings(trio),
    glows: [
      Glow { nodes: route(tree, subject, far), tone: far_tone, is_wide: true },
      Glow { nodes: route(tree, subject, near), tone: near_tone },
    ],
  }

  if closer == :tie {
    meeting = common_branch(tree, subject, near)
    marks.flags = flag_on(meeting, "X", :subject)
    var text = "{subject.label()} meets both {near.label()} and {far.label()} at the same ancestor, X. So it's a tie."
    if kinship.is_three_way_tie(tree, trio) {
      text += " The three are on different branches of one fork, so the tree doesn't show which split off first."
    }

    if meeting is :fork(fork) and shown.has_crossbar_at(fork) { text += " {words.crossbar_rule}" }
    return Explanation { text, marks }
  }

  marks.flags = flag_on(common_branch(tree, subject, near), "X", near_tone)
    + flag_on(common_branch(tree, subject, far), "Y", far_tone)
  text = "{subject.label()} meets {near.label()} at ancestor X, and only meets {far.label()} further back, at Y. So {subject.label()} and {near.label()} are closer."
  Explanation { text, marks }
}

pub fn of_pair(tree: Tree, a: Species, b: Species) -> Explanation {
  branch = common_branch(tree, a, b)
  of_branch(branch, [a, b], Set.of(branch.members()))
}

fn of_branch(branch: Tree, pair: [Species], picked: Set<Species>) -> Explanation {
  missed = branch.members().filter(it => not picked.has(it))
  strays = in_code_order(picked.keys()).filter(it => not branch.has(it))

  var text = "{listed(pair)} meet at ancestor X. Everything that descends from X makes the branch: {listed(branch.members())}."
  if not missed.is_empty() { text += " You left out {listed(missed)}." }
  if not strays.is_empty() {
    text += " {listed(strays)} {if strays.size == 1 { "doesn't" } else { "don't" }} descend from X."
  }

  var marks = branch_marks(branch, "X", :right)
  for stray in strays { marks.rings[stray] = :wrong }
  Explanation { text, marks }
}

// Only drawing B ever has any detail.
table why_it_changes_nothing(detail: Detail) -> Str {
  :plain        => ""
  :fossils(_)   => " B adds extinct branches, but they lead to no living lemur, so the same living ones still share each ancestor."
  :stretched(_) => " B is drawn to scale, but a longer branch only means that a gene changed more, so the same lemurs still share each ancestor."
}

fn of_comparison(one: Tree, other: Tree, detail: Detail) -> Explanation {
  disputed = kinship.disputed_branch(one, other) else return Explanation {
    text: "The same lemurs make up each complete branch in A and in B. It's one history, drawn twice.{why_it_changes_nothing(detail)}",
    marks: Marks {},
  }

  around = kinship.branch_around(other, disputed.members())
  intruders = around.members().filter(it => not disputed.has(it))
  var other_marks = branch_marks(around, "Y", :second)
  other_marks.rings = ringed(disputed.members(), :first)
  for intruder in intruders { other_marks.rings[intruder] = :second }

  caveat = if one.is_real() { " B was made up, and isn't the lab's tree." } else { "" }
  Explanation {
    text: "Drawing A gives {listed(disputed.members())} an ancestor of their own, X. In drawing B they only meet at Y, which they share with {listed(intruders)}. No spin can change that.{caveat}",
    marks: branch_marks(disputed, "X", :first),
    other_marks,
  }
}

fn branch_marks(branch: Tree, label: Str, tone: Tone) -> Marks {
  Marks {
    rings: ringed(branch.members(), tone),
    glows: [Glow { nodes: lines_within(branch), tone }],
    flags: flag_on(branch, label, tone),
  }
}
