// The three kinds of question, and their right answers.
import json { Json }
import ./drawing { Drawing }
import ./kinship { Closer, Trio, is_trio_of }
import ./species { Species }
import ./tree { holds, same_species, sets_apart }

pub type Question =
  | closer(Drawing, Trio)
  | branch(Drawing, Species, Species)
  | agree(Drawing, Drawing)

pub type Answer = closer(Closer) | branch(Set<Species>) | agree(Bool)
pub Answer is Json

pub type Kind = closer | branch | agree

// The question is about different species that are on its tree, or about two trees of the same
// species. The claims about right answers say nothing of any other.
pub spec fn is_well_posed(question: Question) -> Bool {
  match question {
    :closer(drawing, trio) => is_trio_of(drawing.tree, trio)
    :branch(drawing, a, b) => holds(drawing.tree, a) and holds(drawing.tree, b) and a != b
    :agree(one, other) => same_species(one.tree, other.tree)
  }
}

pub fn Question.kind(self) -> Kind {
  match self {
    :closer(..) => :closer
    :branch(..) => :branch
    :agree(..) => :agree
  }
}

pub fn Answer.kind(self) -> Kind {
  match self {
    :closer(_) => :closer
    :branch(_) => :branch
    :agree(_) => :agree
  }
}

// The question's drawing, or the first of its two.
pub fn Question.drawing(self) -> Drawing {
  match self {
    :closer(drawing, _) | :branch(drawing, _, _) | :agree(drawing, _) => drawing
  }
}

pub fn Question.right_answer(self) -> Answer {
  claim if self is :closer(drawing, trio) { result == :closer(kinship.closer(drawing.tree, trio)) }
  claim if self is :agree(one, other) { result == :agree(kinship.agree(one.tree, other.tree)) }
  claim if self is :branch(drawing, a, b) and holds(drawing.tree, a) and holds(drawing.tree, b) {
    result is :branch(group) and every species: Species {
      group.has(species) == not sets_apart(drawing.tree, a, b, species)
    }
  }

  match self {
    :closer(drawing, trio) => :closer(kinship.closer(drawing.tree, trio))
    :branch(drawing, a, b) => :branch(Set.of(kinship.common_branch(drawing.tree, a, b).members()))
    :agree(one, other) => :agree(kinship.agree(one.tree, other.tree))
  }
}
