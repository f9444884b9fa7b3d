// The false methods. Each one measures something on the page, and takes that for kinship.
import ./drawing { Drawing }
import ./kinship { Closer, Trio }
import ./question { Answer, Kind, Question }
import ./species { Species }

pub type Method = tips | forks | lengths

pub fn Method.measure(self, drawing: Drawing, a: Species, b: Species) -> Int {
  match self {
    :tips => drawing.places_between(a, b)
    :forks => drawing.forks_between(a, b)
    :lengths => drawing.length_between(a, b)
  }
}

// Counting and measuring compare distances, and don't suggest any one way to pick out a branch.
pub fn Method.applies_to(self, kind: Kind) -> Bool { self == :tips or kind != :branch }

// What someone who trusts the method would answer, or none if it doesn't apply.
pub fn Method.answer(self, question: Question) -> Answer? {
  if not @applies_to(question.kind()) { return none }
  match question {
    :closer(drawing, trio) => Answer.closer(@closer(drawing, trio))
    :branch(drawing, a, b) => Answer.branch(Set.of(printed_from(drawing, a, b)))
    :agree(one, other) => Answer.agree(@measures_alike(one, other))
  }
}

pub fn Method.closer(self, drawing: Drawing, trio: Trio) -> Closer {
  to_first = @measure(drawing, trio.subject, trio.first)
  to_second = @measure(drawing, trio.subject, trio.second)
  if to_first < to_second { :first } else if to_second < to_first { :second } else { :tie }
}

// The two species, and those that are printed between them.
pub fn printed_from(drawing: Drawing, a: Species, b: Species) -> List<Species> {
  (here, there) = (drawing.place(a), drawing.place(b))
  drawing.tree.tips()[min(here, there)..=max(here, there)].list()
}

fn Method.measures_alike(self, one: Drawing, other: Drawing) -> Bool {
  members = one.tree.members()
  members == other.tree.members() and members.all(a => {
    members.all(b => a.label() >= b.label() or @measure(one, a, b) == @measure(other, a, b))
  })
}

// Whether the question would catch this method out: it gives a wrong answer, which no other method
// gives. A mistake that two methods would both make says nothing about which of them was used.
pub fn Method.is_exposed_by(self, question: Question) -> Bool {
  claim result
    == (@answer(question) is some(own)
      and own != question.right_answer()
      and every other: Method { other == self or other.answer(question) != some(own) })

  own = @answer(question) else return false
  own != question.right_answer()
    and Method.all.all(other => other == self or other.answer(question) != some(own))
}
