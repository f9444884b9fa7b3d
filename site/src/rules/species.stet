import json { Json }

// One of the invented lemurs, or a species from the lab's own tree.
pub type Species =
  | bika
  | dova
  | hazo
  | jiro
  | kely
  | mena
  | nofy
  | rano
  | sira
  | vato
  | real(name: Text)

pub Species is Json

pub const invented: [Species] = [
  :bika, :dova, :hazo, :jiro, :kely, :mena, :nofy, :rano, :sira, :vato,
]

// Each invented name begins with a different letter, and all are the same length, so that a name is
// easy to find on a tree and says nothing about kinship.
pub fn Species.label(self) -> Str {
  match self {
    :bika => "Bika"
    :dova => "Dova"
    :hazo => "Hazo"
    :jiro => "Jiro"
    :kely => "Kely"
    :mena => "Mena"
    :nofy => "Nofy"
    :rano => "Rano"
    :sira => "Sira"
    :vato => "Vato"
    :real(name) => name
  }
}

// What the markup calls a species. It can't be taken for an ancestor's number, as a real name
// could.
pub fn Species.id(self) -> Text {
  if self is :real(name) { "real {name}" } else { @label().lower_ascii() }
}

// By the codes of their characters, so that Zebu comes before aye-aye, which it doesn't in "A to
// Z". Questions are drawn from lists in this order, so a change to it would have saved answers
// replayed against other questions, and would need a new edition in session.stet.
pub fn in_code_order(take group: List<Species>) -> List<Species> {
  claim is_permutation(result, group)

  group.sort_with((a, b) => a.label() < b.label())
  group
}
