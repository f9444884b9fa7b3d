// Puts species and trees into words.
import ./rules/drawing { Detail, Drawing }
import ./rules/species { Species }
import ./rules/tree { Tree }

// As in "Bika, Dova and Hazo".
pub fn listed(group: [Species]) -> Text { in_a_row(group.map(in_a_list)) }

// A name with a comma of its own is quoted, so that it isn't read as two.
fn in_a_list(species: Species) -> Text {
  if species.label().has(',') { "“{species.label()}”" } else { species.label() }
}

pub fn in_a_row(items: [Text]) -> Text {
  if items.size < 2 { return items.join("") }
  "{items[..items.size - 1].join(", ")} and {items[items.size - 1]}"
}

// The branching, for someone who can't see the picture.
pub fn bracketed(branch: Tree) -> Text {
  match branch {
    :tip(species) => in_a_list(species)
    :fork(fork) => "({fork.branches.map(bracketed).join(", ")})"
  }
}

expect listed([]) == ""
expect listed([:bika]) == "Bika"
expect listed([:bika, :dova, :hazo]) == "Bika, Dova and Hazo"
expect listed([:real("Eulemur, red"), :real("Indri")]) == "“Eulemur, red” and Indri"

pub const crossbar_rule = "A whole crossbar is one ancestor."

// The pasted tree gives only the branching, so a caption owns up to the rest.
pub fn legend(shown: Drawing) -> Text {
  var text = Text(meaning(shown.detail))
  if shown.tree.is_real() { text += admission(shown.detail) }
  if shown.has_crossbar() { text += " {crossbar_rule}" }
  text
}

// Drawing A is always plain, so a crossbar is all that it can add to B's caption.
pub fn legend_of_two(a: Drawing, b: Drawing) -> Text {
  if a.has_crossbar() and not b.has_crossbar() { "{legend(b)} {crossbar_rule}" } else { legend(b) }
}

table meaning(detail: Detail) -> Str {
  :plain        => "Time runs from the root to the tips."
  :stretched(_) => "Here a longer branch means that a gene changed more."
  :fossils(_)   => "Side branches marked † have died out."
}

table admission(detail: Detail) -> Str {
  :fossils(_) => " The extinct branches, lengths and portraits are made up."
  else        => " The lengths and portraits are made up."
}
