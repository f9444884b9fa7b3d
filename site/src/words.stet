// Puts species and trees into words.
import ./rules/drawing { Detail }
import ./rules/species { Species }
import ./rules/tree { Tree }

// As in "Bika, Dova and Hazo".
pub fn listed(group: [Species]) -> Text { in_a_row(group.map(species => Text(species.label))) }

pub fn in_a_row(items: [Text]) -> Text {
  if items.size < 2 { return items.join("") }
  "{items[..items.size - 1].join(", ")} and {items[items.size - 1]}"
}

// The branching, for someone who can't see the picture.
pub fn bracketed(branch: Tree) -> Text {
  match branch {
    :tip(species) => species.label
    :fork(fork) => "({fork.branches.map(bracketed).join(", ")})"
  }
}

expect listed([]) == ""
expect listed([:bika]) == "Bika"
expect listed([:bika, :dova, :hazo]) == "Bika, Dova and Hazo"

pub table legend(detail: Detail) -> Str {
  :plain        => "Time runs from the root to the tips."
  :stretched(_) => "Here a longer branch means that a gene changed more."
  :fossils(_)   => "Side branches marked † have died out."
}
