// The lab's own tree, and the parts of it that are small enough to draw.
import random { Rng }
import ./invent { TreeSize }
import ./newick { Misreading, Parsed }
import ./species { Species }
import ./tree { Tree, holds, is_part_of }

pub const min_species = 5

pub type Refusal = misread(Misreading) | too_few_species(Int) | no_branch_of_three

pub type LabTree { pub readonly tree: Tree }

// What a pasted text gives. Only the tree is saved.
pub data Accepted { lab: LabTree, worded_labels: List<Text> }

pub fn accept(text: Str) -> Accepted fails Refusal {
  parsed = newick.read(text) catch e { fail Refusal.misread(e) }
  Parsed { tree: root, worded_labels } = take parsed
  if root.tip_count() < min_species { fail Refusal.too_few_species(root.tip_count()) }
  if not has_branch_of_three(root) { fail Refusal.no_branch_of_three }
  Accepted { lab: LabTree { tree: root }, worded_labels }
}

pub fn LabTree.new(text: Str) -> LabTree fails Refusal { accept(text).lab }

// It's saved as Newick, and so meets the same checks when it's opened.
pub LabTree is StandIn {
  As = Text
  fn stand_in(self) -> Text { newick.write(@tree) }
  fn from_stand_in(take value: Text) -> LabTree? {
    LabTree(value) catch _ { return none }
  }
}

// Without one, the only complete branches to ask about would be pairs and the whole.
fn has_branch_of_three(root: Tree) -> Bool {
  root is :fork(fork) and fork.branches.any(branch => branch.tip_count() >= 3)
}

// The tree of just the chosen species, or none if it has none of them.
pub fn LabTree.excerpt(self, chosen: [Species]) -> Tree? {
  claim every species: Species {
    (result is some(part) and holds(part, species))
      == (holds(@tree, species) and chosen.has(species))
  }

  claim if result is some(part) { is_part_of(part, @tree) }

  @tree.without(@tree.tips().filter(species => not chosen.has(species)))
}

// What a sample has to show. It can only show an unresolved fork if the lab's tree has one.
pub type Showing = any_forks | an_unresolved_fork

// The tree of `size` species, or of all if there are fewer. They're left out in a random order, but
// one stays if a branch of three needs it, or the last unresolved fork that's to be shown. Five
// species are always enough for both.
pub fn LabTree.sample(self, edit rng: Rng, size: TreeSize, showing: Showing) -> Tree {
  claim is_part_of(result, @tree)

  var part = copy @tree, order = @tree.tips()
  rng.shuffle(edit order)
  needs_unresolved = showing == :an_unresolved_fork and part.has_unresolved_fork()
  for species in order {
    if part.tip_count() <= size { break }
    if part.without([species]) is some(rest)
        and has_branch_of_three(rest)
        and (not needs_unresolved or rest.has_unresolved_fork()) {
      part = rest
    }
  }

  part
}
