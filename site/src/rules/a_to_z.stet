// Puts a tree's tips in alphabetical order, where spinning its branches can.
import text_search
import unicode
import ./kinship { Trio }
import ./species { Species }
import ./tree { Tree, same_history }

// Where a species comes in the alphabet. The id settles names that are otherwise alike. Drills go
// by `Tree.members`, in which capitals count, and saved ones need that order to stay as it is.
fn rank(species: Species) -> (Text, Text) {
  (text_search.fold(unicode.words(species.label()).join(" ")), species.id())
}

fn earliest(branch: Tree) -> Species {
  branch.tips().min_by(rank) else panic("every branch has a tip")
}

// Each fork's branches go in the order of their earliest names.
pub fn arranged(branch: Tree) -> Tree {
  claim same_history(result, branch)

  :fork(fork) = branch else return branch
  tree.join(fork.ancestor, fork.branches.map(arranged).sorted_by(it => rank(earliest(it))))
}

// Why no spins can put the tips in order, if they can't: `subject` and `first` share a branch that
// `second` isn't on, though its name comes between theirs.
pub fn obstacle(root: Tree) -> Trio? {
  kinship.trios(root).first_where(trio => {
    kinship.closer(root, trio) == :first
      and rank(trio.subject) < rank(trio.second) < rank(trio.first)
  })
}
