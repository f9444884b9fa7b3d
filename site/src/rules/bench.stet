// A tree to play with outside the drill.
import ./a_to_z { is_arranged, is_obstacle, runs_a_to_z }
import ./drawing { Drawing, Move }
import ./kinship { Trio, is_trio_of }
import ./species { Species }
import ./tree { Tree, holds, same_history }

// What a press on "A to Z" did, and what kept the tips out of order, if anything did.
pub data Sorting { has_moved: Bool, obstacle: Trio? }

// `picked` is in the order of picking, and `orders_seen` has each row of tips that's been drawn.
// `sorting` lasts until the drawing changes.
pub type Bench {
  original: Tree,
  pub readonly shown: Drawing,
  pub readonly picked: List<Species>,
  pub readonly orders_seen: Set<List<Species>>,
  pub readonly sorting: Sorting? = none,
}
  claim same_history(@shown.tree, @original)
  claim every species in @picked { holds(@original, species) }
  claim @picked.all_distinct(species => species)
  // What's said about the last sorting is true of the drawing that's shown now.
  claim if @sorting is some(sorting) {
    if sorting.obstacle is some(trio) {
      is_obstacle(@shown.tree, trio)
    } else {
      runs_a_to_z(@shown.tree)
    }
  }

pub fn Bench.new(shown: Drawing) -> Bench {
  Bench { original: shown.tree, shown, picked: [], orders_seen: Set.of([shown.tree.tips()]) }
}

pub fn Bench.redraw(edit self, moves: [Move]) {
  claim same_history(@shown.tree, old @shown.tree)

  @show(@shown.after_all(moves))
}

pub fn Bench.sort(edit self) {
  claim same_history(@shown.tree, old @shown.tree) and is_arranged(@shown.tree)
  claim identical(@shown, Drawing { ..old @shown, tree: @shown.tree }) and @picked == old @picked
  claim @sorting is some(done) and done.has_moved == (@shown.tree != old @shown.tree)

  sorted = Drawing { ..@shown, tree: a_to_z.arranged(@shown.tree) }
  sorting = Sorting { has_moved: sorted != @shown, obstacle: a_to_z.obstacle(sorted.tree) }
  @show(sorted)
  @sorting = sorting
}

fn Bench.show(edit self, take next: Drawing) {
  proved require same_history(next.tree, @shown.tree)

  if next != @shown { @sorting = none }
  @shown = next
  @orders_seen.add(@shown.tree.tips())
}

pub fn Bench.possible_orders(self) -> Int { @original.order_count() }

// Three species are as many as can be compared, so a fourth takes the place of the third.
pub fn Bench.toggle(edit self, species: Species) {
  require @shown.tree.has(species)

  if @picked.has(species) {
    @picked.retain(other => other != species)
  } else {
    @picked.truncate(2)
    @picked.push(species)
  }
}

pub fn Bench.trio(self) -> Trio? {
  claim if result is some(trio) { is_trio_of(@shown.tree, trio) }

  [subject, first, second] = @picked else return none
  Trio { subject, first, second }
}

// The species that share each ancestor, read afresh from the tree as it hangs now.
pub fn Bench.branches(self) -> List<List<Species>> {
  order = @original.forks().map(fork => fork.ancestor)
  @shown.tree.forks()
    .sorted_by(fork => order.find(fork.ancestor) else panic("spins keep every fork"))
    .map(fork => fork.members())
}
