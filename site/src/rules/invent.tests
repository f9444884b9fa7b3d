import ./kinship
import ./samples { every_shape, parse }

test "a new tree has the size that was asked for, and its own number for each ancestor" (
  seed: u32,
  size: TreeSize,
) {
  var rng = random.new(seed)
  grown = new_tree(edit rng, size)
  expect grown.members().size == size
  expect grown.forks().map(fork => fork.ancestor) == List.filled_by(size - 1, i => i + 1)
}

test "a lookalike has the same tips in the same order, and another history" (
  seed: u32,
  size: TreeSize,
) {
  var rng = random.new(seed)
  original = new_tree(edit rng, size)
  other = lookalike(edit rng, original)
  expect other.tips() == original.tips()
  expect not kinship.agree(original, other)
}

// A spin finds its fork by number, and no claim stops two forks from sharing one.
test "a lookalike has its own number for each ancestor" (seed: u32, size: TreeSize) {
  var rng = random.new(seed)
  original = new_tree(edit rng, size)
  numbers = lookalike(edit rng, original).forks().map(fork => fork.ancestor)
  expect numbers.sorted() == List.filled_by(size - 1, i => i + 1)
}

test "a restyling always changes the picture" (seed: u32, shape: Shape, facing: Facing) {
  var rng = random.new(seed)
  start = Drawing { tree: new_tree(edit rng, 5), shape, facing }
  expect start.after(restyle(edit rng, start)) != start
}

test "a lookalike of any shape contradicts it, and has as many forks of each kind" {
  set_time_limit(120s)
  var rng = random.new(1)
  for original in every_shape("hkbmjdn").map(it => parse(it)).filter(it => it.forks().size > 1) {
    other = lookalike(edit rng, original)
    expect kinship.contradict(original, other)
    expect fork_widths(other) == fork_widths(original)

    // The branch that the explanation points to is one that B contradicts.
    disputed = kinship.disputed_branch(original, other) else panic("no dispute")
    expect other.forks().any(fork => {
      shared = fork.members().count(it => disputed.has(it))
      0 < shared < min(fork.members().size, disputed.tip_count())
    })
  }
}

fn fork_widths(branch: Tree) -> List<(Ancestor, Int)> {
  branch.forks().map(fork => (fork.ancestor, fork.branches.size)).sorted()
}
