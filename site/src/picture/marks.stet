// What is highlighted on a picture of a tree.
import ../rules/kinship
import ../rules/species { Species }
import ../rules/tree { Ancestor, Tree }
import ./figure { Node, node_of }

pub type Tone = subject | first | second | right | wrong

// Lines to paint over. A wide glow shows on either side of a narrow one that shares its lines.
pub data Glow { nodes: List<Node>, tone: Tone, is_wide: Bool = false }

pub data Flag { ancestor: Ancestor, label: Text, tone: Tone }

// A walk along the tips from one species to another.
pub data Walk { stops: List<Species>, tone: Tone, is_wide: Bool = false }

// The length between two species, which is marked without any of its sideways distance.
pub data Span { a: Species, b: Species, tone: Tone, is_wide: Bool = false }

pub data Marks {
  rings: Map<Species, Tone> = Map(),
  glows: List<Glow> = [],
  flags: List<Flag> = [],
  walks: List<Walk> = [],
  spans: List<Span> = [],
}

pub fn Marks.flag_at(self, ancestor: Ancestor) -> Flag? {
  @flags.first_where(flag => flag.ancestor == ancestor)
}

// The lines from one species back to their common ancestor, and out to the other.
pub fn route(tree: Tree, a: Species, b: Species) -> List<Node> {
  offshoots(kinship.common_branch(tree, a, b)).filter(it => it.has(a) or it.has(b)).map(node_of)
}

// Every line beyond a branch's first fork.
pub fn lines_within(branch: Tree) -> List<Node> { offshoots(branch).map(node_of) }

fn offshoots(branch: Tree) -> List<Tree> { branch.forks().flat_map(fork => fork.branches) }

// A flag on the ancestor at the base of a branch. A lone tip has none.
pub fn flag_on(branch: Tree, label: Str, tone: Tone) -> List<Flag> {
  :fork(fork) = branch else return []
  [Flag { ancestor: fork.ancestor, label, tone }]
}
