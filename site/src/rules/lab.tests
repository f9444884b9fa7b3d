import ./drawing { Drawing }
import ./kinship { Trio }
import ./samples { example, ladder, random_newick }

type LabSize = Int where 5 <= it <= 30

fn reals(names: [Str]) -> List<Species> { names.map(name => Species.real(name)) }

fn asking(subject: Str, first: Str, second: Str) -> Trio {
  Trio { subject: :real(subject), first: :real(first), second: :real(second) }
}

fn excerpt(names: [Str]) -> Tree {
  LabTree(example).excerpt(reals(names)) else panic("no species")
}

test "the example has 15 species and one unresolved fork" {
  whole = LabTree(example).tree
  expect whole.tip_count() == 15 and whole.unresolved_count() == 1
  expect newick.write(whole) == example
}

test "a tree needs five species, and a branch of three besides the whole" {
  expect LabTree("((P,Q,R),S,T)").tree.tip_count() == 5
  expect LabTree("((P,Q,R),S)") fails Refusal.too_few_species(4)
  expect LabTree(each("((P,Q),(R,S),T)", "(((P,Q,R,S,T)))")) fails Refusal.no_branch_of_three
}

test "species are left out along with the forks that then have one branch" {
  six = excerpt(["Mirza", "Daubentonia", "Varecia", "Lemur", "Indri", "Avahi"])
  expect newick.write(six) == "(Daubentonia,((Varecia,Lemur),(Indri,Avahi),Mirza));"
  expect six.forks().size == 4 and six.order_count() == 48

  five = excerpt(["Daubentonia", "Varecia", "Lemur", "Indri", "Avahi"])
  expect five.unresolved_count() == 0 and five.order_count() == 16
  expect newick.write(excerpt(["Lemur", "Prolemur", "Mirza"])) == "((Lemur,Prolemur),Mirza);"
}

test "six of the example's species are related as in the whole" {
  six = excerpt(["Daubentonia", "Varecia", "Lemur", "Indri", "Avahi", "Mirza"])
  expect kinship.is_three_way_tie(six, asking("Lemur", "Indri", "Mirza"))
  expect kinship.closer(six, asking("Lemur", "Indri", "Avahi")) == :tie
  expect not kinship.is_three_way_tie(six, asking("Lemur", "Indri", "Avahi"))
  expect kinship.closer(six, asking("Indri", "Avahi", "Mirza")) == :first
  expect kinship.common_branch(six, :real("Lemur"), :real("Indri")).members()
    == reals(["Avahi", "Indri", "Lemur", "Mirza", "Varecia"])
  expect Drawing { tree: six }.forks_between(:real("Lemur"), :real("Indri")) == 3
  expect Drawing { tree: six }.forks_between(:real("Lemur"), :real("Mirza")) == 2
}

test "a sample has the size that was asked for, and what a drill needs" (
  seed: u32,
  whole_size: LabSize,
  size: TreeSize,
) {
  var rng = random.new(seed)
  given = LabTree(random_newick(edit rng, whole_size)) catch :no_branch_of_three { return }
  part = given.sample(edit rng, size, :an_unresolved_fork)
  expect part.members().size == min(size, whole_size)
  expect part.forks().any(fork => 3 <= fork.members().size < part.members().size)
  expect part.has_unresolved_fork() == given.tree.has_unresolved_fork()
  for trio in kinship.trios(part) {
    expect kinship.closer(part, trio) == kinship.closer(given.tree, trio)
  }
}

test "a sample finds the one branch of three, or the one unresolved fork, among 200 species" {
  var rng = random.new(1)
  star = LabTree("(((P,Q),R),{List.filled_by(197, i => "S{i}").join(",")})")
  expect star.sample(edit rng, 5, :an_unresolved_fork).members()[..3] == reals(["P", "Q", "R"])
  tall = LabTree(ladder(198).replace("Microcebus_mittermeieri_MM0197", "(P,Q,R)"))
  expect tall.sample(edit rng, 5, :an_unresolved_fork).members()[2..] == reals(["P", "Q", "R"])
}

test "samples differ, and leave out no species for good" {
  var rng = random.new(1)
  parts =
    List.filled_by(40, _ => LabTree(example).sample(edit rng, 5, :an_unresolved_fork).members())
  expect Set.of(parts).size > 30 and Set.of(parts.flat_map(it => it)).size == 15
}
