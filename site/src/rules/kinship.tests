import random
import ./invent { TreeSize }
import ./samples { initials, parse, trio, written }

test "the closer relative is the one with the more recent common ancestor" {
  // Hazo is printed beside Jiro, and is fewer forks from it than from Bika.
  branch = parse("((((bd)k)h)j)")
  expect closer(branch, trio("hbj")) == :first
  expect closer(branch, trio("hjb")) == :second
}

test "two relatives that meet the subject at the same ancestor tie" {
  expect closer(parse("((((bd)k)h)j)"), trio("jhb")) == :tie
  expect closer(parse("((bd)(hj))"), trio("dhj")) == :tie
}

test "a common branch has everything that descends from the pair's ancestor, and no more" {
  branch = parse("((((bd)k)h)j)")
  expect initials(common_branch(branch, :dova, :kely).members()) == "bdk"
  expect initials(common_branch(branch, :dova, :bika).members()) == "bd"
  expect initials(common_branch(branch, :hazo, :jiro).members()) == "bdhjk"
}

test "trees agree by their branches, whatever order their tips are in" {
  expect agree(parse("(((bd)k)(hj))"), parse("((jh)(k(bd)))"))
  expect not agree(parse("(((bd)k)(hj))"), parse("((b(dk))(hj))"))
  expect not agree(parse("((bd)k)"), parse("((bd)h)"))
  expect not agree(parse("((bd)k)"), parse("(((bd)k)h)"))
}

test "four species make 24 trios" {
  found = trios(parse("((bd)(hj))"))
  expect found.size == 24 and found.has(trio("jbh"))
}

test "a disputed branch is complete in one tree, and takes in more in the other" {
  (one, other) = (parse("(((bd)k)(hj))"), parse("((b(dk))(hj))"))
  expect disputed_branch(one, other).map(written) == "(bd)"
  expect written(branch_around(other, [:bika, :dova])) == "(b(dk))"
}

test "two trees of the same species have a disputed branch just when they disagree" (
  seed: u32,
  size: TreeSize,
  regrafts: List<Bool>,
) {
  var rng = random.new(seed)
  one = invent.new_tree(edit rng, size)
  var other = one
  for is_regraft in regrafts {
    other = if is_regraft { invent.lookalike(edit rng, other) } else { other.spun(rng.below(size)) }
    expect (disputed_branch(one, other) is none) == agree(one, other)
  }
}

test "three species on three branches of one fork tie, whichever is the subject" {
  branch = parse("(b((dh)(jk)m))")
  asked = trio(each("hjm", "jmh", "mhj"))
  expect closer(branch, asked) == :tie and is_three_way_tie(branch, asked)
  expect closer(branch, trio("hjk")) == :tie and not is_three_way_tie(branch, trio("hjk"))
  expect closer(branch, trio("jkm")) == :first and not is_three_way_tie(branch, trio("jkm"))
}

test "a complete branch takes every branch of an unresolved fork" {
  expect initials(common_branch(parse("(b((dh)(jk)m))"), :hazo, :jiro).members()) == "dhjkm"
}

test "a tree doesn't agree with a more resolved one" {
  expect agree(parse("((bdh)jk)"), parse("(k(hbd)j)"))
  expect not agree(parse("((bdh)jk)"), parse(each("((bdj)hk)", "(((bd)h)jk)", "(bdhjk)")))
}
