import ./rules/drawing { FossilCount, Shape, Stretch }
import ./rules/samples { initials, parse, trio }

// Its ancestors are 1 at the root, 2 for bdk, 3 for bd and 4 for hj.
fn sample() -> Drawing { Drawing { tree: parse("(((bd)k)(hj))") } }

fn flags(marks: Marks) -> List<Text> {
  marks.flags.map(it => "{it.label}={it.ancestor} {it.tone.name}")
}

fn glows(marks: Marks) -> List<Text> {
  marks.glows.map(glow => "{glow.tone.name}: {glow.nodes.map(it => it.id()).sorted().join(" ")}")
}

fn rings(marks: Marks, tone: Tone) -> Text {
  initials(species.invented.filter(it => marks.rings.get(it) == some(tone)))
}

test "the closer pair meets at X, and the other further back at Y" {
  shown = explain(Attempt(:closer(sample(), trio("khb")), :closer(:first)))
  expect shown.text
    == "Kely meets Bika at ancestor X, and only meets Hazo further back, at Y. So Kely and Bika are closer."
  expect flags(shown.marks) == ["X=2 second", "Y=1 first"]
  expect glows(shown.marks) == ["first: 2 4 hazo kely", "second: 3 bika kely"]
}

test "a tie has one ancestor" {
  shown = explain(Attempt(:closer(sample(), trio("hkb")), :closer(:tie)))
  expect shown.text == "Hazo meets both Kely and Bika at the same ancestor, X. So it's a tie."
  expect flags(shown.marks) == ["X=1 subject"]
}

test "a wrong branch is told what it missed and what doesn't belong" {
  shown =
    explain(Attempt(:branch(sample(), :kely, :dova), :branch(Set.of([Species.dova, :kely, :hazo]))))
  expect shown.text
    == "Kely and Dova meet at ancestor X. Everything that descends from X makes the branch: Bika, Dova and Kely. You left out Bika. Hazo doesn't descend from X."
  expect flags(shown.marks) == ["X=2 right"] and glows(shown.marks) == ["right: 3 bika dova kely"]
  expect rings(shown.marks, :right) == "bdk" and rings(shown.marks, :wrong) == "h"
}

test "two histories are told apart by one branch" {
  shown = explain(Attempt(:agree(sample(), Drawing { tree: parse("((b(dk))(hj))") }), :agree(true)))
  expect shown.text
    == "Drawing A gives Bika and Dova an ancestor of their own, X. In drawing B they only meet at Y, which they share with Kely. No spin can change that."
  expect flags(shown.marks) == ["X=3 first"] and flags(shown.other_marks) == ["Y=2 second"]
  expect rings(shown.other_marks, :first) == "bd" and rings(shown.other_marks, :second) == "k"
}

test "two drawings of one history are explained along with whatever B adds" {
  (detail, more) = each(
    (Detail.plain, ""),
    (
      Detail.fossils(Map.of([Species.hazo], it => (it, FossilCount(3)))),
      " B adds extinct branches, but they lead to no living lemur, so the same living ones still share each ancestor.",
    ),
    (
      Detail.stretched(Map.of([Species.hazo], it => (it, Stretch(6)))),
      " B is drawn to scale, but a longer branch only means that a gene changed more, so the same lemurs still share each ancestor.",
    ),
  )
  attempt = Attempt(:agree(sample(), Drawing { ..sample(), detail }), :agree(each(true, false)))
  expect attempt.is_right == (attempt.answer == :agree(true))
  expect explain(attempt).text
    == "The same lemurs make up each complete branch in A and in B. It's one history, drawn twice.{more}"
}

test "an open question gives nothing away" {
  marks = open_marks(:branch(sample(), :kely, :dova), Set.of([Species.hazo]))
  expect rings(marks, :subject) == "dk" and rings(marks, :first) == "h"
  expect marks.glows == [] and marks.flags == []
}

test "an open question's relatives are ringed in the order of the choices" {
  marks = open_marks(:closer(sample(), trio("khb")), Set())
  expect rings(marks, :subject) == "k"
    and rings(marks, :first) == "h"
    and rings(marks, :second) == "b"
  expect marks.glows == [] and marks.flags == []
}

test "a tie at an unresolved fork says that the tree doesn't show who split off first" {
  branch = Drawing { tree: parse("(b((dh)(jk)m))"), shape: each(Shape.slanted, Shape.curved) }
  expect of_trio(branch, trio("hjm")).text
    == "Hazo meets both Jiro and Mena at the same ancestor, X. So it's a tie. The three are on different branches of one fork, so the tree doesn't show which split off first."
  expect of_trio(branch, trio("hjk")).text
    == "Hazo meets both Jiro and Kely at the same ancestor, X. So it's a tie."
}

test "a tie says that a crossbar is one ancestor just when that's where its species meet" {
  shown = Drawing { tree: parse("(b((dh)(jk)m))"), shape: :square }
  for (initials_asked, is_on_crossbar) in [
    ("hjm", true),
    ("hjk", true),
    ("bjm", false),
    ("hdm", false),
    ("hmb", false),
  ] {
    text = of_trio(shown, trio(initials_asked)).text
    expect text.ends_with(" A whole crossbar is one ancestor.") == is_on_crossbar
  }
}

test "a drawing that disagrees with the lab's tree is said to be made up" {
  one = Drawing { tree: parse("((PQR)ST)") }
  expect explain(Attempt(:agree(one, Drawing { tree: parse("((PQS)RT)") }), :agree(false))).text
    == "Drawing A gives P, Q and R an ancestor of their own, X. In drawing B they only meet at Y, which they share with S and T. No spin can change that. B was made up, and isn't the lab's tree."
  expect explain(Attempt(:agree(one, Drawing { tree: parse("(T(RPQ)S)") }), :agree(false))).text
    == "The same lemurs make up each complete branch in A and in B. It's one history, drawn twice."
}
