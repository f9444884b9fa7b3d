import test_tabs { css, open_tab }
import ../exploring {
  branching, choose_only, drawn_branches, has_seen, open_lab_playground, open_playground, press_all,
  remove, row,
}
import ../playing { compare, give_tree, give_up_tree, open_drill, play_to_naming, settle, text_of }
import ../reading { read_tree }
import ../rules/samples { example, untidy_example }

with test_tabs

const six = ["Mirza", "Daubentonia", "Varecia", "Lemur", "Indri", "Avahi"]

test "the ledger matches the drawn lines through every spin and style" {
  tab = open_playground()
  ledger = tab.texts(css(".ledger li"))
  expect ledger.size == 6
  styles = [
    "Slanted",
    "Point up",
    "Fossils",
    "Point left",
    "Lengths",
    "Fan out",
    "Square",
    "Point down",
    "Shuffle the picture",
  ]
  var rows = Set.of([read_tree(tab, ".playground").row()])
  for index, style in styles {
    for label in ["Spin the branch of {ledger[index % 6]}", Text(style)] {
      tab.click(label)
      settle()
      tree = read_tree(tab, ".playground")
      rows.add(tree.row())
      expect drawn_branches(tree) == Set.of(ledger) and tab.texts(css(".ledger li")) == ledger
    }
  }

  expect has_seen(tab, rows.size, 64)
}

test "in the ledger, names with a capital come before those without, unlike in A to Z" {
  tab = open_lab_playground("((Varecia,aye-aye,Indri),Mirza,Avahi);")
  expect tab.texts(css(".ledger li"))
    == ["Avahi, Indri, Mirza, Varecia and aye-aye", "Indri, Varecia and aye-aye"]
}

test "two lemurs show their branch, and three are compared" {
  tab = open_playground()
  tree = read_tree(tab, ".playground")
  [a, b, c, ..] = tree.names() else panic("too few lemurs")
  tab.click(a)
  tab.click(b)
  expect text_of(tab, ".reason")
    .contains("makes the branch: {words.in_a_row(tree.branch_of(a, b))}.")
  expect tab.texts(css(".lemur[aria-pressed=true]")) == [a, b]
  tab.click(c)
  expect text_of(tab, ".reason").ends_with(match compare(tree, :by_ancestors, a, b, c) {
    -1 => "So {a} and {b} are closer."
    1 => "So {a} and {c} are closer."
    else => "So it's a tie."
  })

  expect tab.count(css(".gauge")) == 0

  tab.click("New tree")
  expect text_of(tab, ".reason") == "Press two lemurs to find their most recent common ancestor."
  expect text_of(tab, ".ledger p").starts_with("You've seen 1 of")
}

test "six of the example's species are drawn with their unresolved fork, and five without it" {
  tab = open_lab_playground(example)
  expect read_tree(tab, ".playground").names().size == 7
  choose_only(tab, six)
  expect branching(tab) == "(Daubentonia, ((Varecia, Lemur), (Indri, Avahi), Mirza))"
  ledger = tab.texts(css(".ledger li"))
  expect ledger == [
    "Avahi, Daubentonia, Indri, Lemur, Mirza and Varecia",
    "Avahi, Indri, Lemur, Mirza and Varecia",
    "Lemur and Varecia",
    "Avahi and Indri",
  ]
  expect drawn_branches(read_tree(tab, ".playground")) == Set.of(ledger)
  expect tab.count(css(".knot")) == 4 and text_of(tab, ".unresolved").contains("1 unresolved fork.")

  // The root and the two pairs go through their eight ways, for each order of the unresolved fork.
  for _ in 0..6 {
    for fork in [2, 3, 2, 0, 2, 3, 2, 0, 1] { tab.click("Spin the branch of {ledger[fork]}") }
  }

  expect has_seen(tab, 48, 48)
  expect tab.texts(css(".ledger li")) == ledger

  remove(tab, "Mirza")
  expect branching(tab) == "(Daubentonia, ((Varecia, Lemur), (Indri, Avahi)))"
  expect has_seen(tab, 1, 16)
  expect tab.count(css(".unresolved")) == 0
}

test "only a tie at an unresolved fork is said not to show who split off first" {
  tab = open_drill(2)
  play_to_naming(tab, :by_forks)
  tab.click("Show me my shortcut")
  give_tree(tab, example)
  tab.click("Playground")
  choose_only(tab, six)
  for (names, reason) in [
    (
      "Lemur Indri Mirza",
      "Lemur meets both Indri and Mirza at the same ancestor, X. So it's a tie. The three are on different branches of one fork, so the tree doesn't show which split off first.",
    ),
    (
      "Lemur Indri Avahi",
      "Lemur meets both Indri and Avahi at the same ancestor, X. So it's a tie.",
    ),
    (
      "Indri Avahi Mirza",
      "Indri meets Avahi at ancestor X, and only meets Mirza further back, at Y. So Indri and Avahi are closer.",
    ),
    (
      "Lemur Indri",
      "Lemur and Indri meet at ancestor X. Everything that descends from X makes the branch: Avahi, Indri, Lemur, Mirza and Varecia. Add a third lemur to see which is closer to Lemur.",
    ),
  ] {
    pressed = names.words().list().map(name => Text(name))
    press_all(tab, pressed)
    expect text_of(tab, ".playground .reason") == reason
    press_all(tab, pressed)
  }

  press_all(tab, ["Lemur", "Indri", "Mirza"])
  expect text_of(tab, ".playground .measure b") == "3 forks | 2 forks"
}

test "another choice of species keeps only the lines and the direction, and a pick keeps nothing" {
  tab = open_lab_playground("((P,Q,R),S,T);")
  for label in ["Square", "Point up", "Fossils", "P", "Spin the branch of P, Q and R"] {
    tab.click(label)
  }

  expect row(tab) == "Q, R, P, S, T" and has_seen(tab, 2, 36)
  expect tab.count(css(".fossil")) > 0 and text_of(tab, ".lemur[aria-pressed=true]") == "P"

  remove(tab, "T")
  expect row(tab) == "P, Q, R, S" and has_seen(tab, 1, 12)
  expect tab.is_visible(css(".tree[data-shape=square][data-facing=up]"))
  expect tab.count(css(".fossil, .lemur[aria-pressed=true]")) == 0

  tab.click("Pick for me")
  expect row(tab) == "P, Q, R, S, T" and has_seen(tab, 1, 36)
  expect tab.is_visible(css(".tree[data-shape=curved][data-facing=right]"))
}

test "the playground follows the tree in use, over a reload and from another tab" {
  tab = open_lab_playground(untidy_example)
  tab.reload()
  tab.click("Playground")
  expect branching(tab)
    == "((Lemur catta, “Eulemur (red), Ranomafana”), Indri indri, (Avahi, Mirza, Coquerel's sifaka))"
  expect has_seen(tab, 1, 72)

  other = open_tab("/")
  give_tree(other, "((P,Q,R),S,T)")
  expect branching(tab) == "((P, Q, R), S, T)"
  give_up_tree(other)
  expect tab.count(css("[data-species^=real], #species")) == 0 and tab.count(css(".lemur")) == 7
}
