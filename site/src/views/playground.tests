import test_tabs { BrowserTab, css, open_tab, wait }
import ../exploring {
  add, branching, choose_only, drawn_branches, has_seen, open_lab_playground, open_playground,
  press_all, remove, row,
}
import ../playing {
  Way, compare, give_tree, give_up_tree, open_drill, open_lab_drill, play, play_to_naming, settle,
  text_of, watch_ambush,
}
import ../reading { expect_legible, read_tree }
import ../rules/samples { example, untidy_example }
import ../saves

with test_tabs

test "the ledger matches the drawn lines through every spin and style" {
  tab = open_playground()
  ledger = tab.texts(css(".ledger li"))
  expect ledger.size == 6
  styles = [
    "Slanted",
    "Point up",
    "Fossils",
    "Point left",
    "Lengths",
    "Fan out",
    "Square",
    "Point down",
    "Shuffle the picture",
  ]
  var rows = Set.of([read_tree(tab, ".playground").row()])
  for index, style in styles {
    for label in ["Spin the branch of {ledger[index % 6]}", Text(style)] {
      tab.click(label)
      settle()
      tree = read_tree(tab, ".playground")
      rows.add(tree.row())
      expect drawn_branches(tree) == Set.of(ledger) and tab.texts(css(".ledger li")) == ledger
    }
  }

  expect has_seen(tab, rows.size, 64)
}

test "each style's button draws the tree in that style" {
  tab = open_playground()
  for (label, attribute, expected) in [
    ("Square", "data-shape", "square"),
    ("Slanted", "data-shape", "slanted"),
    ("Curved", "data-shape", "curved"),
    ("Point up", "data-facing", "up"),
    ("Point left", "data-facing", "left"),
    ("Fan out", "data-facing", "fan"),
    ("Point down", "data-facing", "down"),
    ("Point right", "data-facing", "right"),
  ] {
    tab.click(label)
    expect tab.attribute(css(".tree"), attribute) == expected
  }

  for label in ["Lengths", "Fossils", "Plain"] {
    tab.click(label)
    settle()
    expect read_tree(tab, ".playground").is_level() == (label != "Lengths")
    expect (tab.count(css(".fossil")) > 0) == (label == "Fossils")
  }
}

test "two lemurs show their branch, and three are compared" {
  tab = open_playground()
  tree = read_tree(tab, ".playground")
  [a, b, c, ..] = tree.names() else panic("too few lemurs")
  tab.click(a)
  tab.click(b)
  expect text_of(tab, ".reason")
    .contains("makes the branch: {words.in_a_row(tree.branch_of(a, b))}.")
  expect tab.texts(css(".lemur[aria-pressed=true]")) == [a, b]
  tab.click(c)
  expect text_of(tab, ".reason").ends_with(match compare(tree, :by_ancestors, a, b, c) {
    -1 => "So {a} and {b} are closer."
    1 => "So {a} and {c} are closer."
    else => "So it's a tie."
  })

  expect tab.count(css(".gauge")) == 0

  tab.click("New tree")
  expect text_of(tab, ".reason") == "Press two lemurs to find their most recent common ancestor."
  expect text_of(tab, ".ledger p").starts_with("You've seen 1 of")
}

test "a method can be tried out only once it's been named, and the drill waits meanwhile" {
  tab = open_drill(2)
  play(tab, :by_tips, 2)
  tab.click("Dova")
  tab.click("Playground")
  for name in read_tree(tab, ".playground").names()[..3] {
    tab.click(css(".playground .lemur[aria-label={name}]"))
  }

  expect tab.count(css(".gauge")) == 0

  tab.click("Drill")
  expect text_of(tab, ".tray li") == "Dova | Jiro | Sira"
  tab.click("Dova")
  play(tab, :by_tips, 2)
  tab.click("Playground")
  expect text_of(tab, ".playground .side > h3") == "Reading along the tips"
  expect tab.count(css(".playground .gauge")) == 1
}

test "a name is held back here too, until the drill has shown it" {
  tab = open_drill(1)
  play_to_naming(tab, :by_tips)
  tab.click("Playground")
  press_all(tab, read_tree(tab, ".playground").names()[..3])
  expect text_of(tab, ".playground .side > h3") == "" and tab.count(css(".gauge")) == 0

  tab.click("Drill")
  tab.click("Show me my shortcut")
  watch_ambush(tab)
  play_to_naming(tab, :by_forks)
  tab.click("Playground")
  expect text_of(tab, ".playground .side > h3") == "Reading along the tips"

  tab.click("Drill")
  tab.click("Show me my shortcut")
  tab.click("Playground")
  expect text_of(tab, ".playground .side > h3") == "Reading along the tips | Counting forks"
}

test "the gauge says what the shortcut and the ancestors pick, and a tie is a tie" {
  set_time_limit(120s)
  way = each(Way.by_tips, Way.by_forks, Way.by_lengths)
  tab = open_drill(2)
  play_to_naming(tab, way)
  tab.click("Show me my shortcut")
  tab.click("Playground")
  tree = read_tree(tab, ".playground")

  // One trio is tried for each pair of verdicts that this tree can give.
  var tried = Set<(Int, Int)>()
  for subject in tree.names() {
    for first in tree.names() {
      for second in tree.names() {
        if subject == first or subject == second or first == second { continue }
        guess = compare(tree, way, subject, first, second)
        truth = compare(tree, :by_ancestors, subject, first, second)
        if tried.has((guess, truth)) { continue }
        tried.add((guess, truth))

        press_all(tab, [subject, first, second])
        picks: List<Text> = [first, "A tie", second]
        expect tab.texts(css(".playground .gauge dd")) == [picks[guess + 1], picks[truth + 1]]
        expect text_of(tab, ".playground .gauge .tone-wrong dt")
          == if guess == truth { "" } else { "The shortcut picks" }
        expect text_of(tab, ".playground .gauge").contains("Sideways distance doesn't count.")
          == (way == :by_lengths)
        press_all(tab, [subject, first, second])
      }
    }
  }

  for verdict in -1..=1 {
    expect tried.any(((guess, _)) => guess == verdict)
      and tried.any(((_, truth)) => truth == verdict)
  }
}

test "each named method has its own gauge, which follows the picture" {
  tab = open_drill(1)
  for way in [Way.by_tips, Way.by_forks] {
    play_to_naming(tab, way)
    tab.click("Show me my shortcut")
    watch_ambush(tab)
  }

  tab.click("Playground")
  [a, b, c, ..] = read_tree(tab, ".playground").names() else panic("too few lemurs")
  press_all(tab, [a, b, c])
  for change in ["Shuffle the picture", "Fossils", "Fossils", "Plain"] {
    tab.click(change)
    settle()
    tree = read_tree(tab, ".playground")
    expect (tab.count(css(".playground .fossil")) > 0) == (change == "Fossils")
    expect tab.texts(css(".playground .measure b")) == [
      tree.places(a, b).with_noun("place", "places"),
      tree.places(a, c).with_noun("place", "places"),
      tree.forks(a, b).with_noun("fork", "forks"),
      tree.forks(a, c).with_noun("fork", "forks"),
    ]
  }
}

const six = ["Mirza", "Daubentonia", "Varecia", "Lemur", "Indri", "Avahi"]

test "six of the example's species are drawn with their unresolved fork, and five without it" {
  tab = open_lab_playground(example)
  expect read_tree(tab, ".playground").names().size == 7
  choose_only(tab, six)
  expect branching(tab) == "(Daubentonia, ((Varecia, Lemur), (Indri, Avahi), Mirza))"
  ledger = tab.texts(css(".ledger li"))
  expect ledger == [
    "Avahi, Daubentonia, Indri, Lemur, Mirza and Varecia",
    "Avahi, Indri, Lemur, Mirza and Varecia",
    "Lemur and Varecia",
    "Avahi and Indri",
  ]
  expect drawn_branches(read_tree(tab, ".playground")) == Set.of(ledger)
  expect tab.count(css(".knot")) == 4 and text_of(tab, ".unresolved").contains("1 unresolved fork.")

  // The root and the two pairs go through their eight ways, for each order of the unresolved fork.
  for _ in 0..6 {
    for fork in [2, 3, 2, 0, 2, 3, 2, 0, 1] { tab.click("Spin the branch of {ledger[fork]}") }
  }

  expect has_seen(tab, 48, 48)
  expect tab.texts(css(".ledger li")) == ledger

  remove(tab, "Mirza")
  expect branching(tab) == "(Daubentonia, ((Varecia, Lemur), (Indri, Avahi)))"
  expect has_seen(tab, 1, 16)
  expect tab.count(css(".unresolved")) == 0
}

test "only a tie at an unresolved fork is said not to show who split off first" {
  tab = open_drill(2)
  play_to_naming(tab, :by_forks)
  tab.click("Show me my shortcut")
  give_tree(tab, example)
  tab.click("Playground")
  choose_only(tab, six)
  for (names, reason) in [
    (
      "Lemur Indri Mirza",
      "Lemur meets both Indri and Mirza at the same ancestor, X. So it's a tie. The three are on different branches of one fork, so the tree doesn't show which split off first.",
    ),
    (
      "Lemur Indri Avahi",
      "Lemur meets both Indri and Avahi at the same ancestor, X. So it's a tie.",
    ),
    (
      "Indri Avahi Mirza",
      "Indri meets Avahi at ancestor X, and only meets Mirza further back, at Y. So Indri and Avahi are closer.",
    ),
    (
      "Lemur Indri",
      "Lemur and Indri meet at ancestor X. Everything that descends from X makes the branch: Avahi, Indri, Lemur, Mirza and Varecia. Add a third lemur to see which is closer to Lemur.",
    ),
  ] {
    pressed = names.words().list().map(name => Text(name))
    press_all(tab, pressed)
    expect text_of(tab, ".playground .reason") == reason
    press_all(tab, pressed)
  }

  press_all(tab, ["Lemur", "Indri", "Mirza"])
  expect text_of(tab, ".playground .measure b") == "3 forks | 2 forks"
}

test "the playground draws three to seven species, and waits while there are more or fewer" {
  tab = open_lab_playground(example)
  choose_only(tab, ["Lemur", "Indri", "Mirza"])
  expect branching(tab) == "(Lemur, Indri, Mirza)"
  for label in ["Shuffle the picture", "Lengths", "Fossils"] { tab.click(label) }
  remove(tab, "Indri")
  expect text_of(tab, "#species-advice") == "Choose 1 more, and the tree will be redrawn."
  expect tab.count(css(".lemur")) == 3

  for name in ["Avahi", "Phaner", "Varecia", "Eulemur", "Prolemur", "Allocebus"] { add(tab, name) }
  expect text_of(tab, "#species-advice") == "Take 1 away, and the tree will be redrawn."
  expect branching(tab) == "((Varecia, (Eulemur, (Lemur, Prolemur))), Avahi, (Phaner, Mirza))"
  remove(tab, "Avahi")
  expect branching(tab) == "((Varecia, (Eulemur, (Lemur, Prolemur))), (Phaner, (Allocebus, Mirza)))"
  expect text_of(tab, "#species-advice") == "Choose any 3 to 7."
}

test "the playground follows the tree in use, over a reload and from another tab" {
  tab = open_lab_playground(untidy_example)
  tab.reload()
  tab.click("Playground")
  expect branching(tab)
    == "((Lemur catta, “Eulemur (red), Ranomafana”), Indri indri, (Avahi, Mirza, Coquerel's sifaka))"
  expect has_seen(tab, 1, 72)

  other = open_tab("/")
  give_tree(other, "((P,Q,R),S,T)")
  expect branching(tab) == "((P, Q, R), S, T)"
  give_up_tree(other)
  expect tab.count(css("[data-species^=real], #species")) == 0 and tab.count(css(".lemur")) == 7
}

test "long names are whole and legible in every style, on a phone and on a laptop" {
  set_time_limit(180s)
  names = [
    "Daubentonia madagascariensis",
    "Microcebus mittermeieri MM0199",
    "W".repeat(30),
    "abcdefghijklmnopqrstuvwxyzabcd",
    "Eulemur (red), Ranomafana",
    "MMMMMMMMM MMMMMMMMM MMMMMMMMMM",
    "P",
  ].map(name => Text(name))
  [a, b, c, d, e, f, g] = names.map(name => "'{name}'") else panic("seven names")
  tab = open_lab_playground("(({a},{b},{c}),({d},({e},{f})),{g})")
  tab.set_reduced_motion(true)
  tab.resize(each(390, 1280), 700)
  expect tab.texts(css(".lemur > text")) == names.sorted()

  // A name is at its widest when it's pressed, and so in bold.
  for name in [names[2], names[3], names[5]] {
    tab.press_in(css(".lemur[aria-label='{name}']"), "enter")
  }

  for facing in ["Point right", "Point up", "Point left", "Point down", "Fan out"] {
    for detail in ["Plain", "Lengths", "Fossils"] {
      tab.click(detail)
      tab.click(facing)
      expect_legible(tab, ".playground")
    }
  }
}

test "any name can be chosen, and the whole list is back after a pick" {
  tab = open_lab_playground("((' P ','Q,\"q\"',<b>),1,2,'R;r')")
  for _ in 0..3 { tab.click(css(".chip:first-of-type .chip-remove")) }
  expect branching(tab) == "((“Q,\"q\"”, <b>), R;r)"
  add(tab, "P")
  expect branching(tab) == "(( P , “Q,\"q\"”, <b>), R;r)"
  tab.press("down")
  expect tab.texts(css("[role=option]")) == ["1", "2"]
}

const now_in_order = "The tips now run from A to Z. The history hasn't changed."
const in_order_already = "The tips were in order already."

const seven = ["Varecia", "Prolemur", "Indri", "Avahi", "Lepilemur", "Phaner", "Mirza"]
const seven_in_order = "Avahi, Indri, Lepilemur, Mirza, Phaner, Prolemur, Varecia"
const mixed_capitals = "((sifaka,Varecia,Mirza),(Indri,aye-aye),'Lemur catta',Lemur)"

fn message(tab: BrowserTab) -> Text { text_of(tab, ".sorting[role=status]") }

test "A to Z glides the tips into order, and a second press moves nothing" {
  tab = open_lab_playground(example)
  choose_only(tab, seven)
  expect row(tab) == seven.join(", ") and message(tab) == ""
  expect tab.count(css(".sorting[role=status]")) == 1

  avahi = css(".lemur[aria-label=Avahi] .head")
  start = tab.attribute(avahi, "transform")
  tab.click("A to Z")
  wait(600ms)
  midway = tab.attribute(avahi, "transform")
  expect row(tab) == seven_in_order and has_seen(tab, 2, 96) and message(tab) == now_in_order
  expect midway != start and midway != tab.attribute(avahi, "transform")

  tab.click("A to Z")
  expect row(tab) == seven_in_order and has_seen(tab, 2, 96) and message(tab) == in_order_already
  tab.click("Spin the branch of Avahi and Indri")
  expect message(tab) == ""
}

test "A to Z gives the same row after any shuffles, in every direction" {
  set_time_limit(120s)
  tab = open_lab_playground(example)
  choose_only(tab, seven)
  for shuffles, facing in ["right", "up", "left", "down", "fan"] {
    for _ in 0..=shuffles { tab.click("Shuffle the picture") }
    tab.click(if facing == "fan" { "Fan out" } else { "Point {facing}" })
    tab.click("A to Z")
    expect row(tab) == seven_in_order and tab.attribute(css(".tree"), "data-facing") == facing
  }
}

test "A to Z keeps the lines, and each species' extinct branches or length" {
  tab = open_lab_playground(example)
  choose_only(tab, seven)
  detail = each("Fossils", "Lengths")
  for label in ["Slanted", detail] { tab.click(label) }
  settle()
  before = read_tree(tab, ".playground")
  tab.click("A to Z")
  expect row(tab) == seven_in_order
  expect text_of(tab, ".styles [aria-pressed=true]:not([aria-label])") == "Slanted | {detail}"

  // From a species to itself, only its own extinct branches and its own length count.
  after = read_tree(tab, ".playground")
  for name in seven {
    expect after.forks(name, name) == before.forks(name, name)
    expect after.length(name, name) == before.length(name, name)
  }
}

test "A to Z keeps the pressed lemurs, and the gauge follows it" {
  tab = open_drill(2)
  play_to_naming(tab, :by_tips)
  tab.click("Show me my shortcut")
  give_tree(tab, example)
  tab.click("Playground")
  choose_only(tab, seven)
  press_all(tab, ["Prolemur", "Phaner", "Varecia"])
  expect text_of(tab, ".playground .measure b") == "4 places | 1 place"
  tab.click("A to Z")
  expect text_of(tab, ".playground .lemur[aria-pressed=true]") == "Phaner | Prolemur | Varecia"
  expect text_of(tab, ".playground .measure b") == "1 place | 1 place"
  expect text_of(tab, ".playground .gauge dd") == "A tie | Varecia"
}

test "A to Z ignores capitals, and sorts an unresolved fork in one press" {
  tab = open_lab_playground(mixed_capitals)
  tab.click("A to Z")
  expect row(tab) == "aye-aye, Indri, Lemur, Lemur catta, Mirza, sifaka, Varecia"
  expect has_seen(tab, 2, 288)
}

test "A to Z leaves alone a tree that's in order" {
  tab = open_lab_playground("((P,Q,R),S,T)")
  tab.click("A to Z")
  expect row(tab) == "P, Q, R, S, T" and has_seen(tab, 1, 36) and message(tab) == in_order_already
}

test "A to Z sorts the drawing that stays while too few species are chosen" {
  tab = open_lab_playground(example)
  choose_only(tab, ["Indri", "Avahi", "Mirza"])
  remove(tab, "Mirza")
  tab.click("A to Z")
  expect row(tab) == "Avahi, Indri, Mirza"
  expect text_of(tab, "#species-advice") == "Choose 1 more, and the tree will be redrawn."
}

test "where no spins give A to Z, the history stays and the message says why" {
  tab = open_lab_playground(example)
  choose_only(tab, ["Varecia", "Eulemur", "Indri", "Mirza"])
  why =
    "but the tips can't run from A to Z: Indri would split the branch that has Eulemur and Varecia."
  for outcome in ["Each fork is now sorted", "Nothing moved. Each fork is sorted"] {
    tab.click("A to Z")
    expect row(tab) == "Eulemur, Varecia, Indri, Mirza" and has_seen(tab, 2, 12)
    expect branching(tab) == "((Eulemur, Varecia), Indri, Mirza)"
    expect message(tab) == "{outcome}, {why}"
  }
}

test "A to Z keeps the branches of invented lemurs, and claims order only when it's there" {
  tab = open_playground()
  for _ in 0..5 {
    before = read_tree(tab, ".playground")
    tab.click("A to Z")
    sorted = row(tab)
    expect sorted.starts_with(before.names()[0])
    expect drawn_branches(read_tree(tab, ".playground")) == drawn_branches(before)
    expect message(tab).contains("can't run from A to Z") == (sorted != before.names().join(", "))

    for label in ["Shuffle the picture", "A to Z"] { tab.click(label) }
    expect row(tab) == sorted
    tab.click("New tree")
    expect message(tab) == ""
    settle()
  }
}

test "the message about A to Z stays just until the drawing changes" {
  tab = open_lab_playground("((P,Q,R),S,T)")
  for (label, is_a_change) in [
    ("P", false),
    ("Curved", false),
    ("Plain", false),
    ("Square", true),
    ("Point up", true),
    ("Fossils", true),
    ("Shuffle the picture", true),
    ("Pick for me", true),
    ("Remove: P", true),
    ("Remove: Q", true),
    ("Remove: R", false),
  ] {
    tab.click("A to Z")
    tab.click(label)
    expect (label, message(tab) == "") == (label, is_a_change)
  }
}

test "A to Z leaves the drill as it was, whether it's new or was saved earlier" {
  tab = open_lab_drill(2, mixed_capitals)
  if each(false, true) {
    tab.store(:local, "drill", saves.from_before_a_to_z)
  } else {
    play(tab, :by_ancestors, 3)
    play(tab, :by_tips, 2)
  }

  give_tree(tab, mixed_capitals)
  tab.click("Playground")
  tab.click("A to Z")
  expect tab.is_visible("A to Z") and message(tab) == now_in_order
  tab.reload()
  expect text_of(tab, ".bead.marked") == "1: right | 2: right | 3: right | 4: wrong | 5: right"
  expect text_of(tab, ".eyebrow") == "Question 6 · the same tree, redrawn"
  expect text_of(tab, ".choice")
    == "Mirza and Lemur | Mirza and Lemur catta | They're equally close"
  expect read_tree(tab, "#drawing").row()
    == ["Lemur", "Lemur catta", "aye-aye", "sifaka", "Varecia", "Mirza"]
  expect not tab.is_visible("A to Z")
}

test "A to Z and its longest message fit a small phone" {
  set_time_limit(120s)
  [a, b, c, d, e] =
    ["A", "B", "C", "D", "E"].map(it => it + "W".repeat(29)) else panic("five names")
  tab = open_lab_playground("(({a},{c},{e}),{b},{d})")
  tab.resize(340, 700)
  tab.click("A to Z")
  expect message(tab).ends_with("{b} would split the branch that has {a} and {c}.")
  expect not tab.overflows_horizontally(css("html"))
    and not tab.overflows_horizontally(css(".sorting"))
  expect tab.bounding_box("A to Z").y == tab.bounding_box("Shuffle the picture").y
}
