// The playground's button "A to Z".
import test_tabs { BrowserTab, css, wait }
import ../exploring {
  branching, choose_only, drawn_branches, has_seen, open_lab_playground, open_playground, press_all,
  remove, row,
}
import ../playing { give_tree, open_drill, open_lab_drill, play, play_to_naming, settle, text_of }
import ../reading { read_tree }
import ../rules/samples { example }
import ../saves

with test_tabs

const now_in_order = "The tips now run from A to Z. The history hasn't changed."
const in_order_already = "The tips were in order already."

const seven = ["Varecia", "Prolemur", "Indri", "Avahi", "Lepilemur", "Phaner", "Mirza"]
const seven_in_order = "Avahi, Indri, Lepilemur, Mirza, Phaner, Prolemur, Varecia"
const mixed_capitals = "((sifaka,Varecia,Mirza),(Indri,aye-aye),'Lemur catta',Lemur)"

fn message(tab: BrowserTab) -> Text { text_of(tab, ".sorting[role=status]") }

test "A to Z glides the tips into order, and a second press moves nothing" {
  tab = open_lab_playground(example)
  choose_only(tab, seven)
  expect row(tab) == seven.join(", ") and message(tab) == ""
  expect tab.count(css(".sorting[role=status]")) == 1

  avahi = css(".lemur[aria-label=Avahi] .head")
  start = tab.attribute(avahi, "transform")
  tab.click("A to Z")
  wait(600ms)
  midway = tab.attribute(avahi, "transform")
  expect row(tab) == seven_in_order and has_seen(tab, 2, 96) and message(tab) == now_in_order
  expect midway != start and midway != tab.attribute(avahi, "transform")

  tab.click("A to Z")
  expect row(tab) == seven_in_order and has_seen(tab, 2, 96) and message(tab) == in_order_already
  tab.click("Spin the branch of Avahi and Indri")
  expect message(tab) == ""
}

test "A to Z gives the same row after any shuffles, in every direction" {
  set_time_limit(120s)
  tab = open_lab_playground(example)
  choose_only(tab, seven)
  for shuffles, facing in ["right", "up", "left", "down", "fan"] {
    for _ in 0..=shuffles { tab.click("Shuffle the picture") }
    tab.click(if facing == "fan" { "Fan out" } else { "Point {facing}" })
    tab.click("A to Z")
    expect row(tab) == seven_in_order and tab.attribute(css(".tree"), "data-facing") == facing
  }
}

test "A to Z keeps the lines, and each species' extinct branches or length" {
  tab = open_lab_playground(example)
  choose_only(tab, seven)
  detail = each("Fossils", "Lengths")
  for label in ["Slanted", detail] { tab.click(label) }
  settle()
  before = read_tree(tab, ".playground")
  tab.click("A to Z")
  expect row(tab) == seven_in_order
  expect text_of(tab, ".styles [aria-pressed=true]:not([aria-label])") == "Slanted | {detail}"

  // From a species to itself, only its own extinct branches and its own length count.
  after = read_tree(tab, ".playground")
  for name in seven {
    expect after.forks(name, name) == before.forks(name, name)
    expect after.length(name, name) == before.length(name, name)
  }
}

test "A to Z keeps the pressed lemurs, and the gauge follows it" {
  tab = open_drill(2)
  play_to_naming(tab, :by_tips)
  tab.click("Show me my shortcut")
  give_tree(tab, example)
  tab.click("Playground")
  choose_only(tab, seven)
  press_all(tab, ["Prolemur", "Phaner", "Varecia"])
  expect text_of(tab, ".playground .measure b") == "4 places | 1 place"
  tab.click("A to Z")
  expect text_of(tab, ".playground .lemur[aria-pressed=true]") == "Phaner | Prolemur | Varecia"
  expect text_of(tab, ".playground .measure b") == "1 place | 1 place"
  expect text_of(tab, ".playground .gauge dd") == "A tie | Varecia"
}

test "A to Z ignores capitals, and sorts an unresolved fork in one press" {
  tab = open_lab_playground(mixed_capitals)
  tab.click("A to Z")
  expect row(tab) == "aye-aye, Indri, Lemur, Lemur catta, Mirza, sifaka, Varecia"
  expect has_seen(tab, 2, 288)
}

test "A to Z leaves alone a tree that's in order" {
  tab = open_lab_playground("((P,Q,R),S,T)")
  tab.click("A to Z")
  expect row(tab) == "P, Q, R, S, T" and has_seen(tab, 1, 36) and message(tab) == in_order_already
}

test "A to Z sorts the drawing that stays while too few species are chosen" {
  tab = open_lab_playground(example)
  choose_only(tab, ["Indri", "Avahi", "Mirza"])
  remove(tab, "Mirza")
  tab.click("A to Z")
  expect row(tab) == "Avahi, Indri, Mirza"
  expect text_of(tab, "#species-advice") == "Choose 1 more, and the tree will be redrawn."
}

test "where no spins give A to Z, the history stays and the message says why" {
  tab = open_lab_playground(example)
  choose_only(tab, ["Varecia", "Eulemur", "Indri", "Mirza"])
  why =
    "but the tips can't run from A to Z: Indri would split the branch that has Eulemur and Varecia."
  for outcome in ["Each fork is now sorted", "Nothing moved. Each fork is sorted"] {
    tab.click("A to Z")
    expect row(tab) == "Eulemur, Varecia, Indri, Mirza" and has_seen(tab, 2, 12)
    expect branching(tab) == "((Eulemur, Varecia), Indri, Mirza)"
    expect message(tab) == "{outcome}, {why}"
  }
}

test "A to Z keeps the branches of invented lemurs, and claims order only when it's there" {
  tab = open_playground()
  for _ in 0..5 {
    before = read_tree(tab, ".playground")
    tab.click("A to Z")
    sorted = row(tab)
    expect sorted.starts_with(before.names()[0])
    expect drawn_branches(read_tree(tab, ".playground")) == drawn_branches(before)
    expect message(tab).contains("can't run from A to Z") == (sorted != before.names().join(", "))

    for label in ["Shuffle the picture", "A to Z"] { tab.click(label) }
    expect row(tab) == sorted
    tab.click("New tree")
    expect message(tab) == ""
    settle()
  }
}

test "the message about A to Z stays just until the drawing changes" {
  tab = open_lab_playground("((P,Q,R),S,T)")
  for (label, is_a_change) in [
    ("P", false),
    ("Curved", false),
    ("Plain", false),
    ("Square", true),
    ("Point up", true),
    ("Fossils", true),
    ("Shuffle the picture", true),
    ("Pick for me", true),
    ("Remove: P", true),
    ("Remove: Q", true),
    ("Remove: R", false),
  ] {
    tab.click("A to Z")
    tab.click(label)
    expect (label, message(tab) == "") == (label, is_a_change)
  }
}

test "A to Z leaves the drill as it was, whether it's new or was saved earlier" {
  tab = open_lab_drill(2, mixed_capitals)
  if each(false, true) {
    tab.store(:local, "drill", saves.from_before_a_to_z)
  } else {
    play(tab, :by_ancestors, 3)
    play(tab, :by_tips, 2)
  }

  give_tree(tab, mixed_capitals)
  tab.click("Playground")
  tab.click("A to Z")
  expect tab.is_visible("A to Z") and message(tab) == now_in_order
  tab.reload()
  expect text_of(tab, ".bead.marked") == "1: right | 2: right | 3: right | 4: wrong | 5: right"
  expect text_of(tab, ".eyebrow") == "Question 6 · the same tree, redrawn"
  expect text_of(tab, ".choice")
    == "Mirza and Lemur | Mirza and Lemur catta | They're equally close"
  expect read_tree(tab, "#drawing").row()
    == ["Lemur", "Lemur catta", "aye-aye", "sifaka", "Varecia", "Mirza"]
  expect not tab.is_visible("A to Z")
}

test "A to Z and its longest message fit a small phone" {
  set_time_limit(120s)
  [a, b, c, d, e] =
    ["A", "B", "C", "D", "E"].map(it => it + "W".repeat(29)) else panic("five names")
  tab = open_lab_playground("(({a},{c},{e}),{b},{d})")
  tab.resize(340, 700)
  tab.click("A to Z")
  expect message(tab).ends_with("{b} would split the branch that has {a} and {c}.")
  expect not tab.overflows_horizontally(css("html"))
    and not tab.overflows_horizontally(css(".sorting"))
  expect tab.bounding_box("A to Z").y == tab.bounding_box("Shuffle the picture").y
}
