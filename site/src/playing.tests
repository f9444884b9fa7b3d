// Takes the drill in a page test, going only by what's on the screen.
import test_tabs { BrowserTab, css, open_blank_tab, open_tab, wait }
import ./reading { Reading, read_tree }
import ./saves { drill_save }

pub type Way = by_ancestors | by_tips | by_forks | by_lengths

pub fn open_drill(seed: Int) -> BrowserTab { open_saved(drill_save(seed)) }

pub fn open_lab_drill(seed: Int, newick: Str) -> BrowserTab {
  open_saved(drill_save(seed, lab: newick))
}

fn open_saved(save: Str) -> BrowserTab {
  tab = open_blank_tab()
  tab.set_frame_rate(4)
  tab.visit("/")
  tab.store(:local, "drill", save)
  tab.reload()
  tab
}

pub fn open_with_tree(newick: Str) -> BrowserTab {
  tab = open_tab("/")
  tab.set_frame_rate(4)
  give_tree(tab, newick)
  tab
}

pub fn give_tree(tab: BrowserTab, newick: Str) {
  tab.click("Your tree")
  tab.type("Newick text", "")
  tab.paste("Newick text", newick)
  tab.click("Use this tree")
  if tab.is_visible("Yes, forget it") { tab.click("Yes, forget it") }
}

pub fn give_up_tree(tab: BrowserTab) {
  tab.click("Go back to invented lemurs")
  tab.click("Yes, forget it")
}

// The species that the tab Your tree lists.
pub fn listed_species(tab: BrowserTab) -> List<Text> { tab.texts(css(".roll li")) }

pub fn text_of(tab: BrowserTab, selector: Str) -> Text { tab.texts(css(selector)).join(" | ") }

// Lets a tree finish gliding.
pub fn settle() { wait(2s) }

pub fn distance(tree: Reading, way: Way, a: Str, b: Str) -> F64 {
  match way {
    :by_ancestors => -F64(tree.shared_ancestors(a, b))
    :by_tips => F64(tree.places(a, b))
    :by_forks => F64(tree.forks(a, b))
    :by_lengths => tree.length(a, b)
  }
}

// Returns -1 if `first` seems the closer, 1 if `second` does, and 0 for a tie.
pub fn compare(tree: Reading, way: Way, subject: Str, first: Str, second: Str) -> Int {
  difference = distance(tree, way, subject, first) - distance(tree, way, subject, second)
  if difference < -0.9 { -1 } else if difference > 0.9 { 1 } else { 0 }
}

pub fn answer(tab: BrowserTab, way: Way) {
  settle()
  tree = read_tree(tab, "#drawing")
  prompt = text_of(tab, "#prompt")
  if prompt.starts_with("Which pair") {
    pairs = tab.texts(css(".choice"))
    ((subject, first), (_, second)) = (pair_in(pairs[0]), pair_in(pairs[1]))
    tab.click(match compare(tree, way, subject, first, second) {
      -1 => pairs[0]
      1 => pairs[1]
      else => "They're equally close"
    })
  } else if prompt.starts_with("Do these") {
    is_same = seem_alike(read_tree(tab, "#drawing-a"), tree, way)
    tab.click(if is_same { "They agree" } else { "They disagree" })
  } else {
    (a, b) = pair_in(prompt[..prompt.size - 1].cut_text("both ").1 else panic("no pair"))
    pick_branch(tab, tree, way, a, b)
  }
}

// The two names in a text such as "Bika and Dova".
pub fn pair_in(text: Str) -> (Text, Text) {
  [a, b] = text.replace("“", "").replace("”", "").split_text(" and ").list().map(it => Text(it))
    else panic("not a pair")
  (a, b)
}

fn seem_alike(one: Reading, other: Reading, way: Way) -> Bool {
  if way == :by_lengths and one.is_level() != other.is_level() { return false }
  for a in one.names() {
    for b in one.names() {
      if a == b { continue }
      is_alike = match way {
        :by_tips | :by_forks => distance(one, way, a, b) == distance(other, way, a, b)
        else => one.branch_of(a, b) == other.branch_of(a, b)
      }

      if not is_alike { return false }
    }
  }

  true
}

fn pick_branch(tab: BrowserTab, tree: Reading, way: Way, a: Str, b: Str) {
  for name in tree.names() {
    is_between = tree.places(a, name) + tree.places(name, b) == tree.places(a, b)
    belongs = if way == :by_tips { is_between } else { tree.branch_of(a, b).has(name) }
    if belongs and name != a and name != b { tab.click(name) }
  }

  tab.click("Check this branch")
}

// The button under an explanation, whose label depends on what comes next.
pub const onward_button = ".side > .primary"

pub fn go_on(tab: BrowserTab) { tab.click(css(onward_button)) }

// Answers that many questions, and goes on past each one's explanation.
pub fn play(tab: BrowserTab, way: Way, count: Int) {
  for _ in 0..count {
    answer(tab, way)
    go_on(tab)
  }
}

// Keeps to the way until it's been spotted, and stops at the explanation that comes before its
// name. Returns all that was on the screen at each explanation.
pub fn play_to_naming(tab: BrowserTab, way: Way) -> ignorable List<Text> {
  var screens = List<Text>()
  loop {
    answer(tab, way)
    screens.push(tab.screen())
    if tab.is_visible("Show me my shortcut") { return screens }
    go_on(tab)
  }
}

// Goes through the screen that names a method, from its start.
pub fn watch_ambush(tab: BrowserTab) {
  for _ in 0..3 { tab.click(css(".story + button")) }
  tab.click("Carry on")
}

// The lemurs whose own lines are painted in the tone, in alphabetical order.
pub fn glowing(tab: BrowserTab, tree: Reading, tone: Str) -> List<Text> {
  tree.names()
    .filter(name => tab.count(css(".glow.tone-{tone} [data-to={name.lower_ascii()}]")) > 0)
}
