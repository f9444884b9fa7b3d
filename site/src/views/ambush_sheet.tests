import test_tabs { BrowserTab, css }
import ../playing {
  Way, compare, glowing, open_drill, play_to_naming, settle, text_of, watch_ambush,
}
import ../reading { Reading, painted_length, read_tree }

with test_tabs

const titles = ["Reading along the tips", "Counting forks", "Measuring the branches"]

// Opens the demonstration, which comes within the usual twelve questions and is the first screen to
// give a name. Returns the numbers of the questions that were marked wrong on the way.
fn open_demonstration(tab: BrowserTab, way: Way) -> ignorable List<Int> {
  screens = play_to_naming(tab, way)
  expect screens.size <= 12 and screens[..screens.size - 1].all(it => it.contains("Next"))
  for title in titles {
    expect not screens.any(it => it.lower_ascii().contains(title.lower_ascii()))
  }

  tab.click("Show me my shortcut")
  var mistakes = List<Int>()
  for index, screen in screens {
    if screen.contains("Not quite") { mistakes.push(index + 1) }
  }

  mistakes
}

// The picture should mark out just what the method measures between the two.
fn expect_lens(tab: BrowserTab, tree: Reading, way: Way, a: Str, b: Str, tone: Str) {
  if way == :by_tips {
    walk = tab.attribute(css(".walk.tone-{tone}"), "d") else ""
    expect walk.bytes.count(byte => byte == 'L') == tree.places(a, b)
    for name in [a, b] {
      place =
        tab.attribute(css(".lemur[data-species={name.lower_ascii()}] .head"), "transform") else ""
      expect walk.contains(place["translate(".size..place.size - 1])
    }
  } else {
    expect glowing(tab, tree, tone) == [Text(a), Text(b)].sorted()
  }
}

fn flag_at(tab: BrowserTab, place: Str) -> Text {
  text_of(tab, ".knot[transform='translate({place})']")
}

fn bar_width(tab: BrowserTab, tone: Str) -> Int {
  style = tab.attribute(css(".measure.tone-{tone} .track span"), "style") else ""
  style.bytes.filter(byte => byte.is_digit()).utf8()?.to_int() else panic("no width")
}

test "someone who goes by the look of the picture is told how, after four mistakes" {
  set_time_limit(120s)
  (way, title, belief, flaw) = each(
    (Way.by_tips, titles[0], "printed near each other", "the order of the tips"),
    (Way.by_forks, titles[1], "few forks between them", "which other species are drawn"),
    (Way.by_lengths, titles[2], "short branches between them", "how much has changed"),
  )
  tab = open_drill(each(4, 5))
  [a, b, c, d] = open_demonstration(tab, way) else panic("it took some other number of mistakes")
  expect text_of(tab, "#prompt") == title
  expect text_of(tab, ".evidence").ends_with("to questions {a}, {b}, {c} and {d}.")
  expect text_of(tab, ".evidence").contains(belief)
  for _ in 0..3 { tab.click(css(".story + button")) }
  expect text_of(tab, ".story").contains(flaw)
}

test "the tree is redrawn until the method fails, and the gauge follows the picture" {
  set_time_limit(120s)
  way = each(Way.by_tips, Way.by_forks, Way.by_lengths)
  tab = open_drill(6)
  open_demonstration(tab, way)
  pairs = tab.texts(css(".measure > span:first-child"))
  (subject, near, far) = (pairs[0][..4], pairs[0][8..], pairs[1][8..])
  start = read_tree(tab, ".plate")

  for step in 0..=3 {
    settle()
    tree = read_tree(tab, ".plate")
    expect tree.names()
      .all(a => tree.names().all(b => tree.branch_of(a, b) == start.branch_of(a, b)))
    expect compare(tree, :by_ancestors, subject, near, far) == -1
    expect compare(tree, way, subject, near, far) == if step < 3 { -1 } else { 1 }
    expect tab.texts(css(".gauge dd"))
      == [if step < 3 { near } else { far }, near].map(it => Text(it))
    expect tab.is_visible("Carry on") == (step == 3)
    expect text_of(tab, ".story").starts_with(match step {
      0 => "{subject} meets {near} at X, and {far} further back at Y."
      3 => "Now it's wrong"
      else => "It's a new picture of the same history"
    })

    expect flag_at(tab, tree.meeting_place(subject, near)) == "X"
    expect flag_at(tab, tree.meeting_place(subject, far)) == "Y"

    amounts = tab.texts(css(".measure b")).filter_map(it => it.cut(' ').0.to_int())
    match way {
      :by_tips => expect amounts == [tree.places(subject, near), tree.places(subject, far)]
      :by_forks => expect amounts == [tree.forks(subject, near), tree.forks(subject, far)]
      else => {
        ratio = tree.length(subject, near) / tree.length(subject, far)
        expect (F64(amounts[0]) / F64(amounts[1]) - ratio).abs() < 0.02
      }
    }

    expect text_of(tab, ".gauge").contains("Sideways distance doesn't count.")
      == (way == :by_lengths)
    expect_lens(tab, tree, way, subject, near, "first")
    expect_lens(tab, tree, way, subject, far, "second")
    expect (bar_width(tab, "first") < bar_width(tab, "second")) == (step < 3)
    expect text_of(tab, "figcaption").contains("†") == (tab.count(css(".fossil")) > 0)
    expect text_of(tab, "figcaption").contains("longer branch") == not tree.is_level()
    tab.click(css(".story + button"))
  }

  // The last press was on "Watch it again".
  settle()
  expect read_tree(tab, ".plate") == start
}

test "a reload during the naming comes back to it" {
  tab = open_drill(2)
  open_demonstration(tab, :by_tips)
  tab.click("Spin a branch")
  tab.reload()
  expect text_of(tab, "#prompt") == "Reading along the tips"
  watch_ambush(tab)
  expect text_of(tab, ".sheet > header .eyebrow").starts_with("Question 5")
}

test "someone who double-clicks sees every drawing, and can carry on" {
  tab = open_drill(2)
  open_demonstration(tab, :by_tips)
  for story in ["It's a new picture", "It's a new picture", "Now it's wrong"] {
    tab.double_click(css(".story + button"))
    expect text_of(tab, ".story").starts_with(story)
  }

  expect tab.is_visible("Carry on")
}

test "a drill can be started over during the naming" {
  tab = open_drill(2)
  open_demonstration(tab, :by_tips)
  tab.click("Start over")
  tab.click("Yes, start over")
  expect text_of(tab, ".sheet > header .eyebrow") == "Question 1 · a new tree"
}

test "the route that the gauge calls longer is painted longer" {
  tab = open_drill(4)
  open_demonstration(tab, :by_lengths)
  for _ in 0..3 { tab.click(css(".story + button")) }
  settle()
  expect text_of(tab, ".measure") == "Dova to Bika 11 units | Dova to Hazo 9 units"
  expect (painted_length(tab, "first") / painted_length(tab, "second") - 11.0 / 9.0).abs() < 0.01
}

test "at every step and in every style, a route's paint is just as long as what's counted" {
  set_time_limit(120s)
  var styles = Set<Text>()
  for seed in [3, 6, 8, 9, 20, 27, 41] {
    tab = open_drill(seed)
    open_demonstration(tab, :by_lengths)
    for _ in 0..=3 {
      settle()
      tree = read_tree(tab, ".plate")
      var units = List<F64>()
      for tone in ["first", "second"] {
        // As in "Dova to Bika 11 units".
        row = text_of(tab, ".measure.tone-{tone}").words().list()
        painted = painted_length(tab, tone)
        expect (painted - tree.length(row[0], row[2])).abs() < 0.5
        units.push(painted / (row[3].to_float() else panic("no figure")))
      }

      expect (units[0] - units[1]).abs() < 0.2
      styles.add(
        ["data-shape", "data-facing"].filter_map(it => tab.attribute(css(".tree"), it)).join(" ")
      )
      tab.click(css(".story + button"))
    }

    tab.close()
  }

  expect styles.size == 3 * 5
}
