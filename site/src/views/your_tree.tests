import random
import test_tabs { BrowserTab, css, open_tab }
import unicode
import ../playing { give_tree, give_up_tree, listed_species, open_drill, open_with_tree, text_of }
import ../rules/samples { ladder, random_newick, untidy_example }
import ../saves { tree_save }

with test_tabs

const invented = "New drills and the playground use invented lemurs."

fn in_use(counts: Str) -> Text {
  "New drills and the playground use your tree, which has {counts}."
}

fn notice(tab: BrowserTab) -> Text { text_of(tab, ".labels[role=status]") }

fn question(tab: BrowserTab) -> Text { text_of(tab, "dialog") }

test "the example is read, and is in use after a reload until it's replaced or given up" {
  tab = open_tab("/")
  tab.set_frame_rate(4)
  tab.click("Your tree")
  tab.click("Fill in the example")
  expect text_of(tab, "#in-use") == invented
  tab.click("Use this tree")
  expect tab.value("Newick text") == samples.example
  expect tab.is_visible("The outermost brackets are taken as the root.")
  tab.reload()
  expect text_of(tab, ".pitch").contains("questions about the species on your tree.")
  tab.click("Your tree")
  expect text_of(tab, "#in-use") == in_use("15 species and 1 unresolved fork")

  give_tree(tab, untidy_example)
  expect text_of(tab, "#in-use") == in_use("6 species and 2 unresolved forks")
  give_tree(tab, ladder(200))
  expect text_of(tab, "#in-use") == in_use("200 species and 0 unresolved forks")

  give_up_tree(tab)
  tab.reload()
  expect text_of(tab, ".pitch").contains("questions about invented lemurs.")
  tab.click("Your tree")
  expect text_of(tab, "#in-use") == invented
}

test "the tree in README.md gives what README.md says" {
  tab = open_with_tree("(((Lemur,Varecia),(Indri,Avahi)),Daubentonia);")
  expect text_of(tab, "#in-use") == in_use("5 species and 0 unresolved forks")
  expect listed_species(tab) == ["Avahi", "Daubentonia", "Indri", "Lemur", "Varecia"]
}

test "a refusal says what's wrong and where, and leaves the text and the tree in use alone" {
  tab = open_with_tree(samples.example)
  for (text, complaint) in [
    (Text("((P,Q,R),S,T"), "Line 1, column 1: This bracket isn't closed."),
    (
      "((P,Q,R),S,T);(P,Q)",
      "Line 1, column 15, after “((P,Q,R),S,T);”: There's text after the tree.",
    ),
    ("((P,Q,R),S,,T)", "Line 1, column 12, after “((P,Q,R),S,”: A tip has no name."),
    (
      "((P_p,Q,R),S,'P p')",
      "Line 1, column 14, after “((P_p,Q,R),S,”: The name “P p” is used twice.",
    ),
    ("((P,Q,R),S)", "The tree has only 4 species, and a drill needs at least 5."),
    (
      "((P,Q),(R,S),T)",
      "The tree has no complete branch of three or more species besides the whole, and a drill needs one to ask about.",
    ),
    ("", "There's no tree in the box. Paste one, or fill in the example."),
    (
      "((P,Q,R),\né,Abcdefghij_abcdefghij_abcdefghi)",
      "Line 2, column 3, after “é,”: The name “Abcdefghij abcdefghij abcdefghi” has more than 30 characters.",
    ),
    (
      ladder(201),
      "Line 1, column 6401, after “…_MM0198,(Microcebus_mittermeieri_MM0199,”: This is species 201, and a tree can have at most 200.",
    ),
  ] {
    give_tree(tab, text)
    expect text_of(tab, "[role=alert].danger") == complaint
    expect tab.value("Newick text") == text
    expect text_of(tab, "#in-use") == in_use("15 species and 1 unresolved fork")
  }

  give_tree(tab, "((P,Q,R),S,T)")
  expect tab.count(css("[role=alert].danger")) == 0
  expect text_of(tab, "#in-use") == in_use("5 species and 2 unresolved forks")
}

test "the box has the tree that was kept after a reload, and keeps a refusal until it's changed" {
  tab = open_with_tree("[x]((P_p:0.1,'Q q',(R))98:2,'S_s','T, t')")
  tab.reload()
  tab.click("Your tree")
  expect tab.value("Newick text") == "((P p,Q q,R),'S_s','T, t');"
  tab.click("Use this tree")
  expect question(tab) == "" and text_of(tab, "[role=alert].danger") == ""

  give_tree(tab, "((P,Q")
  tab.click("Playground")
  tab.click("Your tree")
  expect tab.value("Newick text") == "((P,Q"
  expect text_of(tab, "[role=alert].danger")
    == "Line 1, column 2, after “(”: This bracket isn't closed."
  tab.type("Newick text", "((P,Q,")
  expect text_of(tab, "[role=alert].danger") == ""
}

test "a zero-width space is a space in a bare name, and when names are checked for repeats" {
  tab = open_with_tree("((Indri,Avahi,Propi\u{200b}thecus),Mirza,Phaner);")
  expect listed_species(tab) == ["Avahi", "Indri", "Mirza", "Phaner", "Propi thecus"]
  give_tree(tab, "(('P\u{200b}p',Q,R),S,'P p');")
  expect text_of(tab, "[role=alert].danger").ends_with("The name “P p” is used twice.")
}

test "a species that a missing comma has made a label is named, and the rest are listed" {
  tab = open_tab("/")
  give_tree(tab, "((Indri,Avahi,Lemur) Mirza,Phaner,Varecia);")
  five: List<Text> = ["Avahi", "Indri", "Lemur", "Phaner", "Varecia"]
  expect listed_species(tab) == five
  expect notice(tab)
    == "“Mirza” was read as a fork's label, and ignored. If it's a species, put a comma before it."

  tab.reload()
  tab.click("Your tree")
  expect listed_species(tab) == five
}

test "labels are named for the text that was accepted last, unless they're numbers" {
  tab = open_tab("/")
  give_tree(tab, "((Indri,Avahi,Lemur) 98,Phaner,Varecia);")
  expect listed_species(tab).size == 5 and notice(tab) == ""

  give_tree(tab, "(((Indri)Émile,(Avahi)' b, c',(Lemur)0.9)Émile,(Phaner)'#1',Varecia)the_root;")
  three = "“Émile”, “b, c” and “the root” were read as forks' labels, and ignored. If one is a species, put a comma before it."
  expect notice(tab) == three
  give_tree(tab, "((P,Q)R")
  expect notice(tab) == three
  give_tree(tab, "((Indri,Avahi,Lemur),Phaner,Varecia);")
  expect notice(tab) == ""
}

test "the labels of a tree that's no longer in use aren't named" {
  tab = open_tab("/")
  give_tree(tab, "((Indri,Avahi,Lemur) Mirza,Phaner,Varecia);")
  expect notice(tab).contains("Mirza")
  (saved, count) = each((tree_save("((P,Q,R),S,T);"), 5), (tree_save(none), 0))
  tab.store(:local, "tree", saved)
  expect notice(tab) == "" and listed_species(tab).size == count
}

test "the list shows what decimal commas and double quotes did, from A to Z" {
  (text, listed) = each(
    ("((A:0,5,B:0,3,C:0,2):0,1,D:1,E:1);", "1 | 2 | 3 | 5 | A | B | C | D | E"),
    ("((Varecia,aye-aye,Indri),Mirza,Avahi);", "Avahi | aye-aye | Indri | Mirza | Varecia"),
    (`((A,"B, b",C),D,'E, e');`, `"B | A | b" | C | D | E, e`),
    ("((lémur,Zebu,lemur),Éulemur,Lemur);", "Éulemur | Lemur | lemur | lémur | Zebu"),
  )
  tab = open_tab("/")
  give_tree(tab, text)
  expect listed_species(tab).join(" | ") == listed
}

test "200 names of 30 characters are listed apart on a phone, beside a long label" {
  set_time_limit(120s)
  tab = open_tab("/")
  tab.resize(390, 800)
  stem = each("Microcebus_mittermeieri_MM", "W".repeat(26))
  give_tree(tab, ladder(200).replace("Microcebus_mittermeieri_MM", stem) + "W".repeat(200))
  expect listed_species(tab).size == 200 and notice(tab).contains("W".repeat(200))
  expect not tab.overflows_horizontally(css("html"))
  boxes = tab.bounding_boxes(css(".roll li"))
  for i, box in boxes {
    expect box.x + box.width <= 390.0 and not boxes[..i].any(other => other.overlaps(box))
  }
}

// The words of a text, without Newick's punctuation or a notice's.
fn words_in(text: Str) -> List<Text> {
  unicode.split_where(text, c => not unicode.is_word_char(c)).map(word => Text(word))
}

test "whichever comma is lost, the text is refused or every name in it is on the screen" {
  set_time_limit(120s)
  var rng = random.new(each(0..8))
  whole = "({random_newick(edit rng, 6)},{random_newick(edit rng, 3, first: 6)})"
  text = whole.chars.list().map(c => if c.is_digit() { "s{c}" } else { "{c}" }).join("")
  tab = open_tab("/")
  var accepted = 0
  for at in 0..text.size {
    if text[at] != ',' { continue }
    give_tree(tab, "{text[..at]} {text[at + 1..]}")
    if tab.is_visible(css("[role=alert].danger")) { continue }
    accepted += 1
    shown = words_in("{listed_species(tab).join(" ")} {notice(tab)}")
    for number in 0..9 { expect shown.count(word => word == "s{number}") == 1 }
  }

  expect accepted > 0
}

test "new drills draw on every species that's listed, and on no other" {
  set_time_limit(120s)
  tab = open_drill(2)
  give_tree(tab, each("((A:0,5,B:0,3,C:0,2):0,1,D:1,E:1);", "((P,Q,R) S,(T U,V),'W, w',X)"))
  listed = Set.of(listed_species(tab))
  tab.click("Drill")
  var drawn = Set<Text>()
  for _ in 0..20 {
    tab.click("Start over")
    tab.click("Yes, start over")
    for name in tab.texts(css("#drawing .lemur > text")) { drawn.add(name) }
  }

  expect drawn == listed
}

test "the page asks before the tree in use is removed or replaced, and only then" {
  tab = open_tab("/")
  tab.click("Your tree")
  tab.type("Newick text", "((P,Q,R),S,T);")
  tab.click("Use this tree")
  expect question(tab) == ""
  tab.click("Go back to invented lemurs")
  expect question(tab).contains("The tree in use, which has 5 species, will be forgotten.")
  tab.click("Cancel")
  tab.reload()
  tab.click("Your tree")
  expect listed_species(tab) == ["P", "Q", "R", "S", "T"]

  tab.click("Fill in the example")
  tab.click("Use this tree")
  expect question(tab).contains("The tree in use, which has 5 species, will be forgotten.")
  tab.click("Yes, forget it")
  expect listed_species(tab).size == 15

  tab.click("Use this tree")
  expect question(tab) == ""
  tab.type("Newick text", "((P,Q")
  tab.click("Use this tree")
  expect question(tab) == ""
  expect text_of(tab, "[role=alert].danger")
    == "Line 1, column 2, after “(”: This bracket isn't closed."

  tab.click("Go back to invented lemurs")
  expect question(tab).contains("15 species")
  tab.click("Yes, forget it")
  expect text_of(tab, "#in-use") == invented and tab.is_focused(css("#in-use"))
}

test "whatever is in the box, no button loses the tree unasked, and a no changes nothing" {
  set_time_limit(120s)
  (text, is_another_tree) = each(
    ("((P,Q,R)Lost,S,T)", false),
    (" [again] (((P:1,'Q',R)98),S,T);", false),
    ("((P,Q,R),S,U)Lost", true),
    ("((P,Q,S),R,T)", true),
    ("(T,S,(P,Q,R))", true),
    ("((P,Q,R),S)", false),
    ("", false),
  )
  tab = open_tab("/")
  give_tree(tab, "((P,Q,R)Lost,S,T)")
  saved = tab.stored(:local, "tree")
  for label in tab.texts(css("main button")) {
    tab.type("Newick text", text)
    before = text_of(tab, ".in-use")
    tab.click(label)
    would_lose_it = label.starts_with("Go back") or (label == "Use this tree" and is_another_tree)
    expect question(tab).contains("5 species") == would_lose_it
    if would_lose_it {
      if each(true, false) { tab.click("Cancel") } else { tab.press("escape") }
      expect question(tab) == "" and text_of(tab, ".in-use") == before
      expect tab.value("Newick text") == text
    }

    expect tab.stored(:local, "tree") == saved
  }
}
