import ./samples

fn tree_in(text: Str) -> Tree { read(text).tree }

fn names(text: Str) -> List<Text> { tree_in(text).tips().map(species => Text(species.label())) }

test "lengths, labels, comments and single branches are passed over" {
  found = tree_in(samples.untidy_example)
  expect found.tips().map(species => Text(species.label())) == [
    "Lemur catta",
    "Eulemur (red), Ranomafana",
    "Indri indri",
    "Avahi",
    "Mirza",
    "Coquerel's sifaka",
  ]
  expect found.forks().map(fork => fork.branches.size) == [3, 2, 3] and found.order_count() == 72
}

test "a tree is the same value however it's written" {
  text = each(
    "((P,Q),R);",
    "\u{feff} ( (P ,\r\n\tQ)\u{a0},\n R\n)\n;\n",
    "((((P),Q)),('R'))",
    "((P:1,Q:-.5)'a (label)':1E+2,R : 3 )the root:0.0;[the end]",
    "[it's (a, tree);]([x](P[&a=\{1,2}]:[&b]1[c],[a [nested] one]Q[])[y]95[z],'R'[w])",
    "((P,Q){"a label of any length ".repeat(3)},R)",
  )
  expect tree_in(text) == tree_in("((P,Q),R)") and write(tree_in(text)) == "((P,Q),R);"
}

test "the labels that begin with a letter come with the tree, each once" {
  expect read("(((P)b,(Q)98,(R)'#1')É_e,S)b").worded_labels == ["b", "É e"]
}

test "a quoted name is taken as written, and a bare one is tidied" {
  expect names("('P_p',P_p,' [a]; b:c ','''',p_p, Lemur\n  catta_ ,Q[note] q,3)")
    == ["P_p", "P p", " [a]; b:c ", "'", "p p", "Lemur catta", "Q q", "3"]
}

test "each mistake is refused for its own reason, and at its own place" {
  (text, mistake, offset) = each(
    ("", Mistake.no_text, 0),
    (" [only this] ", Mistake.no_text, 13),
    ("P,Q", Mistake.no_opening_bracket, 0),
    ("((P,Q,R),S,T", Mistake.unclosed_bracket, 0),
    ("(S,T,(P,Q,R;", Mistake.unclosed_bracket, 5),
    ("(S,T,", Mistake.unclosed_bracket, 0),
    ("(P,'Q,R)", Mistake.unclosed_quote, 3),
    ("(P,Q[a[b],R)", Mistake.unclosed_comment, 4),
    ("(P,Q))", Mistake.unexpected(')'), 5),
    ("(P(Q,R))", Mistake.unexpected('('), 2),
    ("(P],Q)", Mistake.unexpected(']'), 2),
    ("(Coquerel's,Q)", Mistake.unexpected('\''), 9),
    ("('P' Q,R)", Mistake.unexpected('Q'), 5),
    ("(P:1 Q,R)", Mistake.unexpected('Q'), 5),
    ("(P:,Q)", Mistake.bad_length, 3),
    ("(P:1x,Q)", Mistake.bad_length, 3),
    ("((P,Q,R),S,T);(P,Q)", Mistake.text_after_the_tree, 14),
    ("(P,Q),R", Mistake.text_after_the_tree, 5),
    ("((P,Q,R),S,,T)", Mistake.nameless_tip, 11),
    ("(P,())", Mistake.nameless_tip, 4),
    ("(P,:1)", Mistake.nameless_tip, 3),
    ("(P,' ')", Mistake.nameless_tip, 3),
    ("(P,_)", Mistake.nameless_tip, 3),
    ("((P_p,Q,R),S,'P p')", Mistake.repeated_name("P p"), 13),
    ("('P  p',P_p)", Mistake.repeated_name("P p"), 8),
    ("(\u{e9},e\u{301})", Mistake.repeated_name("e\u{301}"), 4),
  )
  expect refusal(text) == some(Misreading { mistake, offset })
}

fn refusal(text: Str) -> Misreading? {
  _ = read(text) catch e { return e }
  none
}

test "a name may have 30 characters, however many bytes they take" {
  letter = each("a", "\u{e9}", "e\u{301}", "猴")
  expect names("(P,{letter.repeat(30)})")[1] == letter.repeat(30)
  expect refusal("(P,{letter.repeat(31)})")?.mistake == some(:long_name(letter.repeat(31)))
}

test "a tree may have 200 species, and any number of brackets" {
  row = List.filled_by(200, i => "S{i}").join(",")
  expect names("({row})").size == 200
  expect refusal("({row},P)")
    == some(Misreading { mistake: :too_many_species, offset: row.size + 2 })
  expect names("{"(".repeat(100_000)}P,Q{")".repeat(100_000)}") == ["P", "Q"]
}

test "any name that's accepted is written so that it reads back" (name: Text) {
  found = tree_in("(P,'{name.replace("'", "''")}')") catch _ { return }
  expect found.tips()[1] == :real(name) and tree_in(write(found)) == found
}

type Part = Int where 0 <= it < 12

test "any jumble of parts is refused, or reads back" (parts: List<Part>) {
  text =
    parts.map(it => ["(", ")", ",", "P", "Q", "R_", "'", "[", "]", ":1", ";", " "][it]).join("")
  found = tree_in("(S,{text})") catch _ { return }
  expect tree_in(write(found)) == found
}
