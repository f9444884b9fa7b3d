// Reads and writes a tree in Newick, as in "((Lemur,Varecia),Indri);".
import scan { Scanner }
import unicode
import ./species { Species }
import ./spelling { look_in_newick, single_spaced_in_newick }
import ./tree { Tree }

pub const max_species = 200
pub const max_name_length = 30

pub type Mistake =
  | no_text
  | no_opening_bracket
  | unclosed_bracket
  | unclosed_quote
  | unclosed_comment
  | unexpected(Char)
  | bad_length
  | text_after_the_tree
  | nameless_tip
  | repeated_name(Text)
  | long_name(Text)
  | too_many_species

// `offset` counts the bytes before the mistake.
pub data Misreading { mistake: Mistake, offset: Size }

// `worded_labels` are the labels on forks that were passed over, if they begin with a letter. Such
// a one may be a species that has lost its comma, where others are usually figures of support.
pub data Parsed { tree: Tree, worded_labels: List<Text> }

// A bracket that's still open, and the branches that have been read inside it.
data Bracket { offset: Size, branches: List<Tree> = [] }

const punctuation = ascii_set("()[]':;,")

// It doesn't recurse, since there's no limit on the brackets round a single branch. Those take no
// ancestor's number, so a tree is the same value however it was written.
pub fn read(text: Str) -> Parsed {
  var input = scan.new(text), open = List<Bracket>(), names = Set<Text>(), forks = 0
  var labels = Set<Text>()
  skip_blanks(edit input)
  if input.is_at_end() { fail here(input, :no_text) }
  if input.peek() != some('(') { fail here(input, :no_opening_bracket) }

  loop {
    while input.eat("(") {
      open.push(Bracket { offset: input.offset() - 1 })
      skip_blanks(edit input)
    }

    expect_more(input, open)
    var branch = Tree.tip(read_tip(edit input, edit names))
    loop {
      skip_length(edit input)
      if open.is_empty() {
        expect_end(edit input)
        return Parsed { tree: branch, worded_labels: labels.keys().filter(is_worded) }
      }

      expect_more(input, open)
      open[open.size - 1].branches.push(branch)
      if input.eat(",") { break }
      if not input.eat(")") { fail unexpected(input) }

      Bracket { branches, .. } = take open.remove(open.size - 1)
      if branches.size > 1 { forks += 1 }
      branch = tree.join(forks, branches)
      labels.add(single_spaced_in_newick(read_name(edit input)))
    }

    skip_blanks(edit input)
  }
}

fn is_worded(label: Str) -> Bool { label.chars.list().first().map(unicode.is_letter) == true }

fn here(input: Scanner, take mistake: Mistake) -> Misreading {
  Misreading { mistake, offset: input.offset() }
}

fn unexpected(input: Scanner) -> Misreading {
  here(input, :unexpected(input.peek() else panic("the end is an unclosed bracket")))
}

fn expect_more(input: Scanner, open: [Bracket]) {
  if input.peek() is none | some(';') {
    fail Misreading { mistake: :unclosed_bracket, offset: open[open.size - 1].offset }
  }
}

fn expect_end(edit input: Scanner) {
  if input.peek() == some(')') { fail unexpected(input) }
  _ = input.eat(";")
  skip_blanks(edit input)
  if not input.is_at_end() { fail here(input, :text_after_the_tree) }
}

// `names` has those of the earlier tips, as they look on a page.
fn read_tip(edit input: Scanner, edit names: Set<Text>) -> Species {
  offset = input.offset()
  name = read_name(edit input)
  look = look_in_newick(name)
  if look.is_empty() { fail Misreading { mistake: :nameless_tip, offset } }
  if unicode.nfc(name).char_count() > max_name_length {
    fail Misreading { mistake: :long_name(name), offset }
  }

  if names.has(look) { fail Misreading { mistake: :repeated_name(name), offset } }
  if names.size == max_species { fail Misreading { mistake: :too_many_species, offset } }
  names.add(look)
  :real(name)
}

// A tip's name or a fork's label, which is empty if there's none.
fn read_name(edit input: Scanner) -> Text {
  skip_blanks(edit input)
  if input.peek() == some('\'') { return read_quoted(edit input) }

  var name = Text(input.eat_until_one_of(punctuation))
  while skip_comment(edit input) { name.add(input.eat_until_one_of(punctuation)) }
  single_spaced_in_newick(name.replace("_", " "))
}

fn read_quoted(edit input: Scanner) -> Text {
  unclosed = here(input, :unclosed_quote)
  var parts = List<Text>()

  // A doubled quote reads as the end of one part and the start of the next.
  while input.eat("'") {
    parts.push(input.eat_until('\''))
    if not input.eat("'") { fail unclosed }
  }

  parts.join("'")
}

fn skip_length(edit input: Scanner) {
  skip_blanks(edit input)
  if not input.eat(":") { return }
  skip_blanks(edit input)
  not_a_number = here(input, :bad_length)
  digits = input.eat_chars_while(c => not is_blank(c) and not "()[];,".chars.has(c))
  if digits.to_float() is none { fail not_a_number }
  skip_blanks(edit input)
}

// Skips white space and comments.
fn skip_blanks(edit input: Scanner) {
  _ = input.eat_chars_while(is_blank)
  while skip_comment(edit input) { _ = input.eat_chars_while(is_blank) }
}

// Text from a file may begin with a byte order mark, and text from a web page may have spaces
// of no width.
fn is_blank(c: Char) -> Bool { c.is_space() or c is '\u{feff}' | '\u{200b}' }

// Returns whether there was a comment. One may have others inside it.
fn skip_comment(edit input: Scanner) -> Bool {
  unclosed = here(input, :unclosed_comment)
  if not input.eat("[") { return false }
  var depth = 1
  while depth > 0 {
    _ = input.eat_chars_while(c => c is not '[' | ']')
    if input.eat("[") { depth += 1 } else if input.eat("]") { depth -= 1 } else { fail unclosed }
  }

  true
}

pub fn write(root: Tree) -> Text { "{written(root)};" }

fn written(branch: Tree) -> Text {
  match branch {
    :tip(species) => written_name(species.label())
    :fork(fork) => "({fork.branches.map(written).join(",")})"
  }
}

fn written_name(name: Str) -> Text {
  is_plain = name.bytes.find_in(punctuation) is none
    and not name.has('_')
    and single_spaced_in_newick(name) == name
  if is_plain { name } else { "'{name.replace("'", "''")}'" }
}
