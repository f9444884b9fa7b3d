// Says what's wrong with a pasted tree, and where.
import scan
import ./rules/lab { Refusal, min_species }
import ./rules/newick { Misreading, Mistake, max_name_length, max_species }

// How many characters of the pasted text are quoted.
const quoted_length = 40

pub fn explain(refusal: Refusal, text: Str) -> Text {
  match refusal {
    :misread(Misreading { mistake: :no_text, .. }) => described(:no_text)
    :misread(Misreading { mistake, offset }) => "{place(text, offset)}: {described(mistake)}"
    :too_few_species(count) =>
      "The tree has only {count} species, and a drill needs at least {min_species}."
    :no_branch_of_three => "The tree has no complete branch of three or more species besides the whole, and a drill needs one to ask about."
  }
}

// A tree is often one long line, in which a column is hard to find, so what comes before is quoted.
fn place(text: Str, offset: Size) -> Text {
  scan.Position { line, column } = scan.position(text, offset)
  before = text[..offset].cut_last('\n').1 else text[..offset]
  lead = if before.is_blank() { "" } else { ", after “{ending(before)}”" }
  "Line {line}, column {column}{lead}"
}

fn ending(text: Str) -> Text {
  chars = text.chars.list()
  if chars.size <= quoted_length { return text }
  "…{chars.last_items(quoted_length).map(c => "{c}").join("")}"
}

fn beginning(text: Str) -> Text {
  chars = text.chars.list()
  if chars.size <= quoted_length { return text }
  "{chars[..quoted_length].map(c => "{c}").join("")}…"
}

fn described(mistake: Mistake) -> Text {
  match mistake {
    :no_text => "There's no tree in the box. Paste one, or fill in the example."
    :no_opening_bracket => "A tree has to begin with an opening bracket."
    :unclosed_bracket => "This bracket isn't closed."
    :unclosed_quote => "This quote isn't closed."
    :unclosed_comment => "This comment isn't closed."
    :unexpected(')') => "This bracket closes nothing."
    :unexpected('\'') =>
      "A quote can't go here. Put a name that has one in single quotes, and write its own twice."
    :unexpected(found) => "A comma or a closing bracket should come here, and not “{found}”."
    :bad_length => "The branch length after the colon isn't a number."
    :text_after_the_tree => "There's text after the tree."
    :nameless_tip => "A tip has no name."
    :repeated_name(name) => "The name “{name}” is used twice."
    :long_name(name) => "The name “{beginning(name)}” has more than {max_name_length} characters."
    :too_many_species =>
      "This is species {max_species + 1}, and a tree can have at most {max_species}."
  }
}
