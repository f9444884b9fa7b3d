// Breaks a name into lines, and says how much room they need.
import unicode
import ../rules/spelling { single_spaced }

// The size of a name on a phone, where it's largest in the canvas's units.
pub const font_size = 22.0

// No more would fit between two tips.
pub const max_lines = 3

// A name is broken at a space to keep within the first of these, and inside a word only to keep
// within the second.
const usual_width = 190.0
const max_width = 260.0

// A line that was broken at a space ends with it.
pub fn lines_of(name: Str) -> List<Text> {
  whole = single_spaced(name)
  pieces = whole.split(' ').list().flat_map(word => chopped("{word} "))
  for limit in [usual_width, max_width] {
    lines = filled(pieces, limit)
    if lines.size <= max_lines { return without_last_space(lines) }
  }

  chopped(whole)
}

fn filled(pieces: [Text], limit: F64) -> List<Text> {
  var lines = List<Text>()
  for piece in pieces {
    if edit lines.last() is some(line) and width_of(line + piece) <= limit {
      line.add(piece)
    } else {
      lines.push(piece)
    }
  }

  lines
}

fn without_last_space(take lines: List<Text>) -> List<Text> {
  if edit lines.last() is some(line) { line.truncate(line.size - 1) }
  lines
}

// Cuts text that's too wide into parts of about the same width.
fn chopped(text: Str) -> List<Text> {
  total = width_of(text)
  count = (total / max_width).ceil().to_int_clamped(1, max_lines)
  var parts = [Text()].list(), done = 0.0
  for letter in unicode.graphemes(text) {
    if parts.size < count and done >= total * F64(parts.size) / F64(count) { parts.push("") }
    parts[parts.size - 1].add(letter)
    done += ems(letter) * font_size
  }

  parts
}

pub fn width_of(line: Str) -> F64 { ems(line.trim()) * font_size }

fn ems(text: Str) -> F64 { unicode.nfc(text).chars.list().sum(char_ems) }

// The page can't know which font it will get, so these suit a wide one, in bold.
table char_ems(c: Char) -> F64 {
  ' ' or '.' or ',' or '\'' or 'i' or 'j' or 'l' => 0.38
  '(' or ')' or '-' or 'f' or 'r' or 't' or 'I' => 0.53
  'a' or 'c' or 'e' or 's' or 'v' or 'x' or 'y' or 'z' => 0.61
  'm' or 'w' or 'M' or 'W' or '@' or '%' or '&' => 1.13
  'a'..='z' or '0'..='9' => 0.7
  ' '..='~'              => 0.9
  else                   => 1.25
}
