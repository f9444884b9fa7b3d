// What makes two names alike, for reading, drawing, sorting and finding them.
import text_search
import unicode

// The name with one ordinary space between its words, and none at its ends. A zero-width space
// isn't a space here, and stays in its word.
pub fn single_spaced(name: Str) -> Text { unicode.words(name).join(" ") }

// Only the Newick reader takes a zero-width space for a space, since text from a web page may have
// them anywhere. So one splits a bare name, and counts as a space when names are checked for
// repeats. A quoted name keeps it, and is then drawn, sorted and searched as if it were a letter.
pub fn single_spaced_in_newick(name: Str) -> Text { single_spaced(name.replace("\u{200b}", " ")) }

// Names look alike if they differ only in their spacing, or in how an accent is encoded.
pub fn look_of(name: Str) -> Text { unicode.nfc(single_spaced(name)) }

pub fn look_in_newick(name: Str) -> Text { unicode.nfc(single_spaced_in_newick(name)) }

// What "A to Z" compares: the name without its capitals, accents or extra spaces.
pub fn sort_key(name: Str) -> Text { text_search.fold(single_spaced(name)) }

// What a search compares. `folded` is like the sort key, but is made from the look, so that the
// marks which folding keeps, as on kana, match however they're encoded.
pub data SearchKey { look: Text, folded: Text }

pub fn search_key(name: Str) -> SearchKey {
  look = look_of(name)
  SearchKey { folded: text_search.fold(look), look }
}
