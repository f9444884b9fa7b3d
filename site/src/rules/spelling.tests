test "spacing and the encoding of an accent don't change a look, but capitals and accents do" {
  expect look_of(" Le\u{301}mur\u{a0}\n vari\u{feff}") == "L\u{e9}mur vari"
  expect Set.of(["Lemur", "lemur", "l\u{e9}mur"].map(name => look_of(name))).size == 3
}

test "only Newick takes a zero-width space for a space" {
  name = "P\u{200b}p"
  expect single_spaced_in_newick(name) == "P p" and look_in_newick(name) == "P p"
  expect single_spaced(name) == name and look_of(name) == name
  expect sort_key(name) == "p\u{200b}p" and search_key(name).folded == "p\u{200b}p"
}

test "sorting and searching both ignore capitals, accents and spacing" {
  name = each(" L\u{c9}MUR  vari", "le\u{301}mur\u{a0}Vari")
  expect sort_key(name) == "lemur vari" and search_key(name).folded == "lemur vari"
}

test "only a search takes the two encodings of a marked kana to be alike" {
  (joined, split) = ("\u{304c}", "\u{304b}\u{3099}")
  expect search_key(joined) == search_key(split) and sort_key(joined) != sort_key(split)
}
