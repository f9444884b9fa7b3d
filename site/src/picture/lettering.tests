test "a name is broken at its spaces, and only when it's long" {
  expect lines_of("Lemur catta") == ["Lemur catta"]
  expect lines_of("Daubentonia madagascariensis") == ["Daubentonia ", "madagascariensis"]
  expect lines_of("Eulemur (red), Ranomafana") == ["Eulemur (red), ", "Ranomafana"]
  expect lines_of(" P \n p ") == ["P p"]
}

test "a word that's too long for any line is cut evenly" {
  expect lines_of("n".repeat(30)) == ["n".repeat(15), "n".repeat(15)]
  expect lines_of("W".repeat(30)).map(line => line.size) == [10, 10, 10]
}

type Letter = Int where 0 <= it < 6

test "any name is kept whole, on three lines at most" (letters: [Letter; 29], size: u8) {
  rest = letters[..min(size, 29)].map(it => ["W", "n", "i", " ", "猴", "e\u{301}"][it])
  name = "P{rest.join("")}"
  lines = lines_of(name)
  expect lines.join("") == unicode.words(name).join(" ")
  expect lines.size <= 3 and lines.all(line => not line.is_blank() and width_of(line) < 310.0)
}
