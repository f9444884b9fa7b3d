import ./drawing { Detail, Drawing, Stretch }
import ./samples { parse, trio }
import ./species { Species }

// Each letter is an answer. A capital is right, and a small letter follows the false method: t and
// T are on a question that catches out the tips, and f and F on one that catches out the forks.
// An x or a y is wrong on those questions in a way that no method explains. An l measures the
// branches, and so does a b, on a question that catches out both that and the forks.
fn attempt_for(letter: u8) -> Attempt {
  for_tips = Question.closer(Drawing { tree: parse("((bd)(hj))") }, trio("dhj"))
  for_forks = Question.closer(Drawing { tree: parse("((h(b(d(km))))j)") }, trio("hdj"))
  stretched = Detail.stretched(Map.of([Species.dova], it => (it, Stretch(6))))
  for_lengths = Question.closer(Drawing { tree: parse("((bd)h)"), detail: stretched }, trio("bdh"))
  for_both = Question.closer(Drawing { tree: parse("((b(dk))h)"), detail: stretched }, trio("bdh"))
  match letter {
    'l' => Attempt(for_lengths, :closer(:second))
    'b' => Attempt(for_both, :closer(:second))
    't' => Attempt(for_tips, :closer(:first))
    'T' => Attempt(for_tips, :closer(:tie))
    'f' => Attempt(for_forks, :closer(:second))
    'F' => Attempt(for_forks, :closer(:first))
    'y' => Attempt(for_forks, :closer(:tie))
    else => Attempt(for_tips, :closer(:second))
  }
}

fn book_of(letters: Str) -> Casebook {
  var book = Casebook()
  for letter in letters.bytes { book.record(attempt_for(letter)) }
  book
}

// The number of the answer that first has the method named.
fn named_at(letters: Str, method: Method) -> Int? {
  List.filled_by(letters.size, i => i + 1).first_where(n => book_of(letters[..n]).named.has(method))
}

test "a method is named at the fourth answer that supports it, and only once" {
  var book = book_of("ttt")
  expect book.named == [] and book.suspect() == some(:tips)
  for _ in 0..2 {
    book.record(attempt_for('t'))
    expect book.named == [:tips] and book.suspect() is none
  }
}

test "mistakes of different kinds don't add up to a name" {
  expect book_of("tttfff").named == []
  expect book_of("xxxx").named == [] and book_of("xxxx").suspect() is none
}

test "a method has to be followed at three in four of its chances" {
  expect named_at("Ttttttt", :tips) == 5
  expect named_at("TTtttttt", :tips) == 8
  expect named_at("FFFFtttt", :tips) == 8
}

test "a method has to explain three in four of the mistakes that aren't explained already" {
  expect named_at("ytttttt", :tips) == 5
  expect named_at("yytttttt", :tips) == 8
  expect book_of("fffftttt").named == [:forks, :tips]
}

test "an answer that supports a named method isn't a chance for another, but is in its tally" {
  expect attempt_for('b').exposes == [:forks, :lengths] and attempt_for('l').exposes == [:lengths]
  expect named_at("lblbffff", :lengths) == 4 and named_at("lblbffff", :forks) == 8

  attempts = book_of("lblbffff").attempts
  expect clues(attempts, :forks) == 4 and chances(attempts, :forks) == 6
}

test "nor does such an answer close a trail, once its method is named" {
  expect book_of("lblbf").suspect() == some(:forks)
  expect book_of("lblbfFF").suspect() is none
  expect not book_of("fbbl").is_plausible(:forks) and book_of("fbbll").suspect() == some(:forks)
}

test "a name can explain the mistakes that were keeping another method from its own" {
  expect book_of("tftftftfttttttt").named == []
  expect book_of("tftftftftttttttt").named == [:tips, :forks]
}

test "the suspect has the most clues, and is dropped when right answers outweigh them" {
  expect book_of("tff").suspect() == some(:forks)
  expect book_of("tT").suspect() == some(:tips)
  expect book_of("tTT").suspect() is none
}

test "three escapes in a row break a habit, and a relapse brings it back" {
  expect book_of("ttttTTFF").favorite() == some(:tips)
  expect book_of("ttttTTxT").escapes(:tips) == 1
  expect book_of("ttttTTT").favorite() is none and book_of("ttttTTT").named == [:tips]
  expect book_of("ttttTTTt").favorite() == some(:tips)
}

test "the latest habit is worked on first" {
  expect book_of("ttttffff").favorite() == some(:forks)
  expect book_of("ttttffffFFF").favorite() == some(:tips)
  expect book_of("ttttffffFFF").score() == 3
}

expect book_of("TtfxtT").clue_numbers(:tips) == [2, 5]

test "a habit that's been broken isn't brought back by some other mistake" {
  expect book_of("ttttTTTx").favorite() is none
}
