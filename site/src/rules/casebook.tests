import ./drawing { Drawing }
import ./samples { parse, trio }

// Each letter is an answer. A capital is right, and a small letter follows the false method: t and
// T are on a question that catches out the tips, and f and F on one that catches out the forks.
// An x or a y is wrong on those questions in a way that no method explains.
fn attempt_for(letter: u8) -> Attempt {
  for_tips = Question.closer(Drawing { tree: parse("((bd)(hj))") }, trio("dhj"))
  for_forks = Question.closer(Drawing { tree: parse("((h(b(d(km))))j)") }, trio("hdj"))
  match letter {
    't' => Attempt(for_tips, :closer(:first))
    'T' => Attempt(for_tips, :closer(:tie))
    'f' => Attempt(for_forks, :closer(:second))
    'F' => Attempt(for_forks, :closer(:first))
    'y' => Attempt(for_forks, :closer(:tie))
    else => Attempt(for_tips, :closer(:second))
  }
}

fn book_of(letters: Str) -> Casebook {
  var book = Casebook()
  for letter in letters.bytes { _ = book.record(attempt_for(letter)) }
  book
}

test "a method is named at the third answer that supports it, and only once" {
  var book = book_of("tt")
  expect book.named == [] and book.suspect() == some(:tips)
  expect book.record(attempt_for('t')) == some(:tips)
  expect book.record(attempt_for('t')) is none
  expect book.named == [:tips] and book.suspect() is none
}

test "mistakes of different kinds don't add up to a name" {
  expect book_of("ttff").named == []
  expect book_of("xxxx").named == [] and book_of("xxxx").suspect() is none
}

test "a method has to be followed more often than not" {
  expect book_of("TTttt").named == [:tips]
  expect book_of("TTTttt").named == []
  expect book_of("TTTtttt").named == [:tips]
  expect book_of("FFFFttt").named == [:tips]
}

test "a method has to explain two in three of the mistakes that aren't explained already" {
  expect book_of("yttt").named == [:tips]
  expect book_of("yyttt").named == []
  expect book_of("yytttt").named == [:tips]
  expect book_of("ffffttt").named == [:forks, :tips]
}

test "the suspect has the most clues, and is dropped when right answers outweigh them" {
  expect book_of("tff").suspect() == some(:forks)
  expect book_of("tT").suspect() == some(:tips)
  expect book_of("tTT").suspect() is none
}

test "three escapes in a row break a habit, and a relapse brings it back" {
  expect book_of("tttTTFF").favorite() == some(:tips)
  expect book_of("tttTTxT").escapes(:tips) == 1
  expect book_of("tttTTT").favorite() is none and book_of("tttTTT").named == [:tips]
  expect book_of("tttTTTt").favorite() == some(:tips)
}

test "the latest habit is worked on first" {
  expect book_of("tttfff").favorite() == some(:forks)
  expect book_of("tttfffFFF").favorite() == some(:tips)
  expect book_of("tttfffFFF").score() == 3
}

expect book_of("TtfxtT").clue_numbers(:tips) == [2, 5]

test "a habit that's been broken isn't brought back by some other mistake" {
  expect book_of("tttTTTx").favorite() is none
}
