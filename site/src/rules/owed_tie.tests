import ./drawing { Drawing }
import ./samples { parse, trio }

fn about(asked: Str) -> Attempt {
  question = Question.closer(Drawing { tree: parse("((PQR)ST)") }, trio(asked))
  Attempt(question, question.right_answer())
}

// A tie, but not one at an unresolved fork.
fn ordinary_ties(count: Size) -> List<Attempt> { List.filled(count, about("SPQ")) }

test "the tie is owed until it's been asked, and is due as the tenth question" {
  given = LabTree("((P,Q,R),S,T)")
  expect OwedTie(given, ordinary_ties(each(0..9))) == :owed
  expect OwedTie(given, ordinary_ties(9)) == :due
  expect OwedTie(given, ordinary_ties(8) + [about("PQR")]) == :not_owed
  expect OwedTie.due.allows(about("PST").question) and not OwedTie.due.allows(about("SPQ").question)
}

test "no tie is owed without an unresolved fork" {
  expect OwedTie(none, ordinary_ties(9)) == :not_owed
  expect OwedTie(LabTree("(((P,Q),R),(S,T))"), ordinary_ties(9)) == :not_owed
}
