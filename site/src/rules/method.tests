import ./drawing { FossilCount, Stretch }
import ./samples { parse, trio }

fn plain(text: Str) -> Drawing { Drawing { tree: parse(text) } }

fn answers(question: Question) -> List<Answer?> {
  Method.all.map(method => method.answer(question))
}

fn exposed(question: Question) -> List<Method> {
  Method.all.filter(method => method.is_exposed_by(question))
}

test "reading along the tips picks the neighbor" {
  question = Question.closer(plain("((bd)(hj))"), trio("dhj"))
  expect question.right_answer() == :closer(:tie)
  expect answers(question) == [some(:closer(:first)), some(:closer(:tie)), some(:closer(:tie))]
  expect exposed(question) == [:tips]
}

test "counting forks picks the species on the barer branch" {
  // From Hazo, it's four forks to Bika and two to Jiro.
  question = Question.closer(plain("((h(b(d(km))))j)"), trio("hdj"))
  expect question.right_answer() == :closer(:first)
  expect Method.forks.answer(question) == some(:closer(:second))
  expect exposed(question) == [:forks]
}

test "measuring is only wrong once the branches are stretched" {
  level = plain("((db)h)")
  stretched = level.after(:show(:stretched(Map.of([Species.bika], it => (it, Stretch(4))))))
  expect exposed(:closer(level, trio("dbh"))) == []
  expect exposed(:closer(stretched, trio("dbh"))) == [:lengths]
}

test "a mistake that two methods share exposes neither" {
  question = Question.closer(plain("((((bd)k)h)j)"), trio("hbj"))
  expect answers(question)
    == [some(:closer(:second)), some(:closer(:second)), some(:closer(:first))]
  expect exposed(question) == []
}

test "reading along the tips takes a run of neighbors for a branch" {
  question = Question.branch(plain("(((bd)k)(hj))"), :kely, :dova)
  expect question.right_answer() == :branch(Set.of([Species.bika, :dova, :kely]))
  expect answers(question) == [some(:branch(Set.of([Species.dova, :kely]))), none, none]
}

test "two drawings can fool each method in turn" {
  start = plain("(((bd)k)(hj))")
  fossils = start.after(:show(:fossils(Map.of([Species.kely], it => (it, FossilCount(1))))))
  stretched = start.after(:show(:stretched(Map.of([Species.kely], it => (it, Stretch(3))))))
  expect exposed(:agree(start, start.after(:spin(2)))) == [:tips]
  expect exposed(:agree(start, plain("((b(dk))(hj))"))) == [:tips]
  expect exposed(:agree(start, stretched)) == [:lengths]
  expect exposed(:agree(start, fossils)) == [:forks]

  // The whole picture turned over has the same neighbors.
  expect exposed(:agree(start, start.after(:spin(1)))) == []
}
