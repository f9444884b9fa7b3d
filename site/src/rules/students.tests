// Imaginary students, who take the drill for tests.
import ./drill { Drill }
import ./method { Method }
import ./question { Answer, Question }

// Trusts the method wherever it applies. With none, every answer is right.
pub fn answer_by(method: Method?, question: Question) -> Answer {
  trusted = method else return question.right_answer()
  trusted.answer(question) else question.right_answer()
}

// Takes the drill to its end. A student who learns gives up the method once it's named.
pub fn sit(seed: u32, method: Method?, learns: Bool = false) -> Drill {
  var run = Drill(seed)
  while run.stage is not :finished {
    if run.stage is :asking(question) {
      has_learned = learns and not run.book.named.is_empty()
      answer = answer_by(if has_learned { none } else { method }, question)
      run.take_step(:answer(answer))
    }

    run.take_step(:advance)
  }

  run
}
