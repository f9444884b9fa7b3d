// Imaginary students, who take the drill for tests.
import random { Rng }
import ./drill { Drill }
import ./invent
import ./kinship { Closer }
import ./lab { LabTree }
import ./method { Method }
import ./question { Answer, Question }

// Trusts the method wherever it applies. With none, every answer is right.
pub fn answer_by(method: Method?, question: Question) -> Answer {
  trusted = method else return question.right_answer()
  trusted.answer(question) else question.right_answer()
}

fn guess(edit rng: Rng, question: Question) -> Answer {
  match question {
    :closer(..) => :closer(invent.pick(edit rng, Closer.all))
    :agree(..) => :agree(rng.chance(0.5))
    :branch(shown, a, b) =>
      :branch(Set.of(shown.tree.members().filter(it => it == a or it == b or rng.chance(0.5))))
  }
}

// Takes the drill to its end. A student who learns gives up the method once it's named, and
// `guesses` is the share of questions that are answered at random.
pub fn sit(
  seed: u32,
  method: Method?,
  learns: Bool = false,
  guesses: F64 = 0.0,
  lab: LabTree? = none,
) -> Drill {
  var run = Drill(seed, lab: lab), rng = random.stream(seed, 1000)
  while run.stage is not :finished {
    if run.stage is :asking(question) {
      trusted = if learns and not run.book.named.is_empty() { none } else { method }
      answer = if rng.chance(guesses) {
        guess(edit rng, question)
      } else {
        answer_by(trusted, question)
      }

      run.take_step(:answer(answer))
    }

    run.take_step(:advance)
  }

  run
}
