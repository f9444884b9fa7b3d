// If the lab's tree has an unresolved fork, a drill owes the student one tie at such a fork.
import ./casebook { Attempt }
import ./kinship { is_trio_of, splits_three_ways }
import ./lab { LabTree, Showing }
import ./question { Question, is_well_posed }
import ./tree { has_unresolved_fork }

// The index of the last question about relatives that every drill asks. If the lab's tree has an
// unresolved fork and no tie at one has come up by then, this is it.
pub const tie_deadline = 9

pub spec fn asks_an_unresolved_tie(question: Question) -> Bool {
  question is :closer(shown, trio)
    and is_trio_of(shown.tree, trio)
    and splits_three_ways(shown.tree, trio)
}

// Rule 8, for a question that's asked after the `earlier` ones.
pub spec fn meets_the_deadline(lab: LabTree?, earlier: [Attempt], question: Question) -> Bool {
  given = lab else return true
  if earlier.size == tie_deadline and has_unresolved_fork(given.tree) {
    asks_an_unresolved_tie(question)
      or any attempt in earlier { asks_an_unresolved_tie(attempt.question) }
  } else {
    true
  }
}

pub fn is_unresolved_tie(question: Question) -> Bool {
  claim if is_well_posed(question) { result == asks_an_unresolved_tie(question) }

  question is :closer(shown, trio) and kinship.is_three_way_tie(shown.tree, trio)
}

// Where a drill stands with the tie, as it chooses a question. One that's owed is asked as the
// drill's first tie, whenever that comes up, and one that's due has to be this very question.
pub table OwedTie | showing: Showing {
  not_owed        | :any_forks
  owed            | :an_unresolved_fork
  due             | :an_unresolved_fork
}

pub fn OwedTie.new(lab: LabTree?, earlier: [Attempt]) -> OwedTie {
  given = lab else return :not_owed
  if not given.tree.has_unresolved_fork() { return :not_owed }
  if earlier.any(attempt => is_unresolved_tie(attempt.question)) { return :not_owed }
  if earlier.size == tie_deadline { :due } else { :owed }
}

pub fn OwedTie.allows(self, question: Question) -> Bool {
  self != :due or is_unresolved_tie(question)
}
