// Redraws a tree, one move at a time, until a false method that was right goes wrong.
import random { Rng }
import ./drawing { Drawing, Move }
import ./invent
import ./kinship { Closer, Trio, is_trio_of }
import ./method { Method }
import ./tree { same_history, sets_apart }

// Far more than any tree needs.
const max_tries = 5000

// Three moves nearly always do. But an unresolved fork can take a few spins to bring round, so
// after each batch of tries, one more spin comes first.
const tries_per_batch = 500

// The trio's `first` is always the closer relative.
pub data Ambush { method: Method, trio: Trio, start: Drawing, moves: List<Move> }

pub fn Ambush.drawing_after(self, steps: Int) -> Drawing {
  claim same_history(result.tree, @start.tree)

  @start.after_all(@moves[..steps])
}

// What the method says once that many of the moves have been made.
pub fn Ambush.reading_after(self, steps: Int) -> Closer {
  @method.closer(@drawing_after(steps), @trio)
}

// The method picks the right relative until the last move, and then picks the wrong one.
pub fn Ambush.springs(self) -> Bool {
  if kinship.closer(@start.tree, @trio) != :first { return false }
  for steps in 0..@moves.size {
    if @reading_after(steps) != :first { return false }
  }

  @reading_after(@moves.size) == :second
}

pub fn plan(edit rng: Rng, method: Method, shown: Drawing) -> Ambush? {
  claim if result is some(ambush) { ambush.method == method and ambush.springs() }
  claim if result is some(ambush) { ambush.start.tree == shown.tree }

  // The relative that the page calls the closer one really is.
  claim if result is some(Ambush { trio, .. }) {
    is_trio_of(shown.tree, trio) and sets_apart(shown.tree, trio.subject, trio.first, trio.second)
  }

  start = Drawing { ..shown, detail: :plain }
  trios = kinship.trios(start.tree).filter(trio => kinship.closer(start.tree, trio) == :first)
  for tries in 0..max_tries {
    trio = invent.pick(edit rng, trios)
    lead_in = List.filled_by(tries / tries_per_batch, _ => invent.spins(edit rng, start.tree, 1)[0])
    moves = lead_in + propose_moves(edit rng, method, start, trio)
    ambush = Ambush { method, trio, start, moves }
    if ambush.springs() { return ambush }
  }

  none
}

// No spin changes how many forks or how much branch lies between two species, so it takes a change
// of style to upset those methods.
fn propose_moves(edit rng: Rng, method: Method, start: Drawing, trio: Trio) -> List<Move> {
  spins = invent.spins(edit rng, start.tree, 2)
  last: Move = match method {
    :tips => spins[1]
    :forks => :show(invent.fossils(edit rng, start.tree, trio.first, trio.second))
    :lengths => :show(invent.stretches(edit rng, start.tree, trio.first, trio.second))
  }

  [spins[0], invent.restyle(edit rng, start), last]
}
