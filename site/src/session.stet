// The drill that's under way, which is kept in the browser.
import json { Json }
import storage
import ./rules/drill { Drill, Log, Step }

// A log only means anything to the edition of the rules that chose its questions.
const edition = 2

data Saved { log: Log? = none, edition: Int = 1 }
Saved is Json

live saved = storage.slot("drill", Saved { edition }, from_text: read_save)

fn read_save(text: Str) -> Saved? {
  found = try json.try_decode<Saved>(text)
  if found.edition == edition { return found }
  if found.edition != 1 { return none }
  Saved { log: found.log.map(log => log.without_false_relapse()), edition }
}

pub live current: Drill? = @saved.value.log.map(log => log.replay())

pub fn start() {
  @saved.set(Saved { log: Log { seed: u32(Random.below(1 << 32)) }, edition })
}

pub fn take_step(step: Step) {
  @saved.change(it => {
    if edit it.log is some(log) { log.steps.push(step) }
  })
}
