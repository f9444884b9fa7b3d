// The drill that's under way, which is kept in the browser.
import json { Json }
import storage
import ./rules/drill { Drill, Log, Step }

data Saved { log: Log? = none }
Saved is Json

live saved = storage.slot("drill", Saved {})

pub live current: Drill? = @saved.value.log.map(log => log.replay())

pub fn start() {
  @saved.set(Saved { log: Log { seed: u32(Random.below(1 << 32)) } })
}

pub fn take_step(step: Step) {
  @saved.change(it => {
    if edit it.log is some(log) { log.steps.push(step) }
  })
}
