// The drill that's under way, which is kept in the browser.
import json { Json }
import storage
import ./rules/drill { Drill, Log, Step }

// A log only means anything to the edition of the rules that chose its questions.
pub const edition = 3

data Saved { log: Log? = none, edition: Int = 1 }
Saved is Json

live saved = storage.slot("drill", Saved { edition }, from_text: read_save)

// A later edition's save counts as unreadable, so the slot keeps a copy of it.
fn read_save(text: Str) -> Saved? {
  found = try json.try_decode<Saved>(text)
  if found.edition > edition { none } else { found }
}

// Whether the saved drill is from an earlier edition, and has to be started again.
pub live is_outdated = @saved.value.edition < edition and @saved.value.log is not none

pub live current: Drill? = if @is_outdated { none } else { @saved.value.log?.replay() }

pub fn start() {
  @saved.set(Saved { log: Log { seed: u32(Random.below(1 << 32)) }, edition })
}

// A tab can miss what another one saves. Its step was meant for the drill that it shows, so it then
// just catches up.
pub fn take_step(step: Step) {
  shown = @saved.value
  @saved.change(it => {
    if it == shown and edit it.log is some(log) { log.steps.push(step) }
  })
}
