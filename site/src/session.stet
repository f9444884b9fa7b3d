// The drill that's under way and the tree in use, which are kept in the browser.
import json { Json }
import storage
import ./rules/drill { Drill, Log, Step }
import ./rules/lab { LabTree }

// A log only means anything to the edition of the rules that chose its questions.
pub const edition = 3

// A drill on a lab's tree has a later one, or a page from before there were any would mark its
// answers against invented lemurs.
pub const lab_edition = 4

fn edition_for(log: Log?) -> Int {
  if log?.lab is none { edition } else { lab_edition }
}

data Saved { log: Log? = none, edition: Int = 1 }
Saved is Json

live saved = storage.slot("drill", Saved { edition }, from_text: read_save)

// A later edition's save counts as unreadable, so the slot keeps a copy of it.
fn read_save(text: Str) -> Saved? {
  found = try json.try_decode<Saved>(text)
  if found.edition > edition_for(found.log) { none } else { found }
}

// Whether the saved drill is from an earlier edition, and has to be started again.
pub live is_outdated =
  @saved.value.edition < edition_for(@saved.value.log) and @saved.value.log is not none

// The slot goes on holding the last drill when another tab saves one that it can't read.
live is_superseded = @saved.is_unreadable and not @saved.has_failed

pub live current: Drill? = if @is_outdated or @is_superseded {
  none
} else {
  @saved.value.log?.replay()
}

pub fn start() {
  if catch_up() == :was_behind { return }
  log = Log { seed: u32(Random.below(1 << 32)), lab: @tree_in_use }
  fresh = Saved { log, edition: edition_for(log) }
  @saved.change(it => it = copy fresh)
}

pub fn take_step(step: Step) {
  if catch_up() == :was_behind { return }
  shown = @saved.value
  @saved.change(it => it.add_step(step, shown))
}

// Another tab can still save in the instant after `catch_up`, and `change` then runs on that save.
// The step mustn't be added to it, since it would be marked against another question.
fn Saved.add_step(edit self, step: Step, shown: Saved) {
  if self == shown and edit @log is some(log) { log.steps.push(step) }
}

data SavedTree { lab: LabTree? = none }
SavedTree is Json

live saved_tree = storage.slot("tree", SavedTree {})

// What supplies new drills and the playground. It's none for invented lemurs.
pub live tree_in_use: LabTree? = @saved_tree.value.lab

pub fn use_tree(lab: LabTree?) -> Standing {
  if catch_up() == :was_behind { return :was_behind }
  @saved_tree.change(it => it.lab = copy lab)
  :was_up_to_date
}

// What this tab knows of the two saves. One that it can't read has the same value as none at all.
live known = (@saved.value, @saved.is_unreadable, @saved_tree.value, @saved_tree.is_unreadable)

// Whether a tab had missed what another one saved. A press is meant for what its tab showed, so one
// that finds the tab behind is dropped.
pub type Standing = was_up_to_date | was_behind

// Reads both saves again, as every press does before it saves. A slot whose last save failed isn't
// read again, so saves go through `change`, which then won't erase another tab's, as `set` would.
pub fn catch_up() -> Standing {
  shown = copy @known
  @saved.read_again()
  @saved_tree.read_again()
  if @known == shown { :was_up_to_date } else { :was_behind }
}
