// What page tests put in storage, as if another tab or an earlier visit had saved it.
import json
import ./rules/drill { Step }
import ./session

// The edition is today's unless one is given. Nothing is checked, so that a save can be damaged.
pub fn drill_save(
  seed: Int,
  steps: List<Step> = [],
  lab: Str? = none,
  edition: Int? = none,
) -> Text {
  var log = "\"seed\":{seed}"
  if not steps.is_empty() { log += ",\"steps\":{json.encode(steps)}" }
  if lab is some(newick) { log += ",\"lab\":{json.quote(newick)}" }
  todays = if lab is none { session.edition } else { session.lab_edition }
  "\{\"log\":\{{log}},\"edition\":{edition else todays}}"
}

// With none, it's what going back to invented lemurs saves.
pub fn tree_save(lab: Str?) -> Text {
  newick = lab else return "\{}"
  "\{\"lab\":{json.quote(newick)}}"
}

// The rest were saved by earlier versions of the page. They stay written out, so that they can't
// follow a change to the format.

const early_log = `{"seed":2,"steps":[{"answer":{"closer":"first"}},"advance",{"answer":{"closer":"tie"}},"advance",{"answer":{"branch":["jiro","sira"]}},"advance","advance",{"answer":{"agree":true}},"advance",{"answer":{"closer":"tie"}},"advance"]}`

// The first edition didn't write its number.
pub const from_edition_1 = "\{\"log\":{early_log}}"
pub const from_edition_2 = "\{\"log\":{early_log},\"edition\":2}"

pub const from_before_lab_trees = `{"log":{"seed":2,"steps":[{"answer":{"closer":"tie"}},"advance",{"answer":{"closer":"second"}},"advance",{"answer":{"branch":["rano","jiro","sira"]}},"advance",{"answer":{"agree":true}},"advance",{"answer":{"closer":"tie"}},"advance"]},"edition":3}`

pub const from_before_a_to_z = `{"log":{"seed":2,"steps":[{"answer":{"closer":"second"}},"advance",{"answer":{"closer":"second"}},"advance",{"answer":{"branch":[{"real":"Varecia"},{"real":"sifaka"},{"real":"Mirza"}]}},"advance",{"answer":{"agree":false}},"advance",{"answer":{"closer":"second"}},"advance"],"lab":"((sifaka,Varecia,Mirza),(Indri,aye-aye),Lemur catta,Lemur);"},"edition":4}`
