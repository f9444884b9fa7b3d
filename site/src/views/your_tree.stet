// Takes the lab's own tree, in place of invented lemurs.
import ../refusals
import ../rules/a_to_z
import ../rules/lab { Accepted, LabTree, accept, min_species }
import ../rules/newick { max_name_length, max_species }
import ../session
import ../words
import ./asking { may_forget }

const example = "(Daubentonia,((Varecia,(Eulemur,(Lemur,(Hapalemur,Prolemur)))),(Indri,(Avahi,Propithecus)),(Lepilemur,(Phaner,(Cheirogaleus,(Allocebus,(Mirza,Microcebus)))))));"

// It's outside the view, so that it's still there after a look at another tab.
var pasted = session.tree_in_use.map(given => newick.write(given.tree)) else ""

// Why the text was refused, until it's changed.
var complaint: Text? = none

// The text that was accepted last, whose labels are named while its tree is in use.
var latest: Accepted? = none

fn fill(text: Str) { (@pasted, @complaint) = (text, none) }

fn submit() {
  accepted = accept(@pasted) catch e {
    @complaint = refusals.explain(e, @pasted)
    return
  }

  @complaint = none
  if await change_tree(accepted.lab) { @latest = accepted }
}

fn go_back() {
  if await change_tree(none) { Window.focus("in-use") }
}

// Asks first if that would lose a tree, and returns whether it was done.
fn change_tree(lab: LabTree?) -> Bool {
  // Whether to ask, and what the question says, depend on the tree, so the tab catches up first.
  if session.catch_up() == :was_behind { return false }

  if session.tree_in_use is some(given) and lab != some(given) {
    is_agreed = await may_forget(
      () => session.tree_in_use,
      if lab is none { "Go back to invented lemurs?" } else { "Replace your tree?" },
      detail: "The tree in use, which has {given.tree.tip_count()} species, will be forgotten.",
      accept: "Yes, forget it",
      is_destructive: true,
    )
    if not is_agreed { return false }
  }

  session.use_tree(lab) == :was_up_to_date
}

pub view YourTree() {
  <div class="sheet your-tree">
    <header>
      <p class="eyebrow">"Your tree"</p>
      <h2>"Drill on the lab's own tree"</h2>
    </header>
    <form class="plate" on.submit={await submit()}>
      <label>
        "Newick text"
        <textarea
          spellcheck="false"
          autocapitalize="off"
          aria-invalid={@complaint is not none}
          value={@pasted}
          on.input={fill(value)}
        ></textarea>
      </label>
      <div class="row">
        <button class="primary">"Use this tree"</button>
        <button type="button" on.click={fill(example)}>"Fill in the example"</button>
      </div>
      if @complaint is some(complaint) { <p class="alert danger" role="alert">{complaint}</p> }
    </form>
    <div class="side">
      <section class="in-use">
        <p id="in-use" role="status" tabindex="-1">{report(session.tree_in_use)}</p>
        <div class="labels" role="status">
          if @latest is some(Accepted { lab, worded_labels })
              and session.tree_in_use == some(lab)
              and not worded_labels.is_empty() {
            <p class="alert warning">{name_labels(worded_labels)}</p>
          }
        </div>
        if session.current is some(run) and run.lab != session.tree_in_use {
          <p class="kept">
            "The drill that you've begun keeps its own tree. Start a new one to change over."
          </p>
        }
        if session.tree_in_use is some(given) {
          <button on.click={await go_back()}>"Go back to invented lemurs"</button>
          <ul class="roll" aria-label="The species on your tree">
            for species in a_to_z.roll_of(given.tree) key species { <li>{species.label()}</li> }
          </ul>
        }
      </section>
      <ul class="muted">
        <li>"The outermost brackets are taken as the root."</li>
        <li>"A fork with three or more branches is unresolved, and is drawn as one fork."</li>
        <li>"Branch lengths, labels on forks and [comments] are ignored."</li>
        <li>
          "An underscore stands for a space. Put a name that has punctuation in single quotes, with "
          <code>"''"</code>
          " for a quote."
        </li>
        <li>
          "A tree can have {min_species} to {max_species} species, with names of up to {max_name_length} characters."
        </li>
      </ul>
    </div>
  </div>
}

fn report(lab: LabTree?) -> Text {
  given = lab else return "New drills and the playground use invented lemurs."
  forks = given.tree.unresolved_count().with_noun("unresolved fork", "unresolved forks")
  "New drills and the playground use your tree, which has {given.tree.tip_count()} species and {forks}."
}

fn name_labels(labels: [Text]) -> Text {
  named = words.in_a_row(labels.map(label => "“{label}”"))
  if labels.size == 1 {
    return "{named} was read as a fork's label, and ignored. If it's a species, put a comma before it."
  }

  "{named} were read as forks' labels, and ignored. If one is a species, put a comma before it."
}
