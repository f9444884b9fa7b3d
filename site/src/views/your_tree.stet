// Takes the lab's own tree, in place of invented lemurs.
import ../refusals
import ../rules/lab { LabTree, min_species }
import ../rules/newick { max_name_length, max_species }
import ../session

const example = "(Daubentonia,((Varecia,(Eulemur,(Lemur,(Hapalemur,Prolemur)))),(Indri,(Avahi,Propithecus)),(Lepilemur,(Phaner,(Cheirogaleus,(Allocebus,(Mirza,Microcebus)))))));"

// It's outside the view, so that it's still there after a look at another tab.
var pasted = session.tree_in_use.map(given => newick.write(given.tree)) else ""

// Why the text was refused, until it's changed.
var complaint: Text? = none

fn fill(text: Str) { (@pasted, @complaint) = (text, none) }

fn submit() {
  given = LabTree(@pasted) catch e {
    @complaint = refusals.explain(e, @pasted)
    return
  }

  @complaint = none
  session.use_tree(given)
}

fn go_back() {
  session.use_tree(none)
  Window.focus("in-use")
}

pub view YourTree() {
  <div class="sheet your-tree">
    <header>
      <p class="eyebrow">"Your tree"</p>
      <h2>"Drill on the lab's own tree"</h2>
    </header>
    <form class="plate" on.submit={submit()}>
      <label>
        "Newick text"
        <textarea
          spellcheck="false"
          autocapitalize="off"
          aria-invalid={@complaint is not none}
          value={@pasted}
          on.input={fill(value)}
        ></textarea>
      </label>
      <div class="row">
        <button class="primary">"Use this tree"</button>
        <button type="button" on.click={fill(example)}>"Fill in the example"</button>
      </div>
      if @complaint is some(complaint) { <p class="alert danger" role="alert">{complaint}</p> }
    </form>
    <div class="side">
      <section class="in-use">
        <p id="in-use" role="status" tabindex="-1">{report(session.tree_in_use)}</p>
        if session.current is some(run) and run.lab != session.tree_in_use {
          <p class="kept">
            "The drill that you've begun keeps its own tree. Start a new one to change over."
          </p>
        }
        if session.tree_in_use is not none {
          <button on.click={go_back()}>"Go back to invented lemurs"</button>
        }
      </section>
      <ul class="muted">
        <li>"The outermost brackets are taken as the root."</li>
        <li>"A fork with three or more branches is unresolved, and is drawn as one fork."</li>
        <li>"Branch lengths, labels on forks and [comments] are ignored."</li>
        <li>
          "An underscore stands for a space. Put a name that has punctuation in single quotes, with "
          <code>"''"</code>
          " for a quote."
        </li>
        <li>
          "A tree can have {min_species} to {max_species} species, with names of up to {max_name_length} characters."
        </li>
      </ul>
    </div>
  </div>
}

fn report(lab: LabTree?) -> Text {
  given = lab else return "New drills and the playground use invented lemurs."
  forks = given.tree.unresolved_count().with_noun("unresolved fork", "unresolved forks")
  "New drills and the playground use your tree, which has {given.tree.tip_count()} species and {forks}."
}
