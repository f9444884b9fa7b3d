// Names a false method, and has the student redraw a tree until the method fails.
import icons { Icon }
import ../habits
import ../rules/ambush { Ambush }
import ../rules/drawing { Move }
import ../rules/kinship { Trio }
import ../words
import ./clicks { is_deliberate }
import ./gauge { Gauge }
import ./tree_picture { TreePicture }

// `clues` are the numbers of the questions whose answers support the method.
pub view AmbushSheet(ambush: Ambush, clues: [Int], children: view()) {
  var steps = 0
  live shown = ambush.drawing_after(@steps)
  live next_move = ambush.moves.get(@steps)

  <div class="sheet">
    <header>
      <p class="eyebrow">"Your answers fit a shortcut"</p>
      <h2 id="prompt" tabindex="-1">{habits.title(ambush.method)}</h2>
      <p class="evidence">
        "{habits.belief(ambush.method)} It gives the same wrong answers as you did to questions {words.in_a_row(clues.map(number => "{number}"))}."
      </p>
    </header>
    <figure class="plate">
      <TreePicture shown={@shown} marks={habits.lens(ambush.method, @shown, ambush.trio)}/>
      <figcaption>{words.legend(@shown)}</figcaption>
    </figure>
    <div class="side">
      <h3>"Which is closer to {ambush.trio.subject.label()}?"</h3>
      <Gauge method={ambush.method} shown={@shown} trio={ambush.trio}/>
      <p class="story" role="status">{story(ambush, @steps)}</p>
      <button
        class="large"
        class.primary={@next_move is not none}
        on.click={if is_deliberate(event) { @steps = (@steps + 1) % (ambush.moves.size + 1) }}
      >
        <Icon name={if @next_move is none { icons.rotate_ccw } else { icons.refresh_cw }}/>
        if @next_move is some(move) { {invitation(move)} } else { "Watch it again" }
      </button>
      if @next_move is none { children() }
    </div>
  </div>
}

fn story(ambush: Ambush, steps: Int) -> Text {
  if steps == 0 {
    Trio { subject, first, second } = ambush.trio
    return "{subject.label()} meets {first.label()} at X, and {second.label()} further back at Y. So on this drawing the shortcut happens to be right. Now redraw the tree."
  }

  if steps < ambush.moves.size {
    return "It's a new picture of the same history, and the shortcut is still lucky. Keep going."
  }

  "Now it's wrong, though the same lemurs descend from X and Y. {habits.flaw(ambush.method)}"
}

table invitation(move: Move) -> Str {
  :spin(_)             => "Spin a branch"
  :reshape(_)          => "Restyle the lines"
  :face(_)             => "Turn the tree"
  :show(:fossils(_))   => "Draw in the extinct branches"
  :show(:stretched(_)) => "Draw the branches to scale"
  :show(:plain)        => "Level the tips"
}
