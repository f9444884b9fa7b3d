// The first screen, with a tree that keeps redrawing itself.
import icons { Icon }
import random
import ../rules/drawing { Drawing }
import ../rules/invent
import ../rules/tree
import ./clicks { is_deliberate }
import ./tree_picture { TreePicture, prefers_stillness }

pub view Welcome(has_own_tree: Bool, has_outdated_drill: Bool, on.start) {
  var rng = random.new(11)
  var shown = Drawing { tree: sample_tree(), shape: :curved, facing: :up }
  var is_playing = not prefers_stillness()

  task show_off {
    run while @is_playing

    loop {
      await sleep(1.8s)
      @shown = @shown.after_all(invent.spins(edit @rng, @shown.tree, 1))
      await sleep(1.8s)
      @shown = @shown.after(invent.restyle(edit @rng, @shown))
    }
  }

  <div class="welcome">
    <section class="pitch">
      <p class="eyebrow">"A drill for the lemur lab"</p>
      <h2>"One history. " <em>"Endless pictures."</em></h2>
      <p>
        "This tree keeps changing its look, yet it never says anything new about who is related to whom. Can you read what it does say?"
      </p>
      <p>
        "Answer a dozen questions about {if has_own_tree { "the species on your tree" } else { "invented lemurs" }}. If you're taking a shortcut, the page will work out which, and then redraw the tree until that shortcut lets you down."
      </p>
      if has_outdated_drill {
        <p class="outdated">
          "The drill has changed since your last visit, so it must be started again."
        </p>
      }
      <button class="primary large" on.click={on.start()}>
        "Start the drill" <Icon name={icons.arrow_right}/>
      </button>
    </section>
    <figure class="plate">
      <TreePicture
        shown={@shown}
        can_spin
        on.spin={(@shown, @is_playing) = (@shown.after(:spin(value)), false)}
      />
      <figcaption>
        "Press any fork to spin its branch."
        <button class="link" on.click={if is_deliberate(event) { @is_playing = not @is_playing }}>
          if @is_playing { "Pause" } else { "Play" }
        </button>
      </figcaption>
    </figure>
  </div>
}

fn sample_tree() -> tree.Tree {
  pair = tree.join(3, [:tip(:mena), :tip(:bika)])
  others = tree.join(4, [:tip(:jiro), tree.join(5, [:tip(:rano), :tip(:sira)])])
  tree.join(1, [tree.join(2, [pair, :tip(:nofy)]), others])
}
