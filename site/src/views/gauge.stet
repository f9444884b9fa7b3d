// What a false method measures on a drawing, and whether that leads it to the right answer.
import icons { Icon }
import ../habits
import ../picture/marks { Tone }
import ../rules/drawing { Drawing }
import ../rules/kinship { Closer, Trio }
import ../rules/method { Method }

pub view Gauge(method: Method, shown: Drawing, trio: Trio) {
  truth = kinship.closer(shown.tree, trio)
  guess = method.closer(shown, trio)
  longest = max(
    6,
    max(
      method.measure(shown, trio.subject, trio.first),
      method.measure(shown, trio.subject, trio.second),
    ),
  )

  <div class="gauge" class.real={shown.tree.is_real()}>
    for (relative, tone) in [(trio.first, Tone.first), (trio.second, Tone.second)] key tone {
      amount = method.measure(shown, trio.subject, relative)
      <p class="measure tone-{tone.name}">
        <span>"{trio.subject.label()} to {relative.label()}"</span>
        <span class="track"><span style.width="{100 * amount / longest}%"></span></span>
        <b>{habits.measurement(method, amount)}</b>
      </p>
    }
    if method == :lengths {
      <p class="hint">"Measured from the root toward the tips. Sideways distance doesn't count."</p>
    }
    <dl>
      <div class="tone-{if guess == truth { "right" } else { "wrong" }}">
        <dt>"The shortcut picks"</dt>
        <dd>
          <Icon name={if guess == truth { icons.circle_check } else { icons.circle_x }}/>
          {pick(trio, guess)}
        </dd>
      </div>
      <div class="tone-right">
        <dt>"The ancestors pick"</dt>
        <dd><Icon name={icons.anchor}/>{pick(trio, truth)}</dd>
      </div>
    </dl>
  </div>
}

fn pick(trio: Trio, closer: Closer) -> Str {
  match closer {
    :first => trio.first.label()
    :second => trio.second.label()
    :tie => "A tie"
  }
}
