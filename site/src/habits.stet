// What the page says about a false method. Only call these for one that the casebook has named.
import ./picture/marks { Glow, Marks, Span, Tone, Walk, route }
import ./explanation
import ./rules/drawing { Drawing }
import ./rules/kinship { Trio }
import ./rules/method { Method, printed_from }

pub table title(method: Method) -> Str {
  :tips    => "Reading along the tips"
  :forks   => "Counting forks"
  :lengths => "Measuring the branches"
}

pub table belief(method: Method) -> Str {
  :tips    => "This shortcut treats species that are printed near each other as close relatives."
  :forks   => "This shortcut treats species with few forks between them as close relatives."
  :lengths => "This shortcut treats species with short branches between them as close relatives."
}

pub table flaw(method: Method) -> Str {
  :tips    => "Every fork spins freely, so the order of the tips is only the artist's choice."
  :forks   => "The count depends on which other species are drawn, and no tree shows them all."
  :lengths => "A branch's length shows how much has changed along it, and not who descends from whom."
}

pub fn measurement(method: Method, amount: Int) -> Text {
  match method {
    :tips => amount.with_noun("place", "places")
    :forks => amount.with_noun("fork", "forks")
    :lengths => amount.with_noun("unit", "units")
  }
}

// Marks what the method looks at, and the ancestors that it should be looking at.
pub fn lens(method: Method, shown: Drawing, trio: Trio) -> Marks {
  var marks = Marks { ..explanation.of_trio(shown, trio).marks, glows: [] }
  for (relative, tone) in [(trio.second, Tone.second), (trio.first, Tone.first)] {
    is_wide = tone == :second
    match method {
      :tips =>
        marks.walks.push(Walk { stops: printed_from(shown, trio.subject, relative), tone, is_wide })
      :forks =>
        marks.glows.push(Glow { nodes: route(shown.tree, trio.subject, relative), tone, is_wide })
      :lengths => marks.spans.push(Span { a: trio.subject, b: relative, tone, is_wide })
    }
  }

  marks
}
