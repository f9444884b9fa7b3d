// Each step of the drill replaces the buttons, so the second half of a double click would land on
// one that the student hasn't read, and answer a question or skip an explanation.
pub fn is_deliberate(click: PointerEvent) -> Bool { click.click_count <= 1 }

// A click that comes from the keyboard has a count of 0.
expect [0, 1, 2].map(count => is_deliberate(PointerEvent { click_count: count }))
  == [true, true, false]
