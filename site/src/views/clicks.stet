// A click often replaces its button, or changes what it does. The second half of a double click
// would then do something that the student hasn't read, such as answer a question or skip a move.
pub fn is_deliberate(click: PointerEvent) -> Bool { click.click_count <= 1 }

// A click that comes from the keyboard has a count of 0.
expect [0, 1, 2].map(count => is_deliberate(PointerEvent { click_count: count }))
  == [true, true, false]
