// Asks before a press forgets something that's saved.
import widgets/dialog

// Returns whether to go ahead. A yes is only for what was `at_stake` when the question opened, so
// it doesn't count if another tab has changed that meanwhile. If this tab missed the change, the
// save that follows is dropped instead.
pub fn may_forget<T: Equal + Copy>(
  at_stake: fn() -> T,
  title: Str,
  detail: Str,
  accept: Str,
  is_destructive: Bool = false,
) -> Bool {
  seen = at_stake()
  is_sure =
    await dialog.confirm(title, detail: detail, accept: accept, is_destructive: is_destructive)
  is_sure and at_stake() == seen
}
