// How a form merges what was typed with a record that changed while it was open, by Undo or in
// another tab.

// What to save for one field: what's in the form if it was changed there, and else the latest
// value.
pub fn merge<T: Equal + Copy>(opened: T, typed: T, latest: T) -> T {
  if typed == opened { latest } else { typed }
}
