// Touching a phrase closes up the paragraph or opens a dialog, so the second half of a double click
// lands on something else. That mustn't count as agreeing to it.
pub fn is_deliberate(click: PointerEvent) -> Bool { click.click_count < 2 }
