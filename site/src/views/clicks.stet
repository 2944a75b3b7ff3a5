// A button's meaning may change once it's clicked: it answers the next question, or mends the next
// fault. Such a button has to ignore the rest of a double click.
pub fn is_first(click: PointerEvent) -> Bool { click.click_count < 2 }
