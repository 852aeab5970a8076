// Some buttons go once they're pressed, and another takes their place. The second click of a double
// click would then act on a request, a person or a day that nobody chose, so those buttons ignore
// it.
pub fn is_first_click(event: PointerEvent) -> Bool { event.click_count < 2 }
