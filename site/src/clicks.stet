// Some buttons go once they're pressed, and another takes their place. They ignore the second click
// of a double click, which would act on a request, a person or a day that nobody chose.
pub fn is_first_click(event: PointerEvent) -> Bool { event.click_count < 2 }
