// A dialog can open or close in the middle of a double click, and the second click then lands on
// some other control. She didn't choose that one, so it mustn't change her plan.

var first_clicked = ""

// `control` is any name that tells the control from the others.
pub fn is_meant(click: PointerEvent, control: Str) -> Bool {
  if click.click_count <= 1 { @first_clicked = control }
  @first_clicked == control
}
