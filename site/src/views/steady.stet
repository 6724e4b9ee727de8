// A change to the plan can make the verdict or the map taller or shorter, and so move whatever is
// below them. This keeps the button that she's pressing under her finger or pointer.
import browser
import ../desk

// A press takes the focus as it begins, which confirms an entry. Call this before that's drawn. It
// holds the pressed button's panel where it is until she lets go, so that the press still lands.
pub action hold_for_press() {
  restart if running

  button = document.query_selector(".panel :is(button, label):active") else return
  panel = button.closest(".panel") else panic("the button is in a panel")
  top = top_of(button)
  await next_draw()
  _release = on_exit(() => panel.style = "")
  panel.style = "translate: 0 {top - top_of(button)}px; z-index: 1"
  while button.matches(":active") { _ = await Window.next_frame() }
}

// Where the page can't scroll far enough, it's stretched until the plan next changes. These are in
// pixels, and app.stet applies them.
pub var room_above = 0.0
pub var least_height = 0.0

// Call this from the click that changes the plan. It scrolls the page to follow the button, so that
// she can press it again in the same spot.
pub action keep_in_place(click: EventHandle) {
  restart if running

  button = browser.event_of(click)?.target?.as<browser.Element>()?.closest("button") else return
  top = top_of(button)

  // If this press also confirmed an entry, its panel is still being held, and would jump when that
  // ends. So the hold ends now that `top` is measured, and the scroll makes up for both moves.
  hold_for_press.stop()
  (@room_above, @least_height) = (0.0, 0.0)
  await next_draw()
  if scroll_to_put(button, top) { return }

  drift = top_of(button) - top
  if drift < 0.0 {
    @room_above = -drift
  } else {
    @least_height = window.scroll_y + drift + window.inner_height
  }

  await next_draw()
  _ = scroll_to_put(button, top)
  plan = copy desk.plan
  await until desk.plan != plan
  (@room_above, @least_height) = (0.0, 0.0)
}

fn top_of(element: browser.Element) -> F64 { element.get_bounding_client_rect().y }

// Returns false if the page ends too soon. A browser scrolls by whole pixels.
fn scroll_to_put(element: browser.Element, top: F64) -> Bool {
  window.scroll_by(top: top_of(element) - top, behavior: :instant)
  (top_of(element) - top).abs() < 1.0
}
