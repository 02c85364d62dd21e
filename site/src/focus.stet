// Keys go to whatever has the focus, so a control gives it up when it's scrolled out of sight.
import browser

// In pixels. So little of a control doesn't count as seeing it.
const sliver = 4.0

// The browser scrolls a control into the window as it gets the focus. It may then be hidden until
// Tab is let go, but the reader hasn't left it.
var has_just_moved = false

task notice_moves { window.on_focusin(_ => settle()) }

action settle() {
  restart if running

  @has_just_moved = true
  _ = await Window.next_frame()
  @has_just_moved = false
}

pub action drop_if_out_of_sight() {
  restart if running

  is_arriving = @has_just_moved

  // A pinned control is put away when its passage is drawn as no longer current.
  await next_draw()
  control = document.active_element else return

  // The page and its passages can have the focus too, but no key works them.
  if control.matches("body, section") { return }
  if is_in_sight(control) or (is_arriving and is_in_window(control)) { return }
  control.blur()
}

fn is_in_window(control: Element) -> Bool {
  box = control.get_bounding_client_rect()
  box.bottom > 0.0 and box.top < F64(Window.size().1)
}

// A control that's in sight is one that could be clicked. That leaves out whatever is off the
// window, behind the slate or a pinned bar, or faded away.
fn is_in_sight(control: Element) -> Bool {
  box = control.get_bounding_client_rect()
  [box.top + sliver, box.top + box.height / 2.0, box.bottom - sliver].any(
    y => control.contains(document.element_from_point(box.left + box.width / 2.0, y))
  )
}
