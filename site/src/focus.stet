// Keys go to whatever has the focus, so that's kept in sight. A control that Tab reaches is brought
// into sight, and one that's scrolled out of sight gives up the focus.
import browser
import page
import ./reading
import ./script { Beat, Bookmark }
import ./showing { offer_id }

// Tab clears a control of the slate altogether, but it keeps the focus until none of it is seen.
type Sight = clear | partly_behind_slate | behind_slate | behind_bar_or_faded | off_window

// In pixels. So little of a control doesn't count as seeing it.
const sliver = 4.0

fn sight_of(control: Element) -> Sight {
  box = box_around(control)

  // What can be seen is what could be clicked.
  is_seen = [box.y + sliver, box.y + box.height / 2.0, box.y + box.height - sliver].any(
    y => control.contains(document.element_from_point(box.x + box.width / 2.0, y))
  )

  if box.overlaps(reading.box_of(".easel")) {
    if is_seen { :partly_behind_slate } else { :behind_slate }
  } else if is_seen {
    :clear
  } else if box.y + box.height > 0.0 and box.y < F64(Window.size().1) {
    :behind_bar_or_faded
  } else {
    :off_window
  }
}

fn box_around(control: Element) -> page.Rect {
  box = control.get_bounding_client_rect()
  page.Rect { x: box.left, y: box.top, width: box.width, height: box.height }
}

// For when Tab has reached a control in this passage. The browser only brings it into the window,
// where it may be behind the slate, or beside another passage's picture.
pub fn bring_into_sight(passage: Beat) {
  control = document.active_element else return
  here = reading.find_bookmark()
  if passage is :chapter(age, :walk) {
    // A walk's buttons are pinned, and are in sight for as long as it's being read.
    if here.beat != passage { reading.go_to(Bookmark.at(age, here.time(age))) }
  } else if passage is :chapter(age, :piles(measure)) {
    // So are a chart's controls, but its offer of a night scrolls with the report.
    showing.show_report(age, measure)
    if control.matches("#{offer_id(measure)}") { Window.scroll_into_view(offer_id(measure)) }
  } else if here.beat != passage or sight_of(control) is :partly_behind_slate | :behind_slate {
    box = box_around(control)
    reading.bring_to_line(box.y + box.height / 2.0)
  }
}

// The browser scrolls a control into the window as it gets the focus. It may then be hidden until
// Tab is let go, but the reader hasn't left it.
var has_just_moved = false

task notice_moves { window.on_focusin(_ => settle()) }

action settle() {
  restart if running

  @has_just_moved = true
  _ = await Window.next_frame()
  @has_just_moved = false
}

task drop_if_out_of_sight {
  restart on reading.scrolls

  is_arriving = @has_just_moved

  // A pinned control is put away when its passage is drawn as no longer current.
  await next_draw()
  control = document.active_element else return

  // The page and its passages can have the focus too, but no key works them.
  if control.matches("body, section") { return }
  keeps_focus = match sight_of(control) {
    :clear | :partly_behind_slate => true
    :behind_slate | :behind_bar_or_faded => is_arriving
    :off_window => false
  }

  if not keeps_focus { control.blur() }
}
