import test_tabs { css, open_tab }
import ./page_helpers { scroll_to }

with test_tabs

// The digits of a 12px font are about 9 pixels high.
test "on a phone, the numbers on the last chart's scale are large enough to read" {
  set_time_limit(120s)
  tab = open_tab("/")
  tab.resize(390, 760)
  scroll_to(tab, "coin", share: 0.3)
  expect tab.bounding_box(css("[data-writing='10']")).height >= 9.0
}

test "on a phone, no chart's label is faint, off the slate, or touching another" {
  set_time_limit(300s)
  tab = open_tab("/?seed={each(1864, 25, 1498, 3882)}")
  tab.resize(390, 760)
  var passages: List<Text> = ["ages", "coin"], faults = List<Text>()
  for age in ["lane", "streets", "stars"] {
    for part in ["walk", "dawn", "crowd", "piles", "gaps"] { passages.push("{age}-{part}") }
  }

  for passage in passages {
    scroll_to(tab, passage, share: 0.6)
    if tab.count(css(":is(.soft, .faint, .soft *, .faint *)[data-writing]")) > 0 {
      faults.push("{passage}: faint")
    }

    slate = tab.bounding_box(css(".slate"))
    labels = tab.bounding_boxes(css("[data-writing]"))
    for i, label in labels {
      (x, y) = (label.x - slate.x, label.y - slate.y)
      if min(x, y) < 0.0 or x + label.width > slate.width or y + label.height > slate.height {
        faults.push("{passage}: off the slate at {x}, {y}")
      }

      if labels[..i].any(other => other.overlaps(label)) {
        faults.push("{passage}: touching at {x}, {y}")
      }
    }
  }

  expect faults == []
}
