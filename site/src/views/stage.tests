import test_tabs { BoundingBox, BrowserTab, css }
import ../player { turn_to }
import ../windows

with test_tabs

// Returns where the picture is.
fn expect_controls_to_fit(tab: BrowserTab, least_size: F64) -> BoundingBox {
  (stage, picture) = (tab.bounding_box(css(".stage")), tab.bounding_box(css(".picture")))
  parts = tab.bounding_boxes(css("h1, [role=tab], .picture, .doorway > *, .crank > *"))
  for at, part in parts {
    expect windows.is_within(part, stage)
    expect not parts[..at].any(other => other.overlaps(part))
  }

  expect not tab.overflows_horizontally(css("h1, .doorway > *"))
  expect tab.bounding_box("Turn the loop").width >= least_size
  for button in tab.bounding_boxes(css(".doorway button, .crank button")) {
    expect min(button.width, button.height) >= least_size
  }

  picture
}

test "in any window, the controls fit the picture's side, and it holds still as they come and go" {
  set_time_limit(120s)
  (has_touch, least_size) = each((true, 44.0), (false, 32.0))
  (tab, sizes) = (windows.open("/?case=senior-1", 1280, 800, has_touch), windows.sizes(12))
  var pictures = List<BoundingBox>()
  for (width, height) in sizes {
    tab.resize(width, height)
    pictures.push(expect_controls_to_fit(tab, least_size))
  }

  // Tilda has the longest name.
  tab.focus("Tilda's time")
  for (tick, buttons) in [(0, 3), (12, 1)] {
    turn_to(tab, tick)
    expect tab.count(css(".doorway button")) == buttons
    for at, (width, height) in sizes {
      tab.resize(width, height)
      expect expect_controls_to_fit(tab, least_size) == pictures[at]
    }
  }
}
