import test_tabs { css, open_tab }

with test_tabs

// A select doesn't report that it has cut its text, so this goes by a measurement. In Liberation
// Sans the words take 112 pixels, and the padding, the arrow and the border 31.
test "a card has room for all of “Floor 4, missed”" {
  set_time_limit(120s)
  tab = open_tab("/")
  tab.type("Sami's destination", "Floor 4, missed")
  for (width, height) in [(1280, 800), (1220, 800), (700, 1000), (360, 740), (320, 640)] {
    tab.resize(width, height)
    expect tab.bounding_box("Sami's destination").width >= 143.0
    expect not tab.overflows_horizontally(css("#card-sami"))
  }
}
