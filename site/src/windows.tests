// Windows of many sizes, for the tests of the layout.
import random
import test_tabs { BoundingBox, BrowserTab, open_blank_tab }

// The smallest windows, upright and sideways, and those on each side of a change of layout. The
// rest are drawn, with small ones the likeliest.
pub fn sizes(drawn: Int) -> List<(Int, Int)> {
  var rng = random.new(1)
  var all: List<(Int, Int)> = [
    (320, 553), (553, 553), (896, 897), (897, 898), (554, 553), (568, 280), (768, 280), (769, 280),
    (896, 280), (897, 280), (1025, 280), (1280, 800),
  ]

  for _ in 0..drawn {
    (width, height) = if rng.below(3) == 0 { (320, 553) } else { (568, 280) }
    all.push((width + rng.below(1 + rng.below(900)), height + rng.below(1 + rng.below(600))))
  }

  all
}

pub fn open(address: Str, width: Int, height: Int, has_touch: Bool = true) -> BrowserTab {
  tab = open_blank_tab()
  if has_touch { tab.add_touch_screen() }
  tab.resize(width, height)
  tab.visit(address)
  tab
}

pub fn whole(width: Int, height: Int) -> BoundingBox {
  BoundingBox { x: 0.0, y: 0.0, width: F64(width), height: F64(height) }
}

pub fn bottom(box: BoundingBox) -> F64 { box.y + box.height }

// The browser scrolls by whole pixels, and so may leave a box out by part of one.
pub fn is_within(inner: BoundingBox, outer: BoundingBox) -> Bool {
  inner.x > outer.x - 0.5
    and inner.y > outer.y - 0.5
    and inner.x + inner.width < outer.x + outer.width + 0.5
    and bottom(inner) < bottom(outer) + 0.5
}
