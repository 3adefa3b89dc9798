// Windows of many sizes, for the tests of the layout.
import test_tabs { BoundingBox, BrowserTab, open_blank_tab }

pub fn open(address: Str, width: Int, height: Int, has_touch: Bool = true) -> BrowserTab {
  tab = open_blank_tab()
  if has_touch { tab.add_touch_screen() }
  tab.resize(width, height)
  tab.visit(address)
  tab
}

pub fn whole(width: Int, height: Int) -> BoundingBox {
  BoundingBox { x: 0.0, y: 0.0, width: F64(width), height: F64(height) }
}

pub fn bottom(box: BoundingBox) -> F64 { box.y + box.height }

// The browser scrolls by whole pixels, and so may leave a box out by part of one.
pub fn is_within(inner: BoundingBox, outer: BoundingBox) -> Bool {
  inner.x > outer.x - 0.5
    and inner.y > outer.y - 0.5
    and inner.x + inner.width < outer.x + outer.width + 0.5
    and bottom(inner) < bottom(outer) + 0.5
}
