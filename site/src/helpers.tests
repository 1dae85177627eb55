import test_tabs { BoundingBox, BrowserTab, open_blank_tab }

pub fn on_a_phone() -> BrowserTab {
  tab = open_blank_tab()
  tab.add_touch_screen()
  tab.resize(360, 700)
  tab.visit("/")
  tab.set_frame_rate(4)
  tab
}

pub fn is_inside(part: BoundingBox, whole: BoundingBox) -> Bool {
  part.width > 0.0
    and part.height > 0.0
    and whole.x <= part.x
    and part.x + part.width <= whole.x + whole.width
    and whole.y <= part.y
    and part.y + part.height <= whole.y + whole.height
}

pub fn window_of(width: Int, height: Int) -> BoundingBox {
  BoundingBox { x: 0.0, y: 0.0, width: F64(width), height: F64(height) }
}

// These go from the smallest window up, and fall on both sides of each change of layout.
pub const windows: List<(Int, Int)> = [
  (360, 360), (360, 512), (360, 513), (360, 640), (420, 450), (481, 360), (481, 513), (543, 360),
  (544, 360), (544, 512), (640, 360), (641, 513), (768, 1024), (844, 390), (896, 513), (897, 512),
  (897, 513), (1057, 360), (1057, 513), (1280, 800), (2560, 360), (1920, 1080),
]
