import test_tabs { BrowserTab, open_blank_tab }

pub fn on_a_phone() -> BrowserTab {
  tab = open_blank_tab()
  tab.add_touch_screen()
  tab.resize(360, 700)
  tab.visit("/")
  tab.set_frame_rate(4)
  tab
}
