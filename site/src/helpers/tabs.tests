// How a page test opens the page, and gets to the screen that it's about.
import test_tabs { BrowserTab, open_blank_tab }
import ./steps { stroke }

// A low frame rate makes the tests quick, and doesn't change what happens. Tabs share their storage
// unless they name different browsers.
pub fn open_page(address: Str = "/", browser: Str = "tab", is_phone: Bool = false) -> BrowserTab {
  tab = open_blank_tab(browser: browser)
  if is_phone {
    tab.add_touch_screen()
    tab.resize(390, 800)
  }

  tab.visit(address)
  tab.set_frame_rate(5)
  tab
}

// This window shows exactly the whole sea.
pub fn start_job(title: Str = "Tern Cay") -> BrowserTab {
  tab = open_page()
  tab.resize(1024, 648)
  tab.click("Start {title}")
  tab
}

pub fn start_on_phone() -> BrowserTab {
  tab = open_page(is_phone: true)
  tab.tap("Start Tern Cay")
  tab
}

pub fn open_board(is_phone: Bool = false) -> BrowserTab {
  tab = open_page(is_phone: is_phone)
  if is_phone { tab.tap("Draw a job") } else { tab.click("Draw a job") }
  tab
}

pub fn draw_long_bar(name: Str = "Long Bar") -> BrowserTab {
  tab = open_board()
  stroke(tab, [(600, 360), (1000, 360)])
  tab.type("Name", name)
  tab
}
