// What the page tests share.
import test_tabs { BrowserTab, css, open_tab }

pub fn open_lab(speed: Int, markings: Int, rate_a: Int, rate_b: Int) -> BrowserTab {
  tab = open_tab("/")
  tab.click("Lab")
  tab.type("Turns a second", "{speed}")
  tab.type("Markings", "{markings}")
  tab.type("Camera A's snapshots a second", "{rate_a}")
  tab.type("Camera B's snapshots a second", "{rate_b}")
  tab
}

// The angle by which a part of a drawing is turned.
pub fn degrees(tab: BrowserTab, selector: Str) -> F64 {
  transform = tab.attribute(css(selector), "transform") else panic("{selector} isn't turned")
  transform.replace("rotate(", "").replace(")", "").to_float() else panic("it has another form")
}

pub fn meters(tab: BrowserTab) -> List<Text> { tab.texts(css(".meter b")) }
