// Steps that the page tests share.
import test_tabs { BrowserTab, open_tab, wait }
import ../game { Atlas }

// Opens a reef, and waits until its dive has just begun. The frames are few, so tests are quick.
pub fn dive_into(title: Str) -> BrowserTab {
  tab = open_tab("/")
  tab.resize(900, 560)
  tab.set_frame_rate(10)
  tab.click("Dive into {title}")
  wait(1400ms)
  tab
}

// Makes Uncharted the reef with this number.
pub data FixedAtlas { number: Int }

pub FixedAtlas is Atlas {
  fn pick_reef(self) -> Int { @number }
}
