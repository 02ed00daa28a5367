// Ways to open a web in the Workshop, edit it and read it back, for the page tests.
import test_tabs { BrowserTab, css, open_tab }
import ./helpers { open_my_webs, open_shelf, win_corner_against_the_odds }
import ./samples { corner, won_corner }

pub const winch_field = "Winch, cm/s"
pub const par_field = "Par, s"

pub fn open_workshop(starter: Str) -> BrowserTab {
  tab = open_tab("/")
  tab.click("Workshop")
  tab.click(starter)
  tab
}

pub fn edit_corner(width: Int = 1280) -> BrowserTab {
  tab = open_my_webs([("Corner", corner)])
  tab.resize(width, 800)
  tab.click("Edit Corner")
  tab
}

// Corner, won by pressing BC at the start, so it has "Par 40 s · Best 39.5 s".
pub fn edit_won_corner() -> BrowserTab {
  tab = open_shelf([won_corner()])
  tab.click("Edit Corner")
  move_to_chromium(tab)
  tab
}

// Corner, won on the page in 37.04 s, so it has "Par 38 s · Best 37.0 s". That game is still open.
pub fn edit_corner_won_against_the_odds() -> BrowserTab {
  tab = edit_corner()
  tab.click("Play this web")
  win_corner_against_the_odds(tab)
  tab.click("Edit Corner")
  tab
}

// Unlike the simulated browser's, Chromium's fields have a caret and an undo of their own. A test
// moves there once it measures anything.
pub fn move_to_chromium(tab: BrowserTab) { expect tab.bounding_box("Title").width > 0.0 }

// Types over what's in a field, a key at a time, and stays there.
pub fn type_over(tab: BrowserTab, field: Str, text: Str) {
  tab.press_in(field, "ctrl+a")
  for key in text.chars { tab.press("{key}") }
}

pub fn faults_shown(tab: BrowserTab) -> List<Text> { tab.texts(css(".faults li")) }

// Each span's name, length and growth, from its row.
pub fn measures(tab: BrowserTab) -> List<Text> { tab.texts(css(".measure")) }
