// What a child does with the page, and reads from it.
import test_tabs { BrowserTab, css, open_tab, wait }

pub const stage = css("canvas")

// Frames are slow to draw without a GPU. At four a second, the simulation still keeps up.
pub fn open_page() -> BrowserTab { set_up(open_tab("/")) }

pub fn set_up(tab: BrowserTab) -> BrowserTab {
  tab.set_frame_rate(4)
  wait(500ms)
  tab
}

// The number that each match begins with.
pub fn numbers(tab: BrowserTab, selector: Str) -> List<Int> {
  tab.texts(css(selector)).map(text => {
    text.replace("%", "").cut(' ').0.to_int() else panic("there's no number there")
  })
}

pub fn locks(tab: BrowserTab) -> Int { numbers(tab, ".locks")[0] }

pub fn icicles(tab: BrowserTab) -> Int { numbers(tab, ".icicles")[0] }

pub fn load(tab: BrowserTab) -> Int { numbers(tab, ".gauges .meter .number")[0] }
