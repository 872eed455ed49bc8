// What a test reads from the page: its panels, its canvas and its save.
import test_tabs { BrowserTab, TestColor, css }
import ../../keeper { storage_key }
import ../../rules/body { Part }
import ../../rules/bows { Ribbon }
import ../../rules/geometry { Vector }
import ../../rules/keepsake { Keepsake }
import ../../rules/world { World }
import ./visitor { pixel, stage }

pub fn speech(tab: BrowserTab) -> Text { tab.texts(css(".speech p"))[0] }

// The number that each match begins with.
pub fn numbers(tab: BrowserTab, selector: Str) -> List<Int> {
  tab.texts(css(selector)).map(text => {
    text.replace("%", "").cut(' ').0.to_int() else panic("there's no number there")
  })
}

pub fn load(tab: BrowserTab) -> Int { numbers(tab, ".gauges .meter .number")[0] }

// The panel's figure for each part, from his head down.
pub fn part_loads(tab: BrowserTab) -> List<Int> { numbers(tab, ".parts .number") }

pub fn part_load(tab: BrowserTab, part: Part) -> Int {
  row = tab.texts(css(".parts li")).find_where(text => text.starts_with(part.label))
  part_loads(tab)[row else panic("the panel doesn't list it")]
}

pub fn locks(tab: BrowserTab) -> Int { numbers(tab, ".locks")[0] }

pub fn icicles(tab: BrowserTab) -> Int { numbers(tab, ".icicles")[0] }

pub fn spring(tab: BrowserTab) -> Int { numbers(tab, ".spring .number")[0] }

pub fn boxed(tab: BrowserTab) -> Int { numbers(tab, "#boxed")[0] }

// The buttons that are down.
pub fn pressed(tab: BrowserTab) -> List<Text> {
  ["Ruffle", "Comb", "Snowball", "Bow", "Peek", "Sound"]
    .filter(button => tab.attribute(button, "aria-pressed") == "true")
    .map(button => "{button}")
}

pub fn color(tab: BrowserTab, x: F64, y: F64) -> TestColor {
  tab.color_at(stage, pixel(x, y).x, pixel(x, y).y)
}

pub fn ribbon_at(tab: BrowserTab, at: Vector) -> Ribbon? {
  seen = color(tab, at.x, at.y)
  Ribbon.all.first_where(ribbon => ribbon.color == "#{seen.r.hex(2)}{seen.g.hex(2)}{seen.b.hex(2)}")
}

// Only the hairs of his bib are yellow.
pub fn yellow_spots(tab: BrowserTab, y: F64) -> Int {
  [-40.0, -20.0, 0.0, 20.0, 40.0].count(x => {
    spot = color(tab, x, y)
    spot.g > 130 and spot.g > spot.b + 50
  })
}

// The save as it's written, or none if there's none.
pub fn stored(tab: BrowserTab) -> Text? { tab.stored(:local, storage_key) }

// The hairstyle and bows that a reload would bring back.
pub fn kept(tab: BrowserTab) -> Keepsake {
  text = stored(tab) else return World(keeper.seed).keepsake()
  Keepsake.read(text) else panic("the save is damaged")
}
