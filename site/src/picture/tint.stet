// Colors that change with the season.
import ../rules/geometry { mix }

// The two colors are written as 0xRRGGBB, and `warmth` runs from 0 for winter's to 1 for spring's.
pub fn tint(winter: Int, spring: Int, warmth: F64) -> Text {
  channels = [16, 8, 0].map(shift => {
    mix(F64((winter >> shift) & 0xff), F64((spring >> shift) & 0xff), warmth).to_fixed(0)
  })

  "rgb({channels.join(" ")})"
}

expect tint(0x00ff10, 0x640030, 0.25) == "rgb(25 191 24)"
