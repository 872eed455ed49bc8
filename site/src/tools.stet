// The things that a child can hold, and their pictures, which the buttons and the canvas share.
import ./rules/bows { Ribbon }
import ./rules/wish { Wish }
import ./rules/world { Groomer }

pub table Tool | label: Str | groomer: Groomer? {
  ruffle       | "Ruffle"   | :hand
  comb         | "Comb"     | :comb
  snowball     | "Snowball" | none
  bow          | "Bow"      | none
}

// The tool that he asks for. His ice takes none, but a bounce.
pub fn tool_for(wish: Wish) -> Tool? {
  if wish == :lose_ice { none } else { :comb }
}

// An outline is an SVG path, in a square from -50 to 50.
pub data Shape { color: Literal, outline: Literal }

pub const outline_color = "#26344f"
pub const outline_width = 4.5

// style.css marks a button in this color too.
pub const wish_color: Literal = "#fff35c"

const mitten = [
  Shape {
    color: "#7b6cf0",
    outline: "M-18 28C-24 18 -44 8 -40 -6C-37 -15 -26 -12 -20 -4C-26 -58 34 -56 30 -8C29 8 26 18 22 28Z",
  },
  Shape {
    color: "#ffffff",
    outline: "M-18 26H22Q27 26 27 31V39Q27 44 22 44H-18Q-23 44 -23 39V31Q-23 26 -18 26Z",
  },
  Shape { color: "#ffdf94", outline: "M5 8C-16 -6 -5 -22 5 -11C15 -22 26 -6 5 8Z" },
]

const comb = [
  Shape {
    color: "#ffd23f",
    outline: "M-45 -12Q-45 -30 0 -30Q45 -30 45 -12V24q-5 9 -10 0V-4h-6V24q-5 9 -10 0V-4h-6V24q-5 9 -10 0V-4h-6V24q-5 9 -10 0V-4h-6V24q-5 9 -10 0V-4h-6V24q-5 9 -10 0Z",
  },
]

const snowball = [
  Shape { color: "#c5d8f7", outline: "M-36 0a36 36 0 1 0 72 0a36 36 0 1 0 -72 0Z" },
  Shape { color: "#ffffff", outline: "M-28 22.6A36 36 0 1 1 26 -24.9C32 10 4 34 -28 22.6Z" },
  Shape { color: "#ffffff", outline: "M-19 -8q2 -10 12 -13M-8 8h1M7 -6h1" },
]

pub const spring_arrow = [
  Shape { color: "#ffffff", outline: "M0 -44L32 -8H14V14H-14V-8H-32Z" },
  Shape { color: "#7fd0c6", outline: "M-40 24Q0 42 40 24L43 34Q0 56 -43 34Z" },
]

pub const arrow = [Shape { color: wish_color, outline: "M46 0L8 34V14H-42V-14H8V-34Z" }]

// With no ribbon, it's the ghost of a bow, which hides none that he wears.
pub fn bow_picture(ribbon: Ribbon?) -> List<Shape> {
  color: Literal = ribbon?.color else "#ffffff50"
  [
    Shape { color, outline: "M0 0L-27 33L-15 31L-9 41L0 8L9 41L15 31L27 33Z" },
    Shape { color, outline: "M0 0C-56 -62 -60 48 0 0C56 -62 60 48 0 0Z" },
    Shape { color, outline: "M-12 0a12 13 0 1 0 24 0a12 13 0 1 0 -24 0Z" },
  ]
}

// The Bow tool shows the bow that's next out of the box.
pub fn Tool.picture(self, next_bow: Ribbon? = none) -> List<Shape> {
  match self {
    :ruffle => mitten
    :comb => comb
    :snowball => snowball
    :bow => bow_picture(next_bow)
  }
}
