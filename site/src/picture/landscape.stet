// The valley behind him, from winter at a `warmth` of 0 to spring at 1.
import browser
import ../rules/geometry { mix, xy }
import ./camera { Camera }
import ./pen { Pen, fill_circle, fill_oval, fill_polygon, noise, placed }
import ./props { draw_cottage, draw_fir, draw_flower }
import ./tint { tint }

pub fn draw_landscape(pen: Pen, camera: Camera, warmth: F64) {
  draw_sky(pen, camera, warmth)
  for peak in slots(camera, 330.0).sorted_by(peak => peak.floor_mod(2)) {
    draw_mountain(pen, peak, warmth)
  }

  draw_hill(pen, camera, tint(0xa3b0e6, 0x86c98f, greenness(warmth)), far_hill)
  for tree in slots(camera, 30.0) {
    x = (F64(tree) + noise(tree, 1)) * 30.0
    if noise(tree, 2) > 0.62 + (x * 0.008).sin() * 0.4 { continue }
    placed(
      pen,
      xy(x, far_hill(x) + 6.0 + noise(tree, 3) * 20.0),
      0.4 + noise(tree, 3) * 0.35,
      () => { draw_fir(pen, tint(0x566aae, 0x3f9470, warmth), warmth) },
    )
  }

  draw_hill(pen, camera, tint(0xbfcbf4, 0x9bd67c, greenness(warmth)), near_hill)
  draw_village(pen, camera, warmth)
  draw_hill(pen, camera, tint(0xdde6fc, 0x7fc85a, greenness(warmth)), meadow)
  draw_meadow(pen, camera, warmth)
}

// The snow lies until spring has really come.
fn greenness(warmth: F64) -> F64 { ((warmth - 0.48) * 2.2).clamp(0.0, 1.0) }

// Numbers the places that are in view along a row, so that each keeps its look in any window.
fn slots(camera: Camera, spacing: F64) -> List<Int> {
  last = (camera.bottom_right().x / spacing).to_int_clamped(0, 200) + 2
  List.filled_by(last * 2 + 1, i => i - last)
}

fn far_hill(x: F64) -> F64 {
  -235.0 + (x * 0.004 + 1.0).sin() * 30.0 + (x * 0.011).sin() * 8.0
}

fn near_hill(x: F64) -> F64 { -160.0 + (x * 0.0045 + 2.0).sin() * 24.0 }

fn meadow(x: F64) -> F64 { -76.0 - (x * 0.004).cos() * 18.0 }

fn draw_hill(pen: Pen, camera: Camera, color: Str, height_at: fn(F64) -> F64) {
  corner = camera.bottom_right()
  skyline = slots(camera, 24.0).map(slot => xy(F64(slot) * 24.0, height_at(F64(slot) * 24.0)))
  fill_polygon(pen, color, skyline + [corner + 2.0, xy(-corner.x - 2.0, corner.y + 2.0)])
}

pub fn high_sky(warmth: F64) -> Text { tint(0x1f2a63, 0x2f8fe0, warmth) }

fn draw_sky(pen: Pen, camera: Camera, warmth: F64) {
  corner = camera.top_left()
  sky = pen.create_linear_gradient(0, corner.y, 0, -220)
  sky.add_color_stop(0, high_sky(warmth))
  sky.add_color_stop(0.55, tint(0x5b5fae, 0x86cff7, warmth))
  sky.add_color_stop(1, tint(0xf0b0c0, 0xfff6cf, warmth))
  pen.fill_style = sky
  pen.fill_rect(corner.x, corner.y, -corner.x * 2.0, -corner.y)

  sun = xy(min(-corner.x * 0.75, 420.0), mix(-330.0, -730.0, warmth))
  for radius in [150.0, 115.0, 86.0] { fill_circle(pen, "#fff0b424", sun, radius) }
  fill_circle(pen, tint(0xffe3c2, 0xfff3a0, warmth), sun, 62.0)
}

fn draw_mountain(pen: Pen, number: Int, warmth: F64) {
  peak =
    xy((F64(number) + noise(number, 4) * 0.5) * 330.0 - 140.0, -370.0 - noise(number, 5) * 130.0)
  placed(pen, peak, 330.0, () => {
    fill_polygon(pen, tint(0x7a7fc4, 0x8db4dc, warmth), [xy(0.0, 0.0), xy(1.3, 1.0), xy(-1.3, 1.0)])
    placed(
      pen,
      xy(0.0, 0.0),
      mix(0.33, 0.17, warmth),
      () => fill_polygon(pen, tint(0xd3d3f7, 0xffffff, warmth), snowcap),
    )
    fill_polygon(pen, "#2a2f7a26", [
      xy(0.0, 0.0), xy(1.3, 1.0), xy(0.3, 1.0), xy(0.04, 0.45), xy(0.1, 0.25),
    ])
  })
}

const snowcap = [
  xy(0.0, 0.0), xy(1.3, 1.0), xy(0.7, 0.85), xy(0.35, 1.15), xy(-0.1, 0.8), xy(-0.6, 1.1),
  xy(-0.75, 0.85), xy(-1.3, 1.0),
]

// The cottages are tiny, to show how huge he is.
fn draw_village(pen: Pen, camera: Camera, warmth: F64) {
  for plot in slots(camera, 86.0) {
    // The plots behind his paws are left empty, so that those stand out.
    if plot is -5 | -4 | 3 | 4 { continue }
    x = (F64(plot) + noise(plot, 6) * 0.2) * 86.0
    placed(
      pen,
      xy(x, near_hill(x) + 16.0 + noise(plot, 7) * 50.0),
      0.85 + noise(plot, 7) * 0.4,
      () => {
        if plot is -8..=-6 | 6 | 7 | -3 {
          draw_cottage(pen, plot, warmth)
        } else {
          draw_fir(pen, tint(0x35558c, 0x24805a, warmth), warmth)
        }
      },
    )
  }
}

// Patches of grass open in the snow one after another, and a flower comes up in each.
fn draw_meadow(pen: Pen, camera: Camera, warmth: F64) {
  rows = (camera.bottom_right().y / 46.0).to_int_clamped(0, 40) + 2
  for row in 0..rows {
    for column in slots(camera, 110.0) {
      patch = row * 97 + column
      growth = ((warmth - noise(patch, 8) * 0.85) * 9.0).clamp(0.0, 1.0)
      if growth == 0.0 { continue }
      at = xy(
        (F64(column) + noise(patch, 9)) * 110.0,
        (F64(row) + noise(patch, 10) * 0.8) * 46.0 - 44.0,
      )
      placed(pen, at, growth * (0.7 + F64(row) * 0.11), () => {
        fill_oval(pen, "#70bd52", xy(0.0, 0.0), 34.0, 8.0)
        draw_flower(pen, patch)
      })
    }
  }
}
