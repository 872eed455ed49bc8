// What's in the air: falling snow, and whatever has come off him.
import browser
import ../rules/geometry { from_angle, mix, xy }
import ../rules/snowball { Snowball }
import ../rules/snowfall { Flake, cloud_height }
import ../rules/spray { Piece }
import ./camera { Camera }
import ./frost { ice_blue, snow_white, water_blue }
import ./pen { Pen, fill_circle, fill_oval, fill_polygon, noise }

// These flakes never land, so where each one is follows from the time. `thickness` is from 0 to 1.
pub fn draw_distant_snow(pen: Pen, camera: Camera, seconds: F64, view_lift: F64, thickness: F64) {
  span = camera.bottom_right() - camera.top_left()
  for flake in 0..(thickness * 240.0).to_int_clamped() {
    nearness = noise(flake, 1).powi(2)
    sway = (seconds * 0.9 + F64(flake)).sin_full_range() * 16.0
    x = (noise(flake, 2) * span.x + seconds * 14.0 + sway).floor_mod(span.x)
    y = (noise(flake, 3) * span.y + seconds * (40.0 + nearness * 75.0) + view_lift).floor_mod(
      span.y
    )
    fill_circle(pen, "#ffffffc0", camera.top_left() + xy(x, y), 1.6 + nearness * 4.0)
  }
}

pub fn draw_flakes(pen: Pen, flakes: [Flake]) {
  for flake in flakes {
    // A tall window shows where flakes begin, so they grow from nothing.
    growth = min((flake.at.y - cloud_height) / 80.0, 1.0)
    fill_circle(pen, snow_white, flake.at, F64(flake.snow).sqrt() * 0.36 * growth)
  }
}

// A snowball shrinks as it flies away from the child.
pub fn draw_snowballs(pen: Pen, snowballs: [Snowball]) {
  for snowball in snowballs {
    radius = mix(80.0, 32.0, snowball.progress().sqrt())
    fill_circle(pen, "#c5d8f7", snowball.at(), radius)
    fill_circle(pen, snow_white, snowball.at() - radius * 0.1, radius * 0.86)
  }
}

pub fn draw_spray(pen: Pen, pieces: [Piece]) {
  for Piece { form, radius, at, velocity, floor } in pieces {
    match form {
      :snow => fill_circle(pen, snow_white, at, radius)
      :water => {
        stretch = 1.0 + velocity.length() * 0.06
        fill_oval(
          pen,
          water_blue,
          at,
          radius * stretch,
          radius * 0.7,
          tilt: velocity.y.atan2(velocity.x),
        )
      }
      :ice => {
        long = from_angle(floor + at.y * 0.03) * radius * 2.4
        short = long.perpendicular() * 0.35
        fill_polygon(pen, ice_blue, [at + long, at + short, at - long * 0.5, at - short])
      }
    }
  }
}
