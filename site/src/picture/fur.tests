import test_tabs { BrowserTab, TestColor }
import ../keeper
import ../page_tests/helpers/readings { color }
import ../page_tests/helpers/twins { opened_world }
import ../page_tests/helpers/visitor { open_page }
import ../rules/body { Part }
import ../rules/coat { Coat, tuft_width }
import ../rules/geometry { Frame, distance_to_segment }
import ../rules/world { World }

const bent = Curve {
  root: xy(0.0, 0.0),
  inner: xy(0.0, 30.0),
  outer: xy(18.0, 54.0),
  tip: xy(48.0, 54.0),
}

fn hairs_of(tuft: Tuft) -> List<Hair> { tuft.wisps.flat_map(wisp => wisp.hairs) }

fn all_hairs() -> List<Hair> {
  grow_tufts(World(keeper.seed).monster.coat.strands).flat_map(hairs_of)
}

// The point that's `share` of the way along a hair, as a canvas draws it.
fn along(guide: Guide, hair: Hair, share: F64) -> Vector {
  (start, bend, end) = guide.arc(hair)
  start.mix(bend, share).mix(bend.mix(end, share), share)
}

test "he has about 6,000 hairs" { expect 5_500 < all_hairs().size < 6_500 }

test "a hair in the middle of a tuft runs from its strand's root, past its middle, to its tip" {
  guide = Guide(bent, each(0..=wet_shades))
  hair = Hair { start: 0.0, end: 0.0, trim: 0.0, depth: 0.0 }
  expect along(guide, hair, 0.0) == bent.root and along(guide, hair, 1.0) == bent.tip

  // One arc stands for three links, so it rounds their corners. The strand's middle is at (9, 42).
  expect (along(guide, hair, 0.5) - xy(11.25, 39.75)).length() < 1e-9
}

test "every hair stays beside its strand, and moves and turns with it" {
  (shade, frame) =
    (each(0, wet_shades), Frame.turning_about(xy(90.0, -400.0), each(0.7, 3.0, -2.0)))
  Curve { root, inner, outer, tip } = bent
  moved = Curve {
    root: frame.place(root),
    inner: frame.place(inner),
    outer: frame.place(outer),
    tip: frame.place(tip),
  }

  for hair in all_hairs() {
    for i, joint in [root, inner, outer, tip] {
      point = along(Guide(bent, shade), hair, F64(i) / 3.0)
      expect (point - joint).length() < tuft_width * 1.5
      expect (along(Guide(moved, shade), hair, F64(i) / 3.0) - frame.place(point)).length() < 1e-9
    }
  }
}

// How far from the strand's tip its hairs end.
fn fan(hairs: [Hair], water: Size, is_in_lock: Bool) -> F64 {
  guide = Guide(bent, shade_of(Moisture { water }, is_in_lock))
  hairs.map(hair => (along(guide, hair, 1.0) - bent.tip).length()).max() else panic("he's bald")
}

test "dry hairs fan out, wet ones draw together, and a lock's close to a point" {
  hairs = all_hairs()
  dry = fan(hairs, water: 0, is_in_lock: false)
  expect dry > 25.0
  expect dry * 0.5 < fan(hairs, water: each(30, 500), is_in_lock: false) < dry * 0.6
  expect fan(hairs, water: each(0, 30), is_in_lock: true) < 1.5
}

// The guides of all his tufts, if just these strands were in locks.
fn guides(coat: Coat, is_in_lock: fn(Int) -> Bool) -> List<Guide> {
  List.filled_by(
    coat.strands.size,
    i => Guide(coat.strands[i].curve(), shade_of(coat.moisture[i], is_in_lock(i))),
  )
}

fn comes_near(tuft: Tuft, guide: Guide, spot: Vector) -> Bool {
  if (guide.bend - spot).length() > 100.0 { return false }
  for wisp in tuft.wisps {
    for hair in wisp.hairs {
      for step in 0..10 {
        (from, to) = (F64(step) / 10.0, F64(step + 1) / 10.0)
        reach = 1.5 + wisp.layer.width * 2.0 * to * (1.0 - from)
        if distance_to_segment(spot, along(guide, hair, from), along(guide, hair, to)) < reach {
          return true
        }
      }
    }
  }

  false
}

// Spots in the sky that a broad hair covers if the tufts follow `covering`, and that no hair comes
// near if they follow `missing`.
fn telling_spots(tufts: [Tuft], covering: [Guide], missing: [Guide]) -> List<Vector> {
  var spots = List<Vector>()
  for i, tuft in tufts {
    for wisp in tuft.wisps.filter(wisp => wisp.layer.width > 0.0) {
      spots += wisp.hairs.map(hair => along(covering[i], hair, 0.85))
    }
  }

  spots.retain(spot => spot.y < -450.0 and not Part.all.any(part => part.covers(spot)))
  for i, tuft in tufts { spots.retain(spot => not comes_near(tuft, missing[i], spot)) }
  spots
}

fn is_behind_flake(world: World, spot: Vector) -> Bool {
  world.snowfall.flakes.any(flake => (flake.at - spot).length() < 7.0)
}

fn is_behind_icicle(coat: Coat, spot: Vector) -> Bool {
  coat.clumps().filter(lock => coat.has_icicle(lock)).any(lock => {
    (spine, size) = (coat.spine_of(lock), F64(lock.sum(i => Int(coat.moisture[i].ice))).sqrt())
    (top, point) = (spine.tip - spine.heading * size, spine.tip + spine.heading * size * 1.8)
    distance_to_segment(spot, top, point) < 3.0 + size * 0.3
  })
}

fn is_furry(tab: BrowserTab, spot: Vector) -> Bool {
  seen = color(tab, spot.x, spot.y)
  seen.r > seen.g + 50 and seen.r > seen.b + 50
}

test "the page draws loose tufts open and locks closed" with test_tabs {
  set_time_limit(120s)
  tab = open_page()
  twin = opened_world()
  coat = twin.monster.coat
  tufts = grow_tufts(coat.strands)
  wanted = guides(coat, i => coat.locks.mates_of(i).size > 1)

  fanned = telling_spots(tufts, covering: wanted, missing: guides(coat, _ => true))
    .filter(spot => not is_behind_flake(twin, spot) and not is_behind_icicle(coat, spot))
  bare = telling_spots(tufts, covering: guides(coat, _ => false), missing: wanted)
  expect fanned.size >= 5 and fanned.all(spot => is_furry(tab, spot))
  expect bare.size >= 5 and not bare.any(spot => is_furry(tab, spot))
}

// Whether a pixel has the red, green and blue of a shade such as "hsl(20 80% 50%)".
fn is_shade(seen: TestColor, shade: Str) -> Bool {
  numbers =
    shade[4..shade.size - 1].replace("%", "").words().list().filter_map(word => word.to_float())
  [hue, saturation, lightness] = numbers else panic("that isn't a shade")
  swing = saturation / 100.0 * min(lightness, 100.0 - lightness)
  [(seen.r, 0.0), (seen.g, 8.0), (seen.b, 4.0)].all(((channel, offset)) => {
    turn = (offset + hue / 30.0).floor_mod(12.0)
    F64(channel)
      .is_near((lightness - swing * min(turn - 3.0, 9.0 - turn).clamp(-1.0, 1.0)) * 2.55, 1.0)
  })
}

test "the page draws a lock's tufts on their own strands" with test_tabs {
  set_time_limit(120s)
  tab = open_page()
  coat = opened_world().monster.coat
  tufts = grow_tufts(coat.strands)
  locked = coat.clumps().flat_map(lock => lock)
  shown = locked.count(strand => {
    guide = Guide(coat.strands[strand].curve(), wet_shades)
    tufts[strand].wisps.any(
      wisp => wisp.layer.width > 0.0 and wisp.hairs.any(hair => {
        spot = along(guide, hair, 0.25)
        is_shade(color(tab, spot.x, spot.y), wisp.shades[wet_shades])
      })
    )
  })

  // Drifts and other tufts hide about three quarters of them.
  expect shown > locked.size / 5
}
