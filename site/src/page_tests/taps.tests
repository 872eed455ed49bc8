// Telling a tap that slips from a stroke.
import random { Rng }
import test_tabs { BrowserTab }
import ../picture/camera { Camera }
import ../rules/body { Part }
import ../rules/geometry { Vector, xy }
import ../rules/grooming { Movement }
import ../rules/strokes { Stroke }
import ../rules/world { Groomer, World }
import ./helpers/readings { kept, locks, spring }
import ./helpers/twins { opened_world }
import ./helpers/visitor { Pointer, comb_part, drag, open_page, pixel }

with test_tabs

test "a tap that slips one pixel, or ten, doesn't use up Oops" {
  set_time_limit(120s)
  pointer = each(Pointer.mouse, Pointer.finger)
  tab = open_page()
  comb_part(tab, :head, :up)
  combed = kept(tab).hairstyle
  tab.click("Ruffle")
  drag(tab, [pixel(-300.0, -730.0), pixel(300.0, -730.0)])
  spoiled = kept(tab).hairstyle
  for x in [641.0, 650.0] {
    drag(tab, [xy(640.0, 450.0), xy(x, 450.0)], using: pointer)
    expect kept(tab).hairstyle == spoiled
  }

  tab.click("Oops")
  expect kept(tab).hairstyle == combed and combed != spoiled
}

test "a comb's tap that slips three pixels still splits a lock" {
  set_time_limit(120s)
  tab = open_page()
  coat = opened_world().monster.coat
  in_lock = coat.strands[coat.clumps()[0][0]].curve().outer
  (at, before) = (pixel(in_lock.x, in_lock.y), locks(tab))
  tab.click("Comb")
  drag(tab, [at, at + xy(3.0, 0.0)], using: each(Pointer.mouse, Pointer.finger))
  expect locks(tab) < before and tab.is_disabled("Oops")
}

test "eleven pixels are a stroke, even one at a time" {
  set_time_limit(120s)
  tab = open_page()
  drag(tab, [pixel(-300.0, -730.0), pixel(300.0, -730.0)])
  ruffled = kept(tab).hairstyle
  drag(
    tab,
    List.filled_by(12, i => xy(F64(640 + i), 450.0)),
    using: each(Pointer.mouse, Pointer.finger),
  )
  expect kept(tab).hairstyle != ruffled
  tab.click("Oops")
  expect kept(tab).hairstyle == ruffled
}

// A step of whole pixels, in any direction, whose length is in this range.
fn step_of(edit rng: Rng, shortest: F64, longest: F64) -> Vector {
  loop {
    step = xy(F64(rng.between(-40, 40)), F64(rng.between(-40, 40)))
    if shortest <= step.length() <= longest { return step }
  }
}

// The browser's sines differ from the tests' in their last digits.
fn lies_like(tab: BrowserTab, twin: World) -> Bool {
  shown = kept(tab).hairstyle
  for i, lie in twin.keepsake().hairstyle {
    if not (lie.angle.is_near(shown[i].angle, 1e-6) and lie.curl.is_near(shown[i].curl, 1e-6)) {
      return false
    }
  }

  true
}

test "in any window, a press is a still tap until it's over 10 pixels away, and then a stroke" {
  set_time_limit(240s)
  (width, height) = each((568, 260), (820, 1180))
  camera = Camera(F64(width), F64(height))
  tab = open_page()
  tab.resize(width, height)
  var twin = opened_world(), rng = random.new(width)
  for number in 0..24 {
    groomer: Groomer = if rng.below(2) == 0 { :comb } else { :hand }
    goes_further = rng.below(3) == 0

    // A test's finger takes eight moves to get anywhere, so the twin can only follow a mouse's
    // stroke.
    pointer = if goes_further or rng.below(2) == 0 { Pointer.mouse } else { Pointer.finger }
    middle = camera.view(1.0).place(Part.all[rng.below(4)].center)
    start = xy(middle.x.round(), middle.y.round())
    var path = [start] + List.filled_by(3, _ => start + step_of(edit rng, 1.0, 10.0))
    var meant: List<Vector> = [start, start]
    if goes_further {
      // Coming back doesn't make it a tap again.
      rest = [start + step_of(edit rng, 10.01, 12.0), start + step_of(edit rng, 1.0, 10.0)]
      path.extend(rest)
      meant.extend(rest)
    }

    tab.press(if groomer == :comb { "c" } else { "r" })
    drag(tab, path, using: pointer)
    for i in 1..meant.size {
      (from, to) = (camera.on_stage(meant[i - 1]), camera.on_stage(meant[i]))
      twin.groom(groomer, Movement { from, to }, Stroke { number })
    }

    if rng.below(4) == 0 {
      tab.press("z")
      twin.take_back()
    }

    expect lies_like(tab, twin) and tab.is_disabled("Oops") == not twin.can_take_back()
    expect locks(tab) == twin.monster.coat.clumps().size and spring(tab) == twin.thaw.percent()
  }
}
