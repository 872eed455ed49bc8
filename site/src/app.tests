import test_tabs { BrowserTab, TestColor, becomes_true, css, open_tab, wait }
import ./rules/body { Part }
import ./rules/geometry { xy }
import ./rules/grooming { Stroke }
import ./rules/tally { Tally }
import ./rules/world { World }
import ./visitor {
  Pointer, bounce_ice_off, bounce_to_the_top, bounce_twin_to_the_top, check_strands_shown, color,
  comb_part, drag, groom_all_over, hurry, icicles, load, locks, numbers, open_page, opened_world,
  part_loads, pixel, point, run_frames, speech, spring, stage, sweep, throw_snowballs, touch,
}

with test_tabs

test "an orange monster stands against a blue sky" {
  set_time_limit(120s)
  tab = open_page()

  // His left leg starts with no snow or ice on it.
  fur = color(tab, -112.0, -100.0)
  sky = tab.color_at(stage, 400.0, 30.0)
  expect fur.r > fur.b + 60 and sky.b > sky.r + 30
}

test "the gauges show what's on his coat" {
  set_time_limit(120s)
  coat = World(play.seed).monster.coat
  tab = open_tab("/")
  expect load(tab) == coat.snow() / 400
  expect tab.texts(css(".parts li")).sorted()
    == Part.all.map(part => "{part.label} {coat.snow_on(part) / 400}%").sorted()
  expect tab.texts(css(".first")) == ["Most snow: Head"]
  expect tab.has_text(css(".snowiest"), "Head")
  expect locks(tab) == coat.clumps().size
  expect icicles(tab) == coat.clumps().count(lock => lock.any(i => coat.moisture[i].ice >= 20))
}

fn is_laughing(tab: BrowserTab) -> Bool {
  mouth = color(tab, 0.0, -515.0)
  mouth.r > mouth.g + 40
}

test "ruffling makes him laugh and knocks off snow, and only the comb splits locks" {
  set_time_limit(120s)
  tab = open_page()
  (first_load, first_locks) = (load(tab), locks(tab))
  expect not is_laughing(tab)
  groom_all_over(tab)
  expect load(tab) < first_load and locks(tab) >= first_locks
  wait(500ms)
  expect is_laughing(tab)

  tab.click("Comb")
  expect tab.attribute("Comb", "aria-pressed") == "true"
  expect tab.attribute("Ruffle", "aria-pressed") == "false"
  groom_all_over(tab)
  expect locks(tab) == 0 and icicles(tab) == 0
}

test "the comb does nothing until it's pressed, or after it's let go" {
  set_time_limit(120s)
  tab = open_page()
  tab.click("Comb")
  before = locks(tab)
  sweep(tab)
  tab.pointer_down()
  tab.pointer_up()
  sweep(tab)
  expect locks(tab) >= before
}

test "two fingers on either side of him don't comb the fur between them" {
  set_time_limit(120s)
  tab = open_page()
  tab.click("Comb")
  before = locks(tab)
  (left, right) = (pixel(-600.0, -400.0), pixel(600.0, -400.0))
  Pointer.finger.press(tab, left)
  Pointer.second_finger.press(tab, right)
  Pointer.finger.move(tab, left + xy(0.0, 20.0))
  Pointer.second_finger.move(tab, right + xy(0.0, 20.0))
  tab.cancel_touch()
  Pointer.second_finger.press(tab, left)
  expect locks(tab) >= before

  Pointer.second_finger.move(tab, right)
  expect locks(tab) < before
}

test "two fingers each comb their own side of him, at the same time" {
  set_time_limit(120s)
  tab = open_page()
  tab.click("Comb")
  sides = [(Pointer.finger, -130.0), (Pointer.second_finger, 130.0)]
  for (finger, x) in sides { finger.press(tab, pixel(x, -860.0)) }
  for (finger, x) in sides {
    before = locks(tab)
    finger.move(tab, pixel(x, -100.0))
    expect locks(tab) < before
  }
}

test "bouncing cracks the ice and leaves the locks" {
  set_time_limit(120s)
  tab = open_page()
  expect icicles(tab) > 15
  tab.click("Bounce!")
  tab.click("Bounce!")
  wait(2s)

  // Two locks may become one meanwhile, so their count alone doesn't show that none has parted.
  var twin = opened_world()
  before = twin.monster.coat.clumps()
  for _ in 0..2 { twin.bounce() }
  for _ in 0..120 { twin.advance() }
  coat = twin.monster.coat
  expect before.all(lock => lock.all(strand => coat.locks.are_together(lock[0], strand)))
  expect icicles(tab) == 0 and locks(tab) == coat.clumps().size
}

test "snowballs on his right arm make him shake that first, and the drift there goes" {
  set_time_limit(120s)
  tab = open_page()
  expect color(tab, 290.0, -350.0).b < 150
  throw_snowballs(tab, 6, 290.0, -350.0)
  expect becomes_true(2s, () => speech(tab).starts_with("Uh-oh"))
  expect load(tab) == 100 and tab.texts(css(".first")) == ["Most snow: Right arm"]
  expect color(tab, 290.0, -350.0).b > 230

  expect becomes_true(2s, () => not speech(tab).starts_with("Uh-oh"))
  expect speech(tab) == "BRRRRR! Right arm first!"
  expect becomes_true(2s, () => speech(tab) == "Head!")
  wait(4s)
  expect load(tab) < 20 and color(tab, 290.0, -350.0).b < 150
}

fn is_grassy(tab: BrowserTab) -> Bool {
  ground = color(tab, 500.0, 20.0)
  ground.g > ground.b + 40
}

test "shaking brings spring, when he dries out, and he keeps his hairstyle if it snows again" {
  set_time_limit(300s)
  tab = open_page()
  expect spring(tab) == 0
  expect not is_grassy(tab)
  var shakes = 0
  while shakes < 5 and not tab.is_visible("Snow again!") {
    throw_snowballs(tab, 16, 0.0, -350.0)
    wait(6s)
    shakes += 1
  }

  // Each round puts 80,000 specks on him, and the winter has 300,000.
  expect shakes == 4
  expect becomes_true(40s, () => {
    (load(tab), locks(tab), icicles(tab)) == (0, 0, 0) and tab.is_visible("No snow to shake")
  })

  expect speech(tab).starts_with("We shook off the winter!")
  expect is_grassy(tab)

  comb_bib_up(tab)
  tab.click("Snow again!")
  wait(4s)
  expect spring(tab) == 0 and load(tab) > 0 and not is_grassy(tab)
  expect yellow_spots(tab, -180.0) == 0
}

test "the keys comb, throw and bounce" {
  set_time_limit(120s)
  tab = open_page()
  (first_load, first_locks) = (load(tab), locks(tab))
  tab.press("c")
  for _ in 0..8 { tab.press("right") }
  expect locks(tab) < first_locks

  for _ in 0..3 { tab.press("s") }
  wait(500ms)
  expect load(tab) > first_load + 30 and tab.attribute("Snowball", "aria-pressed") == "true"

  tab.press("b")
  expect speech(tab) == "Boing!"
}

test "a held arrow goes on combing" {
  set_time_limit(120s)
  tab = open_page()
  tab.press("c")
  tab.key_down("right")
  before = locks(tab)
  for _ in 0..8 { tab.key_repeat("right") }
  expect locks(tab) < before
}

test "the help opens and closes, and the keys rest meanwhile" {
  set_time_limit(120s)
  tab = open_page()
  tab.click("Help")
  expect tab.has_text(css("dialog"), "Pick up the comb")
  expect tab.has_text(css("dialog ul"), "Oops") and tab.has_text(css("dialog dl"), "Oops")
  tab.press("c")
  tab.click("Let’s play")
  expect tab.count(css("dialog")) == 0 and tab.attribute("Ruffle", "aria-pressed") == "true"
}

fn check_layout(tab: BrowserTab, width: Int, height: Int) {
  tab.resize(width, height)
  boxes = tab.bounding_boxes(css("h1, .panel, button"))
  for i, box in boxes {
    expect box.x >= 0.0 and box.x + box.width <= F64(width) and box.y + box.height <= F64(height)
    expect not boxes[..i].any(other => other.overlaps(box))
  }

  expect not tab.overflows_horizontally(css(".gauges, .speech p, .progress, button"))
  small = tab.bounding_boxes(css(".extras button"))
  expect small.size == 4 and small.all(box => (box.width, box.height) == (44.0, 44.0))
}

test "nothing overlaps or spills in a small, tall or short window" {
  set_time_limit(120s)
  tab = open_page()
  for (width, height) in [
    (320, 568), (820, 1100), (667, 375), (1024, 768), (700, 560), (480, 420), (568, 260),
  ] {
    check_layout(tab, width, height)
  }
}

// The smallest windows that README.md allows, and those on each side of a change of layout.
fn check_tight_windows(tab: BrowserTab) {
  for height in [260, 300, 360, 420, 460, 500, 501, 620, 750] {
    widest_tall = height * 6 / 5
    for width in [320, 371, 480, widest_tall, widest_tall + 1, 568, 700, 900, 901] {
      if width >= 568 or height >= 420 { check_layout(tab, width, height) }
    }
  }

  // In these, Oops only just fits in line with the other small buttons.
  for (width, height) in [(320, 470), (320, 524), (1032, 501)] { check_layout(tab, width, height) }
}

test "nothing overlaps in any window that's large enough, even with his longest sayings" {
  set_time_limit(600s)
  tab = open_page()
  check_tight_windows(tab)

  // His hints come only between wishes.
  hurry(tab, () => wait(20s))
  comb_part(tab, :tummy, :left)
  expect becomes_true(4s, () => speech(tab).starts_with("Throw snowballs"))
  check_tight_windows(tab)

  hurry(tab, () => {
    for _ in 0..64 { tab.press("s") }
    expect becomes_true(10s, () => speech(tab).starts_with("We shook off"))
  })

  expect tab.is_visible("Snow again!")
  check_tight_windows(tab)
}

test "nothing overlaps with his longest wish showing, in winter or in spring" {
  set_time_limit(600s)
  tab = open_page()
  comb_part(tab, :head, :up)
  wait(5s)
  comb_part(tab, :tummy, :left)
  hurry(tab, () => {
    bounce_ice_off(tab)
    expect becomes_true(6s, () => speech(tab) == "Will you comb my right arm to the right?")
  })

  check_tight_windows(tab)

  hurry(tab, () => {
    for _ in 0..64 { tab.press("s") }
    expect becomes_true(10s, () => speech(tab).starts_with("We shook off"))
  })

  expect tab.is_visible("Style right arm right")
  check_tight_windows(tab)
}

// Only the hairs of his bib are yellow.
fn yellow_spots(tab: BrowserTab, y: F64) -> Int {
  [-40.0, -20.0, 0.0, 20.0, 40.0].count(x => {
    spot = color(tab, x, y)
    spot.g > 130 and spot.g > spot.b + 50
  })
}

test "peeking hides his hairs, until it's pressed again" {
  set_time_limit(120s)
  tab = open_page()
  expect yellow_spots(tab, -240.0) >= 3
  tab.click("Peek")
  wait(250ms)
  expect yellow_spots(tab, -240.0) == 0
  tab.click("Peek")
  wait(250ms)
  expect yellow_spots(tab, -240.0) >= 3
}

fn comb_bib_up(tab: BrowserTab) {
  expect yellow_spots(tab, -180.0) >= 3
  tab.click("Comb")
  for x in [-50.0, 0.0, 50.0] { drag(tab, [pixel(x, -170.0), pixel(x, -400.0)]) }
}

test "his bib stays up once it's been combed up, even after a bounce" {
  set_time_limit(120s)
  tab = open_page()
  comb_bib_up(tab)
  tab.click("Bounce!")
  wait(3s)
  expect yellow_spots(tab, -180.0) == 0
}

test "the sound can be turned off" {
  set_time_limit(120s)
  tab = open_page()
  expect tab.attribute("Sound", "aria-pressed") == "true"
  tab.click("Sound")
  expect tab.attribute("Sound", "aria-pressed") == "false"
}

test "snow doesn't pile up while the tab is hidden" {
  set_time_limit(120s)
  tab = open_page()
  before = load(tab)
  tab.hide()
  wait(5m)
  tab.show()
  wait(250ms)
  expect (load(tab) - before).abs() <= 3 and spring(tab) == 0
}

test "pressing things at random breaks nothing" {
  set_time_limit(300s)
  open_page().run_random_steps(25)
}

test "icicles are drawn at the tips of frozen locks" {
  set_time_limit(120s)
  tab = open_page()
  coat = opened_world().monster.coat
  tips = coat.clumps().filter(lock => coat.has_icicle(lock)).map(lock => coat.spine_of(lock).tip)

  // The other tips have sky behind them, or his mane or an arm in front.
  on_bib = tips.filter(tip => tip.x.abs() < 150.0 and tip.y > -350.0)
  expect on_bib.size >= 3 and on_bib.all(tip => color(tab, tip.x, tip.y).b > 200)
}

test "a bar is as full as its number says" {
  set_time_limit(120s)
  tab = open_page()
  for gauge in [".gauges .meter", ".snowiest"] {
    fullness =
      tab.bounding_box(css("{gauge} .bar span")).width / tab.bounding_box(css("{gauge} .bar")).width
    expect (fullness * 100.0).is_near(F64(numbers(tab, "{gauge} .number")[0]), 0.5)
  }
}

test "he can be bounced while another finger is in his fur" {
  set_time_limit(120s)
  tab = open_page()
  Pointer.finger.press(tab, xy(640.0, 450.0))
  touch(tab, "Bounce!")
  expect speech(tab) == "Boing!"
}

fn pressed(tab: BrowserTab) -> List<Text> {
  ["Ruffle", "Comb", "Snowball", "Bow", "Peek", "Sound"]
    .filter(button => tab.attribute(button, "aria-pressed") == "true")
    .map(button => "{button}")
}

test "a tap works each button just once, whether or not a thumb is on the screen" {
  set_time_limit(120s)
  tab = open_page()
  if each(false, true) { Pointer.thumb.press(tab, xy(5.0, 400.0)) }
  expect tab.count(css("button")) == 9

  for button in ["Comb", "Peek", "Sound"] { touch(tab, button) }
  expect pressed(tab) == ["Comb", "Peek"]
  touch(tab, "Snowball")
  expect pressed(tab) == ["Snowball", "Peek"]
  touch(tab, "Bow")
  expect pressed(tab) == ["Bow", "Peek"]
  touch(tab, "Ruffle")
  expect pressed(tab) == ["Ruffle", "Peek"]

  // A finger that slides off a button hasn't tapped it.
  tab.finger_down("Comb", 20.0, 20.0, finger: 2)
  tab.finger_move("Comb", 20.0, -60.0, finger: 2)
  tab.finger_up(finger: 2)
  expect pressed(tab) == ["Ruffle", "Peek"]

  // One hop takes under a second, and two take more.
  touch(tab, "Bounce!")
  expect speech(tab) == "Boing!"
  wait(1s)
  expect speech(tab) != "Boing!"

  touch(tab, "Help")
  expect tab.count(css("dialog")) == 1
  touch(tab, "New monster")
  expect tab.count(css("dialog")) == 2
  touch(tab, "No, keep him")
  touch(tab, "Let’s play")
  expect tab.count(css("dialog")) == 0
}

test "the help opens at its beginning on a phone that's on its side" {
  set_time_limit(120s)
  tab = open_page()
  tab.resize(667, 375)
  tab.click("Help")
  expect tab.bounding_box(css("dialog h2")).y >= 0.0
}

test "in any window, the help opens with its title and its way out in sight" {
  set_time_limit(120s)
  tab = open_page()
  for (width, height) in [(1280, 800), (1366, 620), (320, 568), (820, 1100), (568, 260)] {
    tab.resize(width, height)
    tab.click("Help")
    sheet = tab.bounding_box(css("dialog"))
    for box in tab.bounding_boxes(css("dialog h2, dialog button")) {
      expect box.y >= sheet.y and box.y + box.height <= sheet.y + sheet.height
    }

    // A double tap on "New monster" mustn't answer yes.
    asking = tab.bounding_box("New monster")
    tab.click("New monster")
    expect not tab.bounding_box("Yes, start over").overlaps(asking)
    expect not tab.overflows_horizontally(css("dialog button"))
    tab.click("No, keep him")
    tab.click("Let’s play")
  }
}

fn white_spots_in_beard(tab: BrowserTab) -> Int {
  [-60.0, -45.0, -30.0, -15.0, 0.0, 15.0, 30.0, 45.0, 60.0].count(x => {
    spot = color(tab, x, -455.0)
    min(spot.r, spot.b) > 240
  })
}

test "a snowball on his nose ends up in his beard, and four more make him shake his head first" {
  set_time_limit(120s)
  tab = open_page()
  throw_snowballs(tab, 1, 600.0, -500.0)
  first_load = load(tab)
  wait(500ms)
  expect (load(tab) - first_load).abs() <= 1 and white_spots_in_beard(tab) <= 1

  throw_snowballs(tab, 1, 0.0, -575.0)
  wait(500ms)

  // Flakes land meanwhile, so he's compared with a twin that both snowballs missed.
  var twin = opened_world()
  for _ in 0..2 {
    twin.throw_snowball(xy(600.0, -500.0))
    for _ in 0..30 { twin.advance() }
  }

  shown = part_loads(tab)
  for i, (part, missed) in Tally(twin.monster.coat).loads {
    expect if part == :head { 12 <= shown[i] - missed <= 13 } else { shown[i] == missed }
  }

  expect white_spots_in_beard(tab) >= 6

  throw_snowballs(tab, 4, 0.0, -575.0)
  expect becomes_true(1s, () => speech(tab).starts_with("Uh-oh"))
  expect becomes_true(2s, () => speech(tab) == "BRRRRR! Head first!")
}

// Of 150 spots across his bib, how many are pale blue. His fur is yellow, and snow is white.
fn frosty_spots(tab: BrowserTab) -> Int {
  List
    .filled_by(150, i => color(tab, F64(i % 30) * 9.0 - 135.0, F64(i / 30) * 25.0 - 350.0))
    .count(spot => spot.b > 220 and spot.g > 220 and spot.r < 240)
}

test "combing every strand turns his icicles to frost, which two leaps crack off" {
  set_time_limit(120s)
  tab = open_page()
  tab.click("Comb")
  groom_all_over(tab)
  expect (locks(tab), icicles(tab)) == (0, 0)

  // Drops and shards are pale blue too, so each wait lets them fall past.
  wait(2s)
  expect speech(tab) == "Brr! Bounce me to get this frost off." and frosty_spots(tab) >= 5

  tab.click("Bounce!")
  tab.click("Bounce!")
  wait(2s)
  expect speech(tab).starts_with("Hello")
  wait(2s)
  expect frosty_spots(tab) == 0
}

test "combed bare as he winds up, he calms down and says so" {
  set_time_limit(120s)
  tab = open_page()
  throw_snowballs(tab, 8, 0.0, -335.0)
  expect becomes_true(1s, () => speech(tab).starts_with("Uh-oh"))
  tab.click("Comb")
  groom_all_over(tab)
  expect becomes_true(2s, () => not speech(tab).starts_with("Uh-oh"))
  expect speech(tab) == "Phew! That was close."
}

test "after time away, his shake brings spring nearer only once the child plays again" {
  set_time_limit(180s)
  tab = open_page()
  throw_snowballs(tab, 9, 0.0, -335.0)
  tab.hide()
  wait(15s)
  tab.show()
  wait(250ms)

  for key in ["t", "left", "t"] { tab.press(key) }
  for button in ["Ruffle", "Snowball", "Bow", "Comb", "Peek", "Sound", "Help", "Let’s play"] {
    tab.click(button)
  }

  tab.press("r")
  sweep(tab)
  point(tab, 0.0, -335.0)
  wait(2s)
  expect speech(tab) == "BRRRRR! Tummy first!" and spring(tab) == 0

  tab.press(each("s", "b", "left"))
  wait(1s)
  expect spring(tab) >= 4
}

// His horns and fur are warm colors, and the sky and the snow aren't.
fn is_warm(spot: TestColor) -> Bool { spot.r > spot.b + 20 }

// Whether any of him shows in a row of pixels, on one side of the middle of the usual window.
fn shows_in_row(tab: BrowserTab, y: F64, side: F64) -> Bool {
  List
    .filled_by(12, i => 640.0 + side * (110.0 + F64(i) * 8.0))
    .any(x => is_warm(tab.color_at(stage, x, y)))
}

test "both horns are in the window at the top of his third leap" {
  set_time_limit(120s)
  tab = open_page()
  bounce_to_the_top(tab)
  for side in [-1.0, 1.0] {
    expect not shows_in_row(tab, 0.0, side) and shows_in_row(tab, 50.0, side)
  }
}

test "he never reaches the top of a window as he leaps, even while he shakes his head" {
  set_time_limit(180s)
  (width, height) = each((1280, 800), (568, 260), (700, 560))
  tab = open_page()
  tab.resize(width, height)
  for _ in 0..8 { tab.press("up") }
  for _ in 0..8 { tab.press("s") }
  for _ in 0..11 {
    tab.press("b")
    wait(250ms)
    for step in -20..=20 {
      expect not is_warm(tab.color_at(stage, F64(width / 2 + step * height / 60), 0.0))
    }
  }

  expect speech(tab) == "BRRRRR! Head first!"
}

test "at the top of his third leap, a comb combs the fur that's under it" {
  set_time_limit(120s)
  tab = open_page()
  for button in ["Peek", "Comb"] { tab.click(button) }

  // The comb is already down as the view rises, which mustn't make a stroke of its own.
  Pointer.mouse.press(tab, pixel(-500.0, -400.0))
  bounce_to_the_top(tab)
  point(tab, 500.0, -400.0)
  wait(250ms)

  var twin = opened_world()
  bounce_twin_to_the_top(edit twin)
  expect twin.monster.bounce.height > 175.0 and twin.view_lift > 100.0
  y = -400.0 - twin.view_lift
  twin.comb(Stroke { from: xy(-500.0, y), to: xy(500.0, y) })
  run_frames(edit twin, 1)
  check_strands_shown(tab, twin)
}

test "a snowball that's thrown as the view moves lands on what's then under the finger" {
  set_time_limit(120s)
  tab = open_page()
  tab.click("Snowball")
  bounce_to_the_top(tab)
  wait(250ms)

  // He's back on the ground when it lands, with his left leg here.
  point(tab, -130.0, -80.0)
  if each("finger", "key") == "key" { tab.press("s") } else { tab.pointer_down() }
  wait(500ms)
  expect part_loads(tab)[4] == 12
}

test "no button or key but Oops loses a stroke, and none takes spring back" {
  set_time_limit(120s)
  tab = open_page()
  var twin = opened_world()
  tab.click("Comb")
  for number, y in [-400.0, -320.0, -240.0] {
    drag(tab, [pixel(-500.0, y), pixel(500.0, y)])
    twin.comb(Stroke { from: xy(-500.0, y), to: xy(500.0, y), gesture: :fingers(number) })
  }

  // Each is pressed twice, which turns it on and off. The last tool is the bow, so the arrows
  // stroke nothing.
  expect tab.count(css("button")) == 9
  for button in ["Peek", "Sound", "Ruffle", "Comb", "Snowball", "Bow", "Bounce!"] {
    for _ in 0..2 { tab.click(button) }
  }

  tab.click("Help")
  tab.click("Let’s play")
  tab.click("Help")
  tab.click("New monster")
  tab.click("No, keep him")
  tab.click("New monster")
  for _ in 0..2 { tab.press("escape") }
  expect tab.count(css("dialog")) == 0
  for command in keys.commands {
    for _ in 0..2 { tab.press(command.keys) }
  }

  twin.take_back()
  expect spring(tab) == twin.thaw.percent() and spring(tab) > 0
  for _ in 0..2 {
    twin.bounce()
    twin.throw_snowball(Part.tummy.center)
  }

  tab.click("Peek")
  wait(2s)
  run_frames(edit twin, 8)
  expect spring(tab) == twin.thaw.percent()
  check_strands_shown(tab, twin)
}

test "as the first flakes land on him, the panel marks no part until one shows 1%" {
  set_time_limit(120s)
  tab = open_page()
  tab.click("Comb")
  groom_all_over(tab)
  tab.set_frame_rate(20)
  while part_loads(tab).all(percent => percent == 0) {
    expect tab.texts(css(".first")) == ["No snow to shake"] and tab.count(css(".snowiest")) == 0
    wait(50ms)
  }

  expect tab.texts(css(".first")) == ["Most snow: Head"]
  expect tab.texts(css(".snowiest")) == ["Head 1%"]
}
