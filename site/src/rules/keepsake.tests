import random
import ./body { Part }
import ./chance { scatter }
import ./geometry { from_angle, xy }
import ./grooming { Movement }
import ./samples { one_stroke }
import ./world { World }

fn reloaded(text: Str) -> World { World(3, saved: text) }

test "after any play, a reload gives back his hairstyle and bows, in a fresh winter" {
  set_time_limit(120s)
  first = World(3)
  var world = copy first, rng = random.new(each(0..40))
  for _ in 0..400 {
    from = xy(0.0, -400.0) + scatter(edit rng, 400.0)
    movement = Movement { from, to: from + scatter(edit rng, 300.0) }
    match rng.below(8) {
      0 => world.bounce()
      1 => world.groom(:comb, movement, one_stroke)
      2 => world.groom(:hand, movement, one_stroke)
      3 => world.tap_bow(from)
      else => {}
    }

    world.advance()
  }

  back = reloaded(world.keepsake().write())
  expect back.bows == world.bows and back.thaw.percent() == 0 and back.monster.coat.snow() > 10_000
  for i, strand in back.monster.coat.strands {
    expect strand.lie == world.monster.coat.strands[i].lie
    expect strand.root == first.monster.coat.strands[i].root
    expect strand.length == first.monster.coat.strands[i].length
  }
}

test "fur that has been combed round a thousand times is kept" {
  var world = World(3)
  for step in 0..3_000 {
    reach = from_angle(F64(step) * 2.1) * 60.0
    world.groom(
      :comb,
      Movement { from: Part.tummy.center - reach, to: Part.tummy.center + reach },
      one_stroke,
    )
  }

  expect world.keepsake().hairstyle.any(lie => lie.angle > 6_000.0)
  expect reloaded(world.keepsake().write()).keepsake() == world.keepsake()
}

const plain_lie = `{"angle":1.5,"curl":0.25}`

// A save as this version writes it. Each bow is on a strand, or in the box.
fn save_with(bows: [Int?], last_lie: Str = plain_lie, lies: Int = 418) -> Text {
  hairstyle = (List.filled(lies - 1, "{plain_lie}") + ["{last_lie}"]).join(",")
  all = bows.map(place => {
    `{"ribbon":"pink"` + (if place is some(strand) { ",\"strand\":{strand}" } else { "" }) + "}"
  })

  `{"hairstyle":[` + hairstyle + `],"bows":{"all":[` + all.join(",") + "]}}"
}

test "a sound save opens, with up to 12 bows and on any strand" {
  text = each(save_with([0, 417]), save_with(List.filled(12, none)))
  expect reloaded(text).keepsake().write() == text
}

test "with a damaged save, he opens as on a first visit" {
  sound = save_with([5, none])
  text = each(
    "",
    "null",
    "{sound[..sound.size - 1]}",
    "{sound[..sound.size / 2]}",
    save_with(List.filled(13, none)),
    save_with(List.filled(250_000, none)),
    save_with([none]),
    save_with([5, none, 5]),
    save_with([418, none]),
    save_with([-1, none]),
    sound.replace("pink", "plaid"),
    sound.replace("strand", "strund"),
    save_with([5, none], lies: 417),
    save_with([5, none], lies: 419),
    save_with([5, none], last_lie: `{"angle":"NaN","curl":0}`),
    save_with([5, none], last_lie: `{"angle":1e300,"curl":0}`),
    save_with([5, none], last_lie: `{"angle":0,"curl":40}`),
    save_with([5, none], last_lie: `{"angle":0,"curl":0,"length":900}`),
  )
  (back, first) = (reloaded(text), World(3))
  expect back.monster == first.monster and back.bows == first.bows
}
