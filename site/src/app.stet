import icons { Icon }
import widgets/tooltips { Tooltips }
import ./bubble { Bubble }
import ./button { Button }
import ./frames
import ./gauges { Gauges, Meter }
import ./help { Help }
import ./keeper
import ./keys
import ./play
import ./rules/world { World }
import ./shown
import ./sounds { Sound }
import ./speaker { Synthesizer }
import ./stage { Stage }
import ./toolbar { Toolbar }
import ./zoom { ZoomLimit }

with Sound = Synthesizer {}

// Only the child's own strokes ruffle or comb him.
claim never uses World.groom except [play.press, play.move, play.nudge]

// Only the child takes a stroke back.
claim never uses World.take_back except [play.take_back]
claim never uses play.take_back except [Extras, keys.press]

// Only the child bounces him, so every landing is theirs.
claim never uses World.bounce except [play.bounce]
claim never uses play.bounce except [Toolbar, keys.press]

// Only a tap of the Bow tool moves a bow.
claim never uses World.tap_bow except [play.press, play.tap_bow_from_hand]

// Only "Snow again!" takes spring back.
claim never uses World.bring_back_winter except [Season]

// Every sound goes by way of `sounds.make`, which minds the Sound button.
claim never uses Sound.play except [sounds.make]
claim never uses speaker.Speaker.envelope except [sounds.make]

// Nothing is saved but his hairstyle and bows.
claim never uses Storage except [keeper.load, keeper.store, keeper.erase]

// That reads the save first, in case another tab has changed it.
claim never uses keeper.store except [keeper.save_changes]

// Whatever else the child does to him goes by way of `keeper.act`, which catches up first.
claim never uses keeper.act_without_catching_up except [frames.pass_time, play.bring_back_winter]

// Nothing but another tab's save is taken up.
claim never uses World.take_up except [keeper.catch_up]

// Only a yes to the help's question replaces him, or erases what's saved.
claim never uses play.start_over except [help.Question]
claim never uses keeper.erase except [play.start_over]

view Page() {
  // No other button, key or finger makes a new monster, who wouldn't have his hairstyle or bows.
  claim never uses World.new except [keeper.world, play.start_over]

  <main
    class="light"
    on.keydown={keys.press(event)}
    on.keyup={speaker.wake()}
    on.pointerdown={speaker.wake()}
    on.pointerup={speaker.wake()}
  >
    <Stage/>
    <header>
      <h1>"Shake Off " <span>"the Winter"</span></h1>
      <Season/>
    </header>
    <Bubble/>
    <Gauges tally={shown.tally}/>
    <Toolbar/>
    <Extras/>
    <Tooltips/>
  </main>
}

view Season() {
  if shown.spring_percent < 100 {
    <div class="panel spring">
      <Meter label="Spring" icon={icons.flower_2} percent={shown.spring_percent}/>
    </div>
  } else {
    <Button class="wide-button" on.press={play.bring_back_winter()}>
      <Icon name={icons.snowflake}/>"Snow again!"
    </Button>
  }
}

view Extras() {
  var shows_help = false

  <div class="extras">
    <Button aria-label="Help" data-tip="How to play" on.press={@shows_help = true}>
      <Icon name={icons.circle_question_mark}/>
    </Button>
    <Button
      aria-label="Peek"
      data-tip="Peek at his strands"
      aria-pressed={play.is_peeking}
      on.press={play.toggle_peeking()}
    >
      <Icon name={icons.scan_eye}/>
    </Button>
    <Button
      aria-label="Sound"
      data-tip="Sound"
      aria-pressed={sounds.is_on}
      on.press={sounds.toggle()}
    >
      <Icon name={if sounds.is_on { icons.volume_2 } else { icons.volume_x }}/>
    </Button>
    // `disabled` would drop the focus as it's pressed.
    <Button
      aria-label="Oops"
      data-tip="Oops! Take back the last stroke"
      aria-disabled={not shown.can_take_back}
      on.press={play.take_back()}
    >
      <Icon name={icons.undo_2}/>
    </Button>
  </div>
  <ZoomLimit may_enlarge={@shows_help}/>
  if @shows_help { <Help on.close={@shows_help = false}/> }
}
