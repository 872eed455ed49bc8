import icons { Icon }
import widgets/tooltips { Tooltips }
import ./gauges { Gauges, Meter }
import ./help { Help }
import ./keys
import ./play
import ./rules/world { World }
import ./sounds
import ./stage { Stage }
import ./toolbar { Toolbar }

// Only the child's own strokes ruffle or comb him.
claim never uses World.ruffle except [play.press, play.move, play.nudge]
claim never uses World.comb except [play.press, play.move, play.nudge]

// Nothing is saved.
claim never uses Storage

view Page() {
  <main
    class="light"
    on.keydown={keys.press(event)}
    on.keyup={sounds.wake()}
    on.pointerdown={sounds.wake()}
    on.pointerup={sounds.wake()}
  >
    <Stage/>
    <header>
      <h1>"Shake Off " <span>"the Winter"</span></h1>
      <Season/>
    </header>
    <p class="panel speech" role="status">{play.words}</p>
    <Gauges tally={play.tally}/>
    <Toolbar/>
    <Extras/>
    <Tooltips/>
  </main>
}

view Season() {
  if play.spring_percent < 100 {
    <div class="panel spring">
      <Meter label="Spring" icon={icons.flower_2} percent={play.spring_percent}/>
    </div>
  } else {
    <button class="wide-button" on.click={play.bring_back_winter()}>
      <Icon name={icons.snowflake}/>"Snow again!"
    </button>
  }
}

view Extras() {
  var shows_help = false

  <div class="extras">
    <button aria-label="Help" data-tip="How to play" on.click={@shows_help = true}>
      <Icon name={icons.circle_question_mark}/>
    </button>
    <button
      aria-label="Peek"
      data-tip="Peek at his strands"
      aria-pressed={play.is_peeking}
      on.click={play.toggle_peeking()}
    >
      <Icon name={icons.scan_eye}/>
    </button>
    <button
      aria-label="Sound"
      data-tip="Sound"
      aria-pressed={sounds.is_on}
      on.click={sounds.toggle()}
    >
      <Icon name={if sounds.is_on { icons.volume_2 } else { icons.volume_x }}/>
    </button>
  </div>
  if @shows_help { <Help on.close={@shows_help = false}/> }
}
