import icons { Icon }
import ./gauges { Gauges, Meter }
import ./play
import ./stage { Stage }
import ./toolbar { Toolbar }

view Page() {
  <main class="light">
    <Stage/>
    <header>
      <h1>"Shake Off " <span>"the Winter"</span></h1>
      <Season/>
    </header>
    <p class="panel speech" role="status">{play.words}</p>
    <Gauges tally={play.tally}/>
    <Toolbar/>
  </main>
}

view Season() {
  if play.spring_percent < 100 {
    <div class="panel spring">
      <Meter label="Spring" icon={icons.flower_2} percent={play.spring_percent}/>
    </div>
  } else {
    <button class="again" on.click={play.bring_back_winter()}>
      <Icon name={icons.snowflake}/>"Snow again!"
    </button>
  }
}
