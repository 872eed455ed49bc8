import ./gauges { Gauges }
import ./play
import ./stage { Stage }
import ./toolbar { Toolbar }

view Page() {
  <main class="light">
    <Stage/>
    <header>
      <h1>"Shake Off " <span>"the Winter"</span></h1>
    </header>
    <p class="panel speech" role="status">{play.words}</p>
    <Gauges tally={play.tally}/>
    <Toolbar/>
  </main>
}
