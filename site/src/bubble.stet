// His speech. It shows a wish for as long as that stands, whatever he's saying.
import ./play
import ./speech { caption }
import ./toolbar { Picture }
import ./tools { Tool, spring_arrow, tool_for }

pub view Bubble() {
  <div class="panel speech" class.wishing={play.wish is not none}>
    <p role="status">{play.words}</p>
    if play.wish is some(wish) {
      <span class="wanted" role="img" aria-label={tool_for(wish)?.label else "Bounce"}>
        if tool_for(wish) is some(tool) {
          <Picture shapes={tool.picture()}/>
        } else {
          <Picture shapes={spring_arrow}/>
        }
      </span>
      <div
        class="progress"
        role="progressbar"
        aria-label="His wish"
        aria-valuenow={play.wish_percent}
      >
        <span class="bar"><span style.width="{play.wish_percent}%"></span></span>
        <small>{caption(wish)}</small>
      </div>
    }
  </div>
}
