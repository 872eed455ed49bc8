// His speech. It shows a wish for as long as that stands, whatever he's saying.
import ./shown
import ./speech { caption }
import ./toolbar { Picture }
import ./tools { Tool, spring_arrow, tool_for }

pub view Bubble() {
  <div class="panel speech" class.wishing={shown.wish is not none}>
    <p role="status">{shown.words}</p>
    if shown.wish is some(wish) {
      <span class="wanted" role="img" aria-label={tool_for(wish)?.label else "Bounce"}>
        if tool_for(wish) is some(tool) {
          <Picture shapes={tool.picture()}/>
        } else {
          <Picture shapes={spring_arrow}/>
        }
      </span>
      <div
        class="progress"
        role="progressbar"
        aria-label="His wish"
        aria-valuenow={shown.wish_percent}
      >
        <span class="bar"><span style.width="{shown.wish_percent}%"></span></span>
        <small>{caption(wish)}</small>
      </div>
    }
  </div>
}
