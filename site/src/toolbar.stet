// The big buttons along the bottom.
import ./button { Button }
import ./play
import ./tools { Shape, Tool, outline_color, outline_width, spring_arrow }

pub view Toolbar() {
  <div class="tools" role="group" aria-label="Things to do">
    for tool in Tool.all {
      <Button
        aria-label={tool.label}
        aria-describedby={if tool == :bow { some("boxed") } else { none }}
        aria-pressed={play.tool == tool}
        on.press={play.pick_up(tool)}
      >
        <Picture shapes={tool.picture(next_bow: play.boxed.first())}/>
        {tool.label}
        if tool == :bow { <span id="boxed">"{play.boxed.size}"</span> }
      </Button>
    }
    <Button class="bounce" on.press={play.bounce()}>
      <Picture shapes={spring_arrow}/>"Bounce!"
    </Button>
  </div>
}

view Picture(shapes: [Shape]) {
  <svg
    viewBox="-50 -50 100 100"
    aria-hidden="true"
    stroke={outline_color}
    stroke-width={outline_width}
    stroke-linejoin="round"
  >
    for i, shape in shapes key i { <path d={shape.outline} fill={shape.color}/> }
  </svg>
}
