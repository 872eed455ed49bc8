// The big buttons along the bottom.
import ./button { Button }
import ./play
import ./shown
import ./tools { Shape, Tool, bow_picture, outline_color, outline_width, spring_arrow, tool_for }

pub view Toolbar() {
  <div class="tools" role="group" aria-label="Things to do">
    for tool in Tool.all {
      <Button
        class.wished={shown.wish is some(wish) and tool_for(wish) == tool}
        aria-label={tool.label}
        aria-describedby={if tool == :bow { some("boxed") } else { none }}
        aria-pressed={play.tool == tool}
        on.press={play.pick_up(tool)}
      >
        <Picture shapes={tool.picture(next_bow: shown.boxed.first())}/>
        {tool.label}
        if tool == :bow { <span id="boxed">"{shown.boxed.size}"</span> }
        if tool == :bow and shown.gift is some(ribbon) {
          <span class="gift"><Picture shapes={bow_picture(ribbon)}/></span>
        }
      </Button>
    }
    <Button class="bounce" class.wished={shown.wish == :lose_ice} on.press={play.bounce()}>
      <Picture shapes={spring_arrow}/>"Bounce!"
    </Button>
  </div>
}

pub view Picture(shapes: [Shape]) {
  <svg
    viewBox="-50 -50 100 100"
    aria-hidden="true"
    stroke={outline_color}
    stroke-width={outline_width}
    stroke-linejoin="round"
  >
    for i, shape in shapes key i { <path d={shape.outline} fill={shape.color}/> }
  </svg>
}
