// The big buttons along the bottom.
import ./play
import ./tools { Shape, Tool, outline_color, outline_width, spring_arrow }

pub view Toolbar() {
  <div class="tools" role="group" aria-label="Things to do">
    for tool in Tool.all {
      <button aria-pressed={play.tool == tool} on.click={play.pick_up(tool)}>
        <Picture shapes={tool.picture()}/>
        {tool.label}
      </button>
    }
    <button class="bounce" on.click={play.bounce()}>
      <Picture shapes={spring_arrow}/>"Bounce!"
    </button>
  </div>
}

view Picture(shapes: [Shape]) {
  <svg
    viewBox="-50 -50 100 100"
    aria-hidden="true"
    stroke={outline_color}
    stroke-width={outline_width}
    stroke-linejoin="round"
  >
    for i, shape in shapes key i { <path d={shape.outline} fill={shape.color}/> }
  </svg>
}
