// The canvas, and the loop that keeps it painted.
import browser
import ./frames
import ./keeper
import ./picture/camera { Camera }
import ./picture/pace { Pace }
import ./picture/scene { Painter }
import ./play
import ./rules/geometry { xy }
import ./rules/strokes { Spot }
import ./shown
import ./zoom

pub view Stage() {
  <canvas
    role="img"
    aria-label="A huge, shaggy monster"
    class.enlarged={zoom.is_enlarged}
    on.mount={await animate(element)}
    on.pointerdown={if is_for_him(event) { play.press(event.id, spot(event)) }}
    on.pointermove={play.move(event.id, spot(event))}
    on.pointerup={play.release(event.id)}
    on.pointercancel={play.leave(event.id)}
    on.pointerleave={play.leave(event.id)}
    on.contextmenu.prevent={}
  ></canvas>
}

// While the page is enlarged, any finger may be the first of a pinch. A pen moves the view too.
fn is_for_him(event: PointerEvent) -> Bool {
  event.button == 0 and not (zoom.is_enlarged and (event.touch or event.pen))
}

fn spot(event: PointerEvent) -> Spot {
  pixel = xy(event.x, event.y)
  Spot { pixel, in_view: Camera(event.width, event.height).on_stage(pixel) }
}

fn animate(canvas: HTMLCanvasElement) {
  pen = canvas.get_context("2d") else return
  var painter = Painter(pen, keeper.world)
  var pace = Pace()
  var last_frame = await Window.next_frame()
  loop {
    now = await Window.next_frame()
    seconds = (now - last_frame) / 1000.0
    last_frame = now
    camera = Camera(F64(canvas.client_width), F64(canvas.client_height))
    frames.pass_time(seconds, camera.headroom)
    pace.record(seconds)

    sharpness = min(window.device_pixel_ratio, pace.most_sharpness)
    painter.draw(keeper.world, camera, sharpness, play.is_peeking)
    if play.hand_on_stage(keeper.world) is some(hand) {
      painter.draw_tool(play.tool.picture(next_bow: shown.boxed.first()), hand, play.is_pressing)
    }
  }
}
