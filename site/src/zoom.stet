// The way back to the buttons, once the page has been enlarged.
import browser

// Some screens report their normal size as a hair over 1.
const largest_normal_scale = 1.01

// While it is, fingers on the picture move the view, and leave him alone.
pub var is_enlarged = false

task watch_scale {
  viewport = window.visual_viewport else return
  loop {
    @is_enlarged = viewport.scale > largest_normal_scale
    _ = await viewport.next_resize()
  }
}

// This makes most phones and tablets go back to normal size by themselves. Other browsers ignore
// it.
pub view ZoomLimit(may_enlarge: Bool) {
  <meta
    name="viewport"
    content="width=device-width, initial-scale=1, maximum-scale={if may_enlarge { 5 } else { 1 }}"
  />
}
