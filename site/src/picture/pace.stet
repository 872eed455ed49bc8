// Gives up some of a sharp screen's pixels if the device can't draw them in time.

// This allows for a device that saves power by showing 30 frames a second.
const slow_frame = 0.036
const patience = 20

pub type Pace { pub readonly most_sharpness: F64 = 2.0, slow_frames: Int = 0 }

pub fn Pace.new() -> Pace { Pace {} }

pub fn Pace.record(edit self, frame_seconds: F64) {
  @slow_frames = if frame_seconds > slow_frame {
    @slow_frames + 1
  } else {
    max(@slow_frames - 1, 0)
  }

  if @slow_frames == patience {
    @slow_frames = 0
    @most_sharpness = max(@most_sharpness - 0.5, 1.0)
  }
}

test "only a run of slow frames softens the picture, and never below the window's own pixels" {
  var pace = Pace()
  for frame in 0..600 {
    pace.record(if frame % 5 == 0 { 3.0 } else { 0.033 })
  }

  expect pace.most_sharpness == 2.0
  for _ in 0..20 { pace.record(0.05) }
  expect pace.most_sharpness == 1.5
  for _ in 0..600 { pace.record(0.05) }
  expect pace.most_sharpness == 1.0
}
