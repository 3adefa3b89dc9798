// How far the loop has been turned.
import ./address
import ./desk

const ticks_a_second = 0.9

// The slider is at `tick`, and the picture is at `time`, which glides after it.
pub var tick = 0
pub var time = 0.0
pub var is_playing = false

pub fn turn_to(target: Int) {
  @is_playing = false
  @tick = target.clamp(0, desk.office.last_tick())
}

pub fn play_or_pause() {
  if not @is_playing and @tick == desk.office.last_tick() { @tick = 0 }
  if not @is_playing { @time = F64(@tick) }
  @is_playing = not @is_playing
}

pub fn replay() {
  turn_to(0)
  play_or_pause()
}

task rewind {
  restart on address.id

  turn_to(0)
  @time = 0.0
}

task animate {
  run while @is_playing or @time != F64(@tick)

  var last_frame = await Window.next_frame()
  loop {
    now = await Window.next_frame()

    // A hidden tab gets no frames, so a long gap counts as a short one.
    seconds = min(now - last_frame, 100.0) / 1000.0
    last_frame = now
    if @is_playing { play_on(seconds) } else { glide(seconds) }
  }
}

fn play_on(seconds: F64) {
  last = desk.office.last_tick()
  @time = min(@time + seconds * ticks_a_second, F64(last))
  @tick = @time.round().to_int_clamped(0, last)
  @is_playing = @time < F64(last)
}

// The further the picture is behind, the faster it catches up.
fn glide(seconds: F64) {
  gap = F64(@tick) - @time
  reach = seconds * (1.5 + 6.0 * gap.abs())
  if gap.abs() <= reach or Window.matches_media("(prefers-reduced-motion: reduce)") {
    @time = F64(@tick)
  } else {
    @time += gap.clamp(-reach, reach)
  }
}
