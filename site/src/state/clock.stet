// The hour that every chart on the page shows.
import ../rules/sea { forecast_hours }

const hours_a_second = 12.0
const end = F64(forecast_hours)

pub var hour = 0.0
pub var is_playing = false

pub live whole_hour = @hour.floor().to_int_clamped(0, forecast_hours)

pub fn show(wanted: Int) {
  @is_playing = false
  @hour = F64(wanted)
}

pub fn play_or_pause() {
  if not @is_playing and @hour >= end { @hour = 0.0 }
  @is_playing = not @is_playing
}

task play {
  run while @is_playing

  var last_frame = await Window.next_frame()
  while @hour < end {
    now = await Window.next_frame()

    // A hidden tab gets no frames, so a long gap counts as a short one.
    seconds = min(now - last_frame, 250.0) / 1000.0
    last_frame = now
    @hour = min(@hour + seconds * hours_a_second, end)
  }

  @is_playing = false
}
