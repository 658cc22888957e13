// The controls for the clock. The shelf has a button and a slider too.
import icons { Icon }
import ../rules/sea { forecast_hours }
import ../state/clock
import ../wording { day_and_time, days }

// `report` goes under the time, and `graph` over the slider, on the same scale.
pub view Timeline(report: view(), graph: view()) {
  <div class="timeline">
    <PlayButton class="icon play" aria-label={if clock.is_playing { "Pause" } else { "Play" }}/>
    <div class="moment">
      <span class="now">{day_and_time(clock.whole_hour)}</span>
      report()
    </div>
    <div class="week">
      graph()
      <HourSlider label="Hour"/>
      <div class="days" aria-hidden="true">
        for day in days { <span>{day}</span> }
      </div>
    </div>
  </div>
}

pub view PlayButton(children: view(), ...button) {
  <button ... on.click={clock.play_or_pause()}>
    <Icon name={if clock.is_playing { icons.pause } else { icons.play }}/>
    children()
  </button>
}

pub view HourSlider(label: Str) {
  <input
    type="range"
    aria-label={label}
    aria-valuetext={day_and_time(clock.whole_hour)}
    min="0"
    max={forecast_hours}
    value={clock.whole_hour}
    on.input={clock.show(value)}
  />
}
