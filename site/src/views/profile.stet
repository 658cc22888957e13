// The waves that a ship meets through the week, and how it's doing at the hour that's shown.
import ../drawing/profile { height, height_of, steps }
import ../drawing/track { leg_at }
import ../rules/leg { Leg }
import ../rules/route { waves_met }
import ../rules/sea { forecast_hours }
import ../state/clock
import ../state/settings
import ../wording { highest_waves, knots, tenths }

pub view Profile(legs: [Leg]) {
  live waves = waves_met(settings.sea, legs)
  live limit = height_of(settings.sea.limit)

  <svg
    class="profile"
    viewBox="0 0 {forecast_hours} {height}"
    preserveAspectRatio="none"
    role="img"
    aria-label="The waves that the ship meets, up to {highest_waves(@waves)} meters"
  >
    <path class="waves" d={steps(@waves)}/>
    <line class="limit" x1="0" x2={forecast_hours} y1={@limit} y2={@limit}/>
    <line class="cursor" x1={clock.hour} x2={clock.hour} y1="0" y2={height}/>
  </svg>
}

pub view Report(legs: [Leg]) {
  live waves = waves_met(settings.sea, legs)

  <span class="report">
    if leg_at(legs, F64(clock.whole_hour)) is some(leg) {
      order = leg.course.order
      speed = if order is :wait { "Waiting" } else { "{knots(order)} kn" }
      "{speed} in {tenths(@waves[clock.whole_hour])} m waves"
    } else {
      "In port"
    }
  </span>
}
