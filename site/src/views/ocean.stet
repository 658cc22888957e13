// The layers that every chart shares. Their paths are worked out once, however many charts show.
import ../drawing/chart
import ../drawing/shapes { point_list }
import ../state/clock
import ../state/settings
import ../world/voyages { Port, Storm }

live terrain = chart.terrain(settings.ocean)
live forecast_hour = chart.forecast_hour(clock.hour)
live bands = chart.wave_bands(settings.sea, clock.hour)
live closed = chart.closed_cells(settings.sea, @forecast_hour)
live closed_by_margin = chart.margin_cells(settings.sea, @forecast_hour)
live wind = chart.wind_arrows(settings.sea, @forecast_hour)

// Draws the fills that the charts refer to by id.
pub view Patterns() {
  <svg class="patterns" aria-hidden="true">
    <pattern
      id="hatch"
      width="10"
      height="10"
      patternUnits="userSpaceOnUse"
      patternTransform="rotate(45)"
    >
      <rect class="hatch-ground" width="10" height="10"/>
      <rect class="hatch-line" width="3" height="10"/>
    </pattern>
    <pattern id="dots" width="20" height="20" patternUnits="userSpaceOnUse">
      <rect class="dots-ground" width="20" height="20"/>
      <circle class="dot" cx="10" cy="10" r="3.5"/>
    </pattern>
    <pattern
      id="cells"
      width={chart.cell_size}
      height={chart.cell_size}
      patternUnits="userSpaceOnUse"
    >
      <path class="cell-edge" d="M0,{chart.cell_size}V0H{chart.cell_size}"/>
    </pattern>
  </svg>
}

pub view Waters() {
  <rect class="water" width={chart.width} height={chart.height}/>
  for i, band in @bands key i { <path class="band waves-{chart.wave_levels[i]}" d={band}/> }
  <path class="closed" d={@closed}/>
  <path class="margin-closed" d={@closed_by_margin}/>
}

pub view Land() {
  <path class="shallows" d={@terrain.shallows}/>
  <path class="coast" d={@terrain.coast}/>
  <path class="hills" d={@terrain.hills}/>
}

// The whole scene, with the details that only the large chart has room for.
pub view Scenery() {
  <Waters/>
  <rect class="cells" width={chart.width} height={chart.height}/>
  <path class="wind" d={@wind}/>
  <Land/>
  for storm in settings.ocean.storms key storm.name { <StormTrack storm={storm}/> }
  <Harbor port={settings.ocean.start}/>
  <Harbor port={settings.ocean.goal}/>
}

view StormTrack(storm: Storm) {
  live hours_late = F64(settings.timing.hours_late)
  live track = List.filled_by(29, i => chart.storm_place(storm, F64(i * 6) - @hours_late))
  live eye = chart.storm_place(storm, clock.hour - @hours_late)

  <polyline class="storm-track" points={point_list(@track)}/>
  <g class="storm" transform="translate({@eye.text()})">
    <g transform="rotate({(clock.hour * -12.0).round()})">
      <circle r="7"/>
      <path d="M-7,0C-7,-10 -1,-16 9,-17M7,0C7,10 1,16 -9,17"/>
    </g>
    <text y="42">{storm.name}</text>
  </g>
}

view Harbor(port: Port) {
  roads = chart.middle_of(port.roads)
  town = chart.place(port.town.0, port.town.1)
  name_offset = if town.y < roads.y { -16.0 } else { 46.0 }

  <g class="harbor">
    <line x1={town.x} y1={town.y} x2={roads.x} y2={roads.y}/>
    <rect x={town.x - 5.0} y={town.y - 5.0} width="10" height="10"/>
    <circle cx={roads.x} cy={roads.y} r="9"/>
    <text x={town.toward(roads, 0.3).x} y={town.y + name_offset}>{port.name}</text>
  </g>
}

pub view Legend() {
  <div class="legend">
    <span class="scale" role="img" aria-label="Lighter water has higher waves, from 2 to 9 meters">
      "Waves"
      for meters in chart.wave_levels { <span class="waves-{meters}">"{meters}"</span> }
      "m"
    </span>
    <span><span class="closed-key"></span>"Over the {settings.limit} m limit"</span>
    if settings.margin > 0 {
      <span>
        <span class="margin-key"></span>
        "Closed only by the {settings.margin} h storm margin"
      </span>
    }
    <span>"→ Strong wind"</span>
    <span>"○ Start of each day"</span>
    <span>"◆ Ship waits"</span>
  </div>
}
