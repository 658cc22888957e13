// The controls for the conditions.
import ../rules/sea { most_hours_off }
import ../state/settings
import ../world/conditions { Timing, highest_limit, lowest_limit, margin_step }
import ../world/voyages { Voyage }

pub view Settings() {
  <div class="settings">
    <label>
      "Voyage"
      <select value={settings.voyage} on.change={settings.set_voyage(value)}>
        for choice in Voyage.all { <option value={choice.name}>{choice.label}</option> }
      </select>
    </label>
    <label>
      "Storm"
      <select value={settings.timing} on.change={settings.set_timing(value)}>
        for choice in Timing.all { <option value={choice.name}>{choice.label}</option> }
      </select>
    </label>
    <label>
      "Storm margin"
      <select value={settings.margin} on.change={settings.set_margin(value)}>
        for hours in 0..=most_hours_off by margin_step {
          <option value={hours}>
            if hours == 0 { "None" } else { "{hours} hours" }
          </option>
        }
      </select>
    </label>
    <label>
      "Wave limit"
      <select value={settings.limit} on.change={settings.set_limit(value)}>
        for meters in lowest_limit..=highest_limit { <option value={meters}>"{meters} m"</option> }
      </select>
    </label>
  </div>
}
