// The headings and speeds of whatever the main chart shows, as a table.
import fields
import extra/data_table { Query, column }
import ../rules/leg { Leg }
import ../rules/route { score_of, waves_met }
import ../rules/sea { forecast_hours }
import ../state/explorer
import ../state/on_chart
import ../state/settings
import ../wording { day_and_time, heading_text, highest_waves, knots, tenths }

data Stage {
  begins: Text,
  steer: Text,
  knots: Text,
  hours: Int,
  miles: Int,
  waves: Text,
  fuel: Text,
  roughness: Text,
}

Stage is fields.Fields

// No route has more stages than the week has hours.
const all_on_one_page = Query { page_size: forecast_hours }

fn stage_of(legs: [Leg]) -> Stage {
  (course, score) = (legs[0].course, score_of(legs))
  Stage {
    begins: day_and_time(course.hour),
    steer: heading_text(course.order),
    knots: knots(course.order),
    hours: score.hours,
    miles: legs.size * course.order.miles(),
    waves: highest_waves(waves_met(settings.sea, legs)),
    fuel: tenths(score.fuel),
    roughness: tenths(score.roughness),
  }
}

fn title() -> Text? {
  match on_chart.subject {
    :plot => "Your plot"
    :open_route(entry) => "Saved route {entry.letter.text}"
    :point_route => explorer.index_here.map(index => "Route {index + 1}")
  }
}

fn why_no_plan() -> Text {
  match on_chart.subject {
    :plot => "The plot isn't in port, so it has no plan."
    :open_route(_) => "It can't be sailed in these conditions, so it has no plan."
    :point_route => "There's no route to show yet."
  }
}

pub view PassagePlan() {
  live stages = (on_chart.route?.stages() else []).map(legs => stage_of(legs))
  live columns = [
    column("begins", "From", sortable: false),
    column("steer", "Steer", sortable: false),
    column("knots", "Knots", sortable: false, numeric: true),
    column("hours", "Hours", sortable: false),
    column("miles", "Miles", sortable: false),
    column("waves", "Highest waves (m)", sortable: false, numeric: true),
    column("fuel", "Fuel (t)", sortable: false, numeric: true),
    column("roughness", "Rough seas (pts)", sortable: false, numeric: true),
  ]
  live table = data_table.table(@stages, stage => stage.begins, @columns, all_on_one_page)

  if title() is some(name) { <h2 class="plan-title">{name}</h2> }
  <data_table.Table table={@table} label="Passage plan" empty={why_no_plan()} cards={false}/>
}
