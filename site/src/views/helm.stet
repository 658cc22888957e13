// The panel beside the chart: the triangle, and the route that's chosen or open.
import icons { Icon }
import ../drawing/track { tint }
import ../rules/plot { attempt }
import ../rules/route { Route, waves_met }
import ../state/explorer
import ../state/kept_plots
import ../state/on_chart
import ../state/opened
import ../state/saved
import ../state/settings
import ../stored/logbook { Entry }
import ../wording { day_and_time, highest_waves }
import ./figures { Figures }
import ./leeway { AtWorst, SafeRange }
import ./triangle { Triangle }
import ./unstored { UnstoredPlot }
import ./verdicts { Beaten, Refusal, rival_of }

pub view Helm() {
  <section class="panel helm" aria-label="Balance">
    <p class="hint">
      "Drag the point toward what matters. Each patch is one route, and lights up once it's sure to be best."
    </p>
    <Triangle/>
    <Progress/>
    <div class="choice" id="choice" role="group" aria-label="Chosen route" tabindex="-1">
      if explorer.has_failed {
        <p class="waiting" role="alert">
          "The search couldn't be loaded. Reload the page to try again."
        </p>
      }
      if on_chart.subject is :open_route(entry) {
        <OpenRoute entry={entry} route={on_chart.route}/>
      } else if on_chart.route is some(route) {
        <Choice route={route} number={(explorer.index_here else 0) + 1}/>
      } else if not explorer.has_failed {
        <p class="waiting" role="status">{why_no_route()}</p>
      }
    </div>
  </section>
}

fn why_no_route() -> Text {
  if not explorer.atlas.has_no_route() { return "Reading the forecast…" }
  if settings.margin > 0 {
    return "No route gets there this week within the ship's wave limit in every timing. Try a smaller margin or a higher limit."
  }

  "No route gets there this week within the ship's wave limit. Try a higher one."
}

view Progress() {
  live found = explorer.atlas.findings.size.with_noun("route", "routes")
  live percent = (explorer.atlas.settled_area() * 100.0).floor().to_int_clamped(0, 99)

  <div class="progress">
    <span>"{@found} found · {if explorer.is_all_charted { 100 } else { @percent }}% charted"</span>
    <button
      class="small"
      disabled={explorer.route_here is none or explorer.is_all_charted or explorer.has_failed}
      on.click={explorer.start_or_stop_charting()}
    >
      if explorer.is_charting_all { "Stop charting" } else { "Chart the rest" }
    </button>
  </div>
}

view Choice(route: Route, number: Int) {
  <header>
    <span class="swatch" style.background-color="{tint(route)}"></span>
    <h2>"Route {number}"</h2>
    <span class="verdict" class.searching={explorer.is_searching_here}>{verdict()}</span>
  </header>
  <Particulars route={route}/>
  <SaveButton route={route}/>
}

view OpenRoute(entry: Entry, route: Route?) {
  <header>
    if route is some(own) {
      <span class="swatch" style.background-color="{tint(own)}"></span>
    }
    <h2>"Saved route {entry.letter.text}"</h2>
    if rival_of(route) is some(rival) { <span class="verdict"><Beaten rival={rival}/></span> }
  </header>
  if route is some(own) {
    <Particulars route={own}/>
  } else {
    <div>
      <Refusal tried={attempt(settings.sea, entry.orders)}/>
      <SafeRange orders={entry.orders}/>
    </div>
  }
  <button on.click={opened.close()}>"Close"</button>
  if kept_plots.has_plot {
    <p class="hint">"Your plot is kept, and comes back when this closes."</p>
    <UnstoredPlot/>
  }
}

view Particulars(route: Route) {
  <Figures score={route.score}/>
  <div>
    <p class="summary">{summary(route)}</p>
    <SafeRange orders={route.orders()}/>
    <AtWorst route={route}/>
  </div>
}

fn verdict() -> Text {
  if explorer.is_searching_here { return "Searching…" }
  if explorer.is_sure { "Best at this balance" } else { "Best found so far" }
}

view SaveButton(route: Route) {
  live letter = saved.logbook.letter_of(route.orders())
  live is_stored = saved.is_stored(settings.voyage, route.orders())

  // A route that isn't stored can be saved again.
  <button
    class="primary"
    aria-disabled={@letter is not none and @is_stored}
    on.click={_ = saved.save(Entry { orders: route.orders(), balance: explorer.balance })}
  >
    match @letter {
      none => { <Icon name={icons.bookmark}/>"Save this route" }
      some(letter) if @is_stored => { <Icon name={icons.check}/>"Saved as {letter.text}" }
      some(_) => { <Icon name={icons.triangle_alert}/>"Not stored" }
    }
  </button>
}

fn summary(route: Route) -> Text {
  miles = route.legs.sum(leg => leg.course.order.miles()).with_commas()
  highest = highest_waves(waves_met(settings.sea, route.legs))
  "{miles} miles · waves to {highest} m · arrives {day_and_time(route.score.hours)}"
}
