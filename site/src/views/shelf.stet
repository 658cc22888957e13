// The saved routes, side by side, each on a small chart that follows the same clock.
import icons { Icon }
import ../drawing/chart
import ../drawing/track { tint }
import ../drawing/triangle { percents }
import ../rules/plot { attempt }
import ../rules/route { Route }
import ../rules/standing { Rival }
import ../state/clock
import ../state/explorer
import ../state/kept_plots
import ../state/opened
import ../state/saved
import ../state/settings
import ../stored/logbook { Entry }
import ../wording { day_and_time, savings }
import ./damage
import ./figures { Figures }
import ./leeway { AtWorst, SafeRange }
import ./ocean { Land, Waters }
import ./profile { Profile, Report }
import ./timeline { HourSlider, PlayButton }
import ./tracks { Ship, StoppedTrack, Track }
import ./verdicts { Beaten, Refusal, rival_of }

pub view Shelf() {
  <section class="shelf" id="shelf" aria-label="Saved routes" tabindex="-1">
    <header>
      <h2>"Saved routes"</h2>
      if not saved.entries.is_empty() { <Controls/> }
    </header>
    if saved.entries.is_empty() {
      <p class="panel empty-shelf">
        if damage.are_routes_unreadable {
          "The routes that were saved here couldn't be read."
        } else {
          "Save a few routes for the captain, and they'll sail here side by side."
        }
      </p>
    }
    <div class="cards">
      for i, entry in saved.entries key entry.letter {
        <Card entry={entry} route={saved.routes[i]}/>
      }
    </div>
  </section>
}

view Controls() {
  <PlayButton class="small">
    if clock.is_playing { "Pause them" } else { "Play side by side" }
  </PlayButton>
  <HourSlider label="Hour for the saved routes"/>
  <span class="shelf-time">{day_and_time(clock.whole_hour)}</span>
}

view Card(entry: Entry, route: Route?) {
  live rival = rival_of(route)
  live is_open = opened.entry?.letter == entry.letter

  <article
    class="panel saved"
    class.beaten={@rival is not none}
    aria-label="Route {entry.letter.text}"
    aria-current={@is_open}
  >
    <header>
      <h3 class="letter">{entry.letter.text}</h3>
      <span class="origin">{origin(entry)}</span>
      <button class="small" aria-label="Open {entry.letter.text}" on.click={opened.open(entry)}>
        "Open"
      </button>
      <button
        class="ghost icon small"
        aria-label="Remove {entry.letter.text}"
        on.click={saved.remove(entry)}
      >
        <Icon name={icons.x}/>
      </button>
    </header>
    if @is_open { <p class="open-mark">"Open on the main chart"</p> }
    if not saved.is_stored(settings.voyage, entry.orders) {
      <p class="unstored-mark">"Not stored"</p>
    }
    if route is some(own) {
      <Passage route={own}/>
      <SafeRange orders={entry.orders}/>
      <AtWorst route={own}/>
      <Standing route={own} rival={@rival}/>
    } else {
      <Blocked entry={entry}/>
    }
  </article>
}

fn origin(entry: Entry) -> Text {
  shares = percents(entry.balance else return "Plotted by hand")
  "{shares[0]}% fuel, {shares[1]}% time, {shares[2]}% calm"
}

view SmallChart(children: view()) {
  <svg class="chart small-chart" viewBox="0 0 {chart.width} {chart.height}" aria-hidden="true">
    <Waters/>
    <Land/>
    children()
  </svg>
}

view Passage(route: Route) {
  <div class="passage" style.color="{tint(route)}">
    <SmallChart><Track route={route}/><Ship route={route}/></SmallChart>
    <Profile legs={route.legs}/>
    <Report legs={route.legs}/>
  </div>
  <Figures score={route.score}/>
}

view Standing(route: Route, rival: Rival?) {
  <p class="standing">
    if rival is some(winner) { <Beaten rival={winner}/> }
    match rival {
      some(:saved(at)) => {
        other = saved.routes[at] else return
        " which saves {savings(other.score, route.score)}."
      }
      some(:found(at)) => {
        finding = explorer.atlas.findings[at]
        " which saves {savings(finding.route.score, route.score)}. "
        <button class="link" disabled={kept_plots.has_plot} on.click={explorer.show(at)}>
          "Show route {at + 1}"
        </button>
      }
      none => <Unbeaten route={route}/>
    }
  </p>
}

// Only a route that a search has chosen is sure to be unbeaten. Any other may not have met its
// match.
view Unbeaten(route: Route) {
  if explorer.atlas.finding_for(route.score) is not none {
    "It's the best at some balance, so nothing beats it."
  } else if explorer.is_all_charted {
    "No route in the triangle beats it."
  } else {
    "No route found so far beats it."
    if not explorer.has_failed { " Looking…" }
  }
}

// A route that isn't safe on this sea is drawn only as far as it's allowed to go.
view Blocked(entry: Entry) {
  live tried = attempt(settings.sea, entry.orders)

  <SmallChart><StoppedTrack legs={@tried.legs}/></SmallChart>
  <SafeRange orders={entry.orders}/>
  <Refusal tried={@tried}/>
}
