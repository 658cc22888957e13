// The tabs at the foot of the page.
import widgets/tabs
import ./found_routes { FoundRoutes }
import ./passage_plan { PassagePlan }

table Topic | label: Str {
  plan      | "Passage plan"
  found     | "Routes found"
  about     | "How it works"
}

pub view Reference() {
  var topic = Topic.plan

  <section class="panel reference" aria-label="Details">
    <tabs.Tabs
      id="reference"
      aria-label="Details"
      items={Topic.all}
      selected={@topic}
      on.select={@topic = value}
    >
      view label(choice) { {choice.label} }
    </tabs.Tabs>
    <tabs.Panel id="reference">
      match @topic {
        :plan => <PassagePlan/>
        :found => <FoundRoutes/>
        :about => <About/>
      }
    </tabs.Panel>
  </section>
}

view About() {
  <div class="about">
    <div>
      <h3>"The ship"</h3>
      <p>
        "The ocean is a grid of squares, 60 nautical miles across. From each, the ship can take one of 16 headings at about 10, 15 or 20 knots, or wait for three hours. It has to be in port by the end of Sunday, and never enters a square that has land in it, or waves over its limit at that hour. So a line may run through the storm on the chart, if the storm isn't there when the ship is."
      </p>
    </div>
    <div>
      <h3>"The measures"</h3>
      <p>
        "The engine's fuel grows with the cube of the speed, and with waves and head wind. Rough seas are counted by the hour, as the square of the meters above 2: an hour in 3 m waves is 1 point, and an hour in 5 m is 9. In the middle of the triangle, an hour counts as much as 2.5 tonnes of fuel, or 7.5 points. It's all made up, so don't put to sea on it."
      </p>
    </div>
    <div>
      <h3>"The storm margin"</h3>
      <p>
        "A storm may not keep to its forecast. With a margin, a route has to stay within the wave limit on the same orders at every whole hour from that many early to that many late, and in the timing that Storm is showing too. Yellow dots mark the squares that only the margin closes. The three measures, and the weather that's drawn, still come from the timing that's showing. A route's worst takes each figure from whichever of those timings is hardest on it, and plays no part in choosing. Its safe range counts out from the forecast, up to 18 hours each way, whatever the margin."
      </p>
    </div>
    <div>
      <h3>"The triangle"</h3>
      <p>
        "Each search finds the best of all the routes for one balance. A dim patch is where a route is the best that has been found so far. It lights up when searches show that it's best at every corner, since it's then best all through. Routes that take a like way round the storm have a like color."
      </p>
    </div>
  </div>
}
