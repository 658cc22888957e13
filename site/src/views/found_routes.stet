// Every route that has been found, as a table. It reaches those whose regions are too small to hit.
import fields
import extra/data_table { column }
import ../drawing/track { tint }
import ../state/explorer
import ../state/kept_plots
import ../wording { tenths }

data Found { number: Int, fuel: Int, hours: Int, roughness: Int }
Found is fields.Fields

pub view FoundRoutes() {
  live rows = List.filled_by(explorer.atlas.findings.size, index => {
    score = explorer.atlas.findings[index].route.score
    Found { number: index + 1, fuel: score.fuel, hours: score.hours, roughness: score.roughness }
  })

  live columns = [
    column("number", "Route"),
    column("fuel", "Fuel (t)"),
    column("hours", "Time (h)"),
    column("roughness", "Rough seas (pts)"),
  ]
  live table = data_table.table(@rows, row => "{row.number}", @columns, default_sort: "hours")

  <data_table.Table
    table={@table}
    label="Routes found"
    empty="No route has been found yet."
    cards={false}
  >
    view cell(row, field) {
      match field {
        "number" => <ShowButton index={row.number - 1}/>
        "fuel" => "{tenths(row.fuel)}"
        "roughness" => "{tenths(row.roughness)}"
        else => "{row.hours}"
      }
    }
  </data_table.Table>
  <data_table.Footer table={@table}/>
}

view ShowButton(index: Size) {
  finding = explorer.atlas.findings.get(index) else return

  <button class="ghost small" disabled={kept_plots.has_plot} on.click={explorer.show(index)}>
    <span class="swatch" style.background-color="{tint(finding.route)}"></span>
    "Show {index + 1}"
  </button>
}
