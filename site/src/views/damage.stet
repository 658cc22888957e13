// Says when stored work couldn't be read. It's at the top, since the next save ends it.
import ../state/kept_plots
import ../state/older_page
import ../state/saved

pub live are_routes_unreadable = saved.is_unreadable or older_page.has_unreadable_routes
live are_plots_unreadable = kept_plots.is_unreadable or older_page.has_unreadable_plots

pub view DamageNotices() {
  if @are_routes_unreadable {
    <p class="alert warning" role="alert">
      "The stored routes couldn't be read, so no voyage shows them. You can still save new ones."
    </p>
  }
  if @are_plots_unreadable {
    <p class="alert warning" role="alert">
      "The stored plots couldn't be read, so no voyage shows them. You can still begin a new one."
    </p>
  }
}
