// The point in the triangle, and the searches that it sets off.
import worker
import ../rules/atlas { Atlas }
import ../rules/route { sail }
import ../rules/score { Balance, Score, only_calm, only_fuel, only_time }
import ../rules/standing { question_about }
import ../solver
import ../world/conditions { Conditions }
import ./opened
import ./saved
import ./settings

pub var balance = Balance { fuel: 20, time: 55, calm: 25 }
pub var is_charting_all = false
pub var has_failed = false

// Each set of conditions has its own atlas, so a route can't show on a sea that it wasn't found
// for.
var atlases = Map<Conditions, Atlas>()

// The places that the point has passed through, whose regions are still to be settled.
var trail = List<Balance>()

// The measures of the route that was asked for by its number, until the point moves on.
var asked_for: Score? = none

const blank_atlas = Atlas()

pub live atlas = @atlases.get(settings.conditions) else blank_atlas
pub live index_here = @atlas.choice_at(@balance, @asked_for)
pub live route_here = @index_here.map(index => @atlas.findings[index].route)
pub live is_sure = @atlas.is_sure_at(@balance)
pub live is_searching_here = not @is_sure and not @has_failed
pub live is_all_charted = @atlas.is_all_charted()
live question_for_saved = question_about(saved.routes, @atlas)

pub fn move_to(wanted: Balance) {
  opened.close()
  @balance = wanted
  @asked_for = none
  if @atlas.question_near(wanted) is not none { @trail.push(wanted) }
}

// Moves the point to where a found route is the best, and brings the triangle into view.
pub fn show(index: Size) {
  move_to(@atlas.place_of(index))
  @asked_for = @atlas.findings[index].route.score
  Window.scroll_into_view("bridge")
}

pub fn start_or_stop_charting() { @is_charting_all = not @is_charting_all }

// The point itself comes first, so that the chart keeps up with a drag.
fn next_question() -> Balance? {
  if @atlas.question_near(@balance) is some(question) { return question }
  while @trail.last() is some(place) {
    if @atlas.question_near(place) is some(question) { return question }
    _ = @trail.pop()
  }

  if @is_charting_all { @atlas.question_anywhere() } else { @question_for_saved }
}

task explore {
  restart on settings.conditions

  (conditions, sea) = (settings.conditions, settings.sea)
  @trail = saved.entries.filter_map(entry => entry.balance) + [only_calm, only_fuel, only_time]
  @is_charting_all = false
  @has_failed = false
  var network = await worker.keep(() => solver.prepare(sea)) else {
    @has_failed = true
    return
  }

  loop {
    question = next_question() else {
      @is_charting_all = false
      await until not @trail.is_empty() or @is_charting_all or @question_for_saved is not none
      continue
    }

    orders = await network.run(it => solver.best_orders(it, question))
    best = orders.map(it => sail(sea, it) else panic("the worker's route can't be sailed"))
    @atlases.get_or_insert(conditions, Atlas()).record(question, best)
  }
}
