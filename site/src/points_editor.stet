// Where a lead spreads their own team's points. Nothing counts until they add up and are saved.
import drafts
import editing { Draft }
import widgets/toasts
import ../../share/scaling
import ../../share/spreads { Rating, Ratings, budget }
import ../../share/teams { Team }
import ../../share/weeks { Calendar }
import ../../src/points
import ./rating_form { RatingForm }
import ./selection { Selection }
import ./team_points { PointsGrid, ReasonList }
import ./week_points

// If the `saved` points are carried over, they can be saved as they are.
pub view PointsEditor(
  calendar: Calendar,
  team: Team,
  saved: Ratings,
  is_carried: Bool,
  on.unsaved: Bool,
) {
  var draft = Draft.of(spreads.to_stretches(saved))
  var selected = Selection {}
  var each_hour: spreads.Points? = 10
  var reason = ""

  // An hour that begins during an edit goes back to what was saved.
  live ratings =
    spreads.spliced(saved, calendar.hours_begun, spreads.from_stretches(@draft.value() else []))
  live open_hours = @selected.hours().filter(hour => hour >= calendar.hours_begun)
  live spent = spreads.total(@ratings)
  live is_changed = @ratings != saved
  live scaled = scaling.to_budget(@ratings, calendar.hours_begun)
  live week_before = Server.points.of_week(weeks.week_before(calendar.week))

  task report_unsaved {
    restart on @is_changed

    on.unsaved(@is_changed)
  }

  fn show(next: Ratings) { @draft.set(spreads.to_stretches(next)) }

  fn rate_selected(rating: Rating) {
    var next = copy @ratings
    for hour in @open_hours { next[hour] = rating }
    show(next)
  }

  fn pick(hour: Int) {
    @selected = selection.between(hour, hour)
    if @ratings[hour].points > 0 {
      (@each_hour, @reason) = (@ratings[hour].points, @ratings[hour].reason)
    }
  }

  <form
    class="budget"
    edits={edit @draft}
    key="{calendar.week} {team.name}"
    on.submit={
      show(@ratings)
      await Server.points.save(calendar.week, team, form)
      toasts.show("Your points are saved.", kind: :success)
    }
  >
    <BudgetMeter spent={@spent} is_changed={@is_changed} is_carried={is_carried}/>
    <div class="row">
      if @spent == 0
          and @week_before is some(earlier)
          and week_points.of_team(earlier, team) is some(sheet)
          and not sheet.is_carried {
        <button type="button" on.click={show(sheet.spread)}>"Copy the week before"</button>
      }
      if @spent != budget and @scaled is some(scaled) {
        <button
          type="button"
          data-tip="Grows or shrinks every hour in proportion"
          on.click={show(scaled)}
        >
          "Scale to 1,000"
        </button>
      }
      <button type="button" class="ghost" disabled={not @is_changed} on.click={form.reset()}>
        "Undo changes"
      </button>
      <button class="primary" disabled={not (@is_changed or is_carried) or @spent != budget}>
        "Save points"
      </button>
    </div>
    <drafts.Autosave name="{team.label}, week of {calendar.week}"/>
  </form>
  <RatingForm
    selection={edit @selected}
    points={edit @each_hour}
    reason={edit @reason}
    hour_count={@open_hours.size}
    used_reasons={spreads.causes(@ratings).map(cause => cause.reason)}
    on.rate={rate_selected(value)}
  />
  <PointsGrid
    calendar={calendar}
    ratings={@ratings}
    chosen={@open_hours}
    on.pick={pick(value)}
    on.sweep={@selected = selection.between(value.0, value.1)}
  />
  <ReasonList ratings={@ratings}/>
}

view BudgetMeter(spent: Int, is_changed: Bool, is_carried: Bool) {
  <div class="meter" class.over={spent > budget}>
    <p role="status">
      <strong>"{spent.with_commas()} of {budget.with_commas()} points"</strong>
      " "
      if spent < budget {
        <span class="badge warning">"{(budget - spent).with_commas()} left to place"</span>
      } else if spent > budget {
        <span class="badge danger">"{(spent - budget).with_commas()} too many"</span>
      } else if is_changed {
        <span class="badge warning">"Not saved yet"</span>
      } else if is_carried {
        <span class="badge warning">"Carried over"</span>
      } else {
        <span class="badge success">"Saved"</span>
      }
    </p>
    <span class="bar"><span style.width="{min(spent, budget) * 100 / budget}%"></span></span>
  </div>
}
