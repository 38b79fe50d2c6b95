// Where a manager reads a week's limits, and opens the form that changes them.
import icons { Icon }
import ../../share/weeks { Calendar }
import ../../src/points { LoadedLimits }
import ./limits_form { LimitsForm }
import ./limits_summary { LimitsSummary }

// `on.saved` has the revision that the manager's own change made.
pub view LimitsPanel(calendar: Calendar, latest: LoadedLimits, on.begin, on.saved: Int) {
  // The limits as they were when the form was opened.
  var opened: LoadedLimits? = none

  <div class="card limits-panel">
    <h2>"Limits" <small>"Only managers see these, until a pause is announced."</small></h2>
    if calendar.is_open() {
      <button
        on.click={
          on.begin()
          @opened = latest
        }
      >
        <Icon name={icons.sliders_horizontal}/>
        if latest.terms is none { "Set limits" } else { "Change limits" }
      </button>
    }
    <div class="current">
      if latest.terms is some(terms) {
        <LimitsSummary limits={terms.limits}/>
      } else {
        <span class="muted">"No notice, deadline or crew shifts are set."</span>
      }
    </div>
  </div>
  if @opened is some(opened) {
    <LimitsForm
      week={calendar.week}
      opened={opened}
      latest={latest}
      on.saved={on.saved(value)}
      on.close={@opened = none}
    />
  }
}
