// Shows which week a screen is about, and moves to another.
import icons { Icon }
import ../../share/labels
import ../../share/weeks { Calendar, Week }

pub view WeekPicker(calendar: Calendar, on.pick: Week) {
  <div class="week-picker" role="group" aria-label="Week">
    <button
      class="ghost icon"
      aria-label="Earlier week"
      on.click={on.pick(weeks.week_before(calendar.week))}
    >
      <Icon name={icons.chevron_left}/>
    </button>
    <p aria-live="polite">
      <strong>
        match calendar.weeks_ahead {
          1 => "Next week"
          0 => "This week"
          -1 => "Last week"
          ahead if ahead < 0 => "{-ahead} weeks ago"
          ahead => "In {ahead} weeks"
        }
      </strong>
      <small>{labels.week_dates(calendar.week)}</small>
    </p>
    <button
      class="ghost icon"
      aria-label="Later week"
      disabled={calendar.weeks_ahead >= 1}
      on.click={on.pick(weeks.week_after(calendar.week))}
    >
      <Icon name={icons.chevron_right}/>
    </button>
  </div>
}
