// A week's limits in words, for a manager's screen and for an announcement's record.
import ../../share/labels
import ../../share/limits { Limits, Shift }

pub view LimitsSummary(limits: Limits) {
  <dl class="limits">
    if limits.notice is some(hours) {
      <div><dt>"Notice needed"</dt><dd>{hours.with_noun("hour", "hours")}</dd></div>
    }
    if limits.deadline is some(deadline) {
      <div><dt>"Deadline"</dt><dd>{labels.end_name(deadline)}</dd></div>
    }
    if not limits.shifts.is_empty() {
      <div>
        <dt>"Crew shifts"</dt>
        for i, shift in limits.shifts key i { <dd>{describe(shift)}</dd> }
      </div>
    }
    <div class="why"><dt>"Why these limits"</dt><dd>{limits.reason}</dd></div>
  </dl>
}

fn describe(shift: Shift) -> Text {
  days = List.filled_by(7, day => day).filter(day => shift.days.any(it => it == day))
  times = "{labels.some_days(days)} {labels.clock(shift.from)}–{labels.clock(shift.until)}"
  if shift.from < shift.until { return times }
  if days.has(6) { "{times} the next day, or the week's end" } else { "{times} the next day" }
}

expect describe(Shift { days: [2, 0, 1], from: 9, until: 24 }) == "Mon–Wed 09:00–24:00"

expect describe(Shift { days: [6], from: 9, until: 9 })
  == "Sun 09:00–09:00 the next day, or the week's end"
