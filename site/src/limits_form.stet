// The form that saves a week's limits, or clears them.
import calls
import editing { Draft }
import widgets/dialog
import widgets/toasts
import ../../share/labels
import ../../share/limits { Day, Limits, LimitsReason, NoticeHours, Shift, max_shifts }
import ../../share/weeks { Week }
import ../../src/limiting
import ../../src/points { LoadedLimits }
import ./limits_summary { LimitsSummary }

data ShiftRow { key id: Int, shift: Shift }

// The limits as the fields hold them. `deadline_day` and `deadline_hour` only count if
// `has_deadline` is ticked.
data Entries {
  notice: NoticeHours?,
  has_deadline: Bool,
  deadline_day: Day,
  deadline_hour: Int,
  rows: List<ShiftRow>,
  reason: Text,
}

fn Entries.new(saved: Limits?) -> Entries {
  (deadline_day, deadline_hour) = labels.split_end(saved?.deadline else weeks.hours_per_week)
  shifts = saved?.shifts else []
  Entries {
    notice: saved?.notice,
    has_deadline: saved?.deadline is not none,
    deadline_day,
    deadline_hour,
    rows: List.filled_by(shifts.size, id => ShiftRow { id, shift: shifts[id] }),
    reason: saved?.reason else "",
  }
}

fn Entries.to_limits(self) -> Limits {
  if @notice is none and not @has_deadline and @rows.is_empty() {
    fail calls.invalid("Set some notice, a deadline or a crew shift.")
  }

  Limits {
    notice: @notice,
    deadline: if @has_deadline { @deadline_day * 24 + @deadline_hour } else { none },
    shifts: @rows.map(row => Shift { ..row.shift, days: row.shift.days.sorted() }),
    reason: LimitsReason.of(@reason)
      else fail calls.invalid("Give a reason of up to 300 characters.", field: "reason"),
  }
}

// The fields begin as `opened`, and don't follow the `latest` limits, so what's typed is kept.
pub view LimitsForm(
  week: Week,
  opened: LoadedLimits,
  latest: LoadedLimits,
  on.saved: Int,
  on.close,
) {
  // allow(unchecked-edit): the server compares `seen_revision` in place of an Edit.
  var draft = Draft.of(Entries(copy opened.terms?.limits))
  var seen_revision = opened.revision
  var next_id = max_shifts

  fn add_shift() {
    edit row = @draft.rows.add()
    row.id.set(@next_id)
    row.shift.from.set(22)
    row.shift.until.set(5)
    @next_id += 1
  }

  fn save(entries: Entries) { await send(entries.to_limits()) }

  fn send(wanted: Limits?) {
    revision = await Server.limiting.set(week, @seen_revision, wanted)
    await on.saved(revision)
    toasts.show(
      if wanted is none { "The limits are cleared." } else { "The limits are saved." },
      kind: :success,
    )
    await on.close()
  }

  <dialog.AlertDialog aria-label="The week's limits" on.close={on.close()}>
    // The page and the browser each keep typing with its tab, where a sign-out may not reach it.
    <form
      edits={edit @draft}
      key={week}
      data-never-store=""
      autocomplete="off"
      on.submit={await save(form)}
    >
      <hgroup>
        <h2>"Limits for {labels.week_dates(week)}"</h2>
        <p>"A pause has to meet every limit that you set."</p>
      </hgroup>
      <label>
        "Hours of notice"
        <input inputmode="numeric" placeholder="None" value={edit @draft.notice}/>
      </label>
      <label><input type="checkbox" checked={edit @draft.has_deadline}/>"End by a deadline"</label>
      if @draft.has_deadline.value() == true {
        <div class="times">
          <label>
            "Deadline's day"
            <select value={edit @draft.deadline_day}>
              for day in 0..7 { <option value={day}>{labels.day_name(day)}</option> }
            </select>
          </label>
          <label>
            "Deadline's hour"
            <select value={edit @draft.deadline_hour}>
              for hour in 0..=24 { <option value={hour}>{labels.clock(hour)}</option> }
            </select>
          </label>
        </div>
      }
      <hgroup>
        <h3>"Crew shifts"</h3>
        <p>
          "A shift that ends at or before its start runs into the next day, but stops at the week's end. Shifts that touch or overlap join up. You can have up to {max_shifts}."
        </p>
      </hgroup>
      for i, row in @draft.rows {
        <ShiftFields
          number={i + 1}
          shift={edit @draft.rows[i].shift}
          on.remove={_ = @draft.rows.remove(i)}
        />
      }
      <button type="button" disabled={@draft.rows.size >= max_shifts} on.click={add_shift()}>
        "Add a shift"
      </button>
      <label>
        "Reason for the limits"
        <textarea
          value={edit @draft.reason}
          placeholder="The leads will see this once a pause is announced"
        ></textarea>
      </label>
      if @seen_revision != latest.revision {
        <div class="alert warning" role="alert">
          <div class="stack">
            if latest.terms is some(terms) {
              <p>"The limits changed after you opened this form. They're now:"</p>
              <LimitsSummary limits={terms.limits}/>
            } else {
              <p>"The limits were cleared after you opened this form."</p>
            }
            <button type="button" on.click={@seen_revision = latest.revision}>
              "Go on with what I typed"
            </button>
          </div>
        </div>
      }
      <footer>
        <button class="primary">"Save limits"</button>
        if latest.terms is not none {
          <button type="button" on.click={await send(none)}>"Clear limits"</button>
        }
        <button type="button" on.click={on.close()}>"Cancel"</button>
      </footer>
    </form>
  </dialog.AlertDialog>
}

view ShiftFields(number: Int, edit shift: Draft<Shift>, on.remove) {
  <fieldset class="shift">
    <legend>"Shift {number} starts on"</legend>
    <div class="days">
      for day in 0..7 {
        <label>
          <input
            type="checkbox"
            aria-label="Shift {number} starts on {labels.day_name(day)}"
            value={day}
            checked={edit @shift.days}
          />
          {labels.day_name(day)}
        </label>
      }
    </div>
    <div class="times">
      <label>
        "From"
        <select aria-label="Shift {number} from" value={edit @shift.from}>
          for hour in 0..24 { <option value={hour}>{labels.clock(hour)}</option> }
        </select>
      </label>
      <label>
        "Until"
        <select aria-label="Shift {number} until" value={edit @shift.until}>
          for hour in 1..=24 { <option value={hour}>{labels.clock(hour)}</option> }
        </select>
      </label>
      <button type="button" class="ghost" aria-label="Remove shift {number}" on.click={on.remove()}>
        "Remove"
      </button>
    </div>
  </fieldset>
}
