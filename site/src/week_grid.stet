// A week's 168 hours as buttons. Each day is a row, or on a phone a column.
import ../../share/labels
import ../../share/weeks { Calendar, Hour }

// `descriptions` has what to say about each hour, and `content` draws what's in one. `on.sweep` has
// the two corners of a drag, or of a click with Shift held.
pub view WeekGrid(
  calendar: Calendar,
  descriptions: [Text],
  chosen: [Int],
  content: view(Int),
  on.pick: Int,
  on.sweep: (Int, Int),
) {
  // Only this hour is a tab stop, and the arrow keys move to the others.
  var focused = 0
  var corner = 0
  var is_dragging = false

  task end_drag {
    run while @is_dragging

    await Window.wait_for(["pointerup", "pointercancel", "blur"])
    @is_dragging = false
  }

  fn pick(hour: Int, extends: Bool) {
    if extends { return on.sweep((@corner, hour)) }
    @corner = hour
    on.pick(hour)
  }

  // A finger has to be able to scroll the page, so it doesn't drag.
  fn start_drag(hour: Int, pointer: PointerEvent) {
    if pointer.touch or pointer.shift or pointer.button != 0 { return }
    (@corner, @is_dragging) = (hour, true)
  }

  fn move_focus(key: KeyEvent) {
    days_are_columns = Window.matches_media("(width < 48rem)")  // as in week_grid.css
    step = step_for(key.key, days_are_columns) else return
    key.prevent_default()
    if Hour.of(@focused + step) is some(next) { Window.focus("hour-{next}") }
  }

  <div class="week-grid" role="group" aria-label="The week's hours" on.keydown={move_focus(event)}>
    <span></span>
    for hour_of_day in 0..24 { <span class="time">{hour_of_day.zero_pad(2)}</span> }
    for day in 0..7 {
      <span class="day">
        {labels.day_name(day)}<small>"{labels.date_of(calendar.week, day).day}"</small>
      </span>
      for hour in day * 24..day * 24 + 24 {
        <button
          type="button"
          id="hour-{hour}"
          class="plain hour"
          class.begun={hour < calendar.hours_begun}
          aria-label="{labels.hour_name(hour)}: {descriptions[hour]}"
          aria-pressed={chosen.has(hour)}
          data-tip="{labels.hour_name(hour)}: {descriptions[hour]}"
          tabindex={if hour == @focused { 0 } else { -1 }}
          on.focus={@focused = hour}
          on.pointerdown={start_drag(hour, event)}
          on.pointerenter={if @is_dragging { on.sweep((@corner, hour)) }}
          on.click={pick(hour, event.shift)}
        >
          content(hour)
        </button>
      }
    }
  </div>
}

table step_for(key: Str, days_are_columns: Bool) -> Int? {
  "ArrowLeft"  | false => -1
  "ArrowRight" | false => 1
  "ArrowUp"    | false => -24
  "ArrowDown"  | false => 24
  "ArrowLeft"  | true  => -24
  "ArrowRight" | true  => 24
  "ArrowUp"    | true  => -1
  "ArrowDown"  | true  => 1
  _            | _     => none
}
