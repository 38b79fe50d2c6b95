// Gives the selected hours their points and their reason.
import calls
import text_search
import widgets/combobox
import ../../share/labels
import ../../share/spreads { Rating }
import ./selection { Selection }

const common_reasons: [Str] = ["Market day", "Rent day", "Payday", "School fees", "Everyday trade"]

// `used_reasons` are offered first, so that one reason isn't spelled two ways.
pub view RatingForm(
  edit selection: Selection,
  edit points: spreads.Points?,
  edit reason: Text,
  hour_count: Int,
  used_reasons: [Text],
  on.rate: Rating,
) {
  live known =
    used_reasons + common_reasons.map(it => Text(it)).filter(it => not used_reasons.has(it))

  fn rate() {
    each_hour = @points else fail calls.invalid("Enter the points for each hour, from 0 to 1,000.")
    if each_hour == 0 { return on.rate(Rating {}) }
    why = spreads.Reason.of(@reason.trim())
      else fail calls.invalid("Keep the reason to 60 characters.")
    if why.is_blank() {
      fail calls.invalid("Give a reason, such as market day or rent day.")
    }

    on.rate(Rating { points: each_hour, reason: why })
  }

  <form
    class="card rating"
    aria-label="Rate some hours"
    data-never-store=""
    autocomplete="off"
    on.submit={rate()}
  >
    <HourFields selection={edit @selection}/>
    <div class="points">
      <label>"Points an hour" <input type="number" min="0" value={edit @points}/></label>
    </div>
    <label class="reason">
      "Reason"
      <combobox.Combobox
        text={@reason}
        options={@known.filter(it => text_search.contains(it, @reason) and it != @reason)}
        placeholder="Such as market day"
        on.input={@reason = value}
        on.pick={@reason = value}
      >
        view row(option) { {option} }
      </combobox.Combobox>
    </label>
    <div class="row actions">
      <button disabled={hour_count == 0}>"Set points"</button>
      <button type="button" class="ghost" disabled={hour_count == 0} on.click={on.rate(Rating {})}>
        "Clear these hours"
      </button>
      <p class="muted sum">
        if @selection.days.is_empty() {
          "Choose some days, or pick or drag over hours on the grid."
        } else if hour_count == 0 {
          "Those hours have begun, so they can't be changed."
        } else if @points is some(each_hour) {
          "{hour_count.with_noun("hour", "hours")} × {each_hour} = {(hour_count * each_hour).with_commas()}"
        }
      </p>
    </div>
  </form>
}

view HourFields(edit selection: Selection) {
  <div class="segmented days" role="group" aria-label="Days">
    for day in 0..7 {
      <button
        type="button"
        aria-pressed={@selection.days.has(day)}
        on.click={@selection.toggle(day)}
      >
        {labels.day_name(day)}
      </button>
    }
  </div>
  <label>
    "From"
    <select value={edit @selection.from}>
      for hour in 0..24 { <option value={hour}>{labels.clock(hour)}</option> }
    </select>
  </label>
  <label>
    "Until"
    <select value={edit @selection.until}>
      for hour in 1..=24 { <option value={hour}>{labels.clock(hour)}</option> }
    </select>
  </label>
}
