// Every window, or just those that fit the week's limits, in the ranking's order.
import fields
import extra/data_table { Query }
import ../../share/labels
import ../../share/ranking { Candidate }
import ../../share/spreads { Ratings }
import ../../share/teams { ByTeam, Team }
import ../../share/weeks { Week }

// `window` is the start as text, which sorts in the same order but isn't aligned as a number.
// `place` is among the windows that fit.
data Row {
  place: Int?,
  rank: Int,
  start: Int,
  window: Text,
  day: Text,
  agents: Int,
  merchants: Int,
  bills: Int,
  worst: Int,
  total: Int,
}

Row is fields.Fields

fn Row.new(place: Int?, rank: Int, window: Candidate) -> Row {
  ByTeam { agents, merchants, bills } = window.pain
  (start, worst, total) = (window.start, window.worst(), window.total())
  Row {
    place,
    rank,
    start,
    window: start.zero_pad(3),
    day: labels.day_name(start / 24),
    agents,
    merchants,
    bills,
    worst,
    total,
  }
}

fn columns(has_limits: Bool) -> List<data_table.Column> {
  days = List
    .filled_by(7, day => labels.day_name(day))
    .map(name => data_table.FilterOption { value: name, label: name })
  ranks: List<data_table.Column> = if has_limits {
    [
      data_table.column("place", "Place", cell_class: "card-top"),
      data_table.column("rank", "Overall", cell_class: "overall"),
    ]
  } else {
    [data_table.column("rank", "Rank", cell_class: "card-top")]
  }

  ranks + [
    data_table.column("window", "Window", cell_class: "card-top when"),
    data_table.column("day", "Day", options: days, hidden: true),
    data_table.column("agents", Team.agents.label),
    data_table.column("merchants", Team.merchants.label),
    data_table.column("bills", Team.bills.label),
    data_table.column("worst", "Worst"),
    data_table.column("total", "Total"),
  ]
}

// `fitting` is none if the week has no limits.
pub view RankingTable(
  week: Week,
  ranked: [Candidate],
  fitting: List<Candidate>?,
  edit shows_all: Bool,
  ratings: ByTeam<Ratings>,
  length: Int,
  chosen_start: Int,
  on.pick: Int,
) {
  var query = Query { page_size: 10 }
  live is_narrowed = fitting is not none and not @shows_all
  live rows = List
    .filled_by(
      ranked.size,
      i => Row(fitting?.find(ranked[i]).map(index => index + 1), i + 1, ranked[i]),
    )
    .filter(row => row.place is not none or not @is_narrowed)
  live table = data_table.table(
    @rows,
    row => "{row.start}",
    columns(fitting is not none),
    @query,
    default_sort: "rank",
    on.query: @query = value,
  )

  fn show(all: Bool) { (@shows_all, @query) = (all, @query.with_page(1)) }

  <section class="stack" class.limited={fitting is not none}>
    <div class="row">
      <hgroup>
        <h2>
          "Every {length}-hour window" if @is_narrowed { " that fits" }
        </h2>
        <p>"Ranked by the worst-hit team, then by the total, then by the earliest start."</p>
      </hgroup>
      if fitting is some(windows) {
        <div class="segmented" role="group" aria-label="Windows to show">
          <button aria-pressed={not @shows_all} on.click={show(false)}>
            "Those that fit ({windows.size})"
          </button>
          <button aria-pressed={@shows_all} on.click={show(true)}>"All ({ranked.size})"</button>
        </div>
      }
      <div class="end"><data_table.Filter table={@table} field="day"/></div>
    </div>
    <data_table.Table table={@table} label="Windows" empty="No window fits">
      view cell(row, field) {
        text = @table.cell_text(row, field)
        if field == "window" {
          <button
            class="plain row-link"
            aria-current={row.start == chosen_start}
            on.click={on.pick(row.start)}
          >
            {labels.window(week, row.start, length)}
          </button>
        } else if field == "place" and row.place is none {
          <span aria-hidden="true">"–"</span><span class="sr-only">"Doesn't fit"</span>
        } else if Team.from_name(field) is some(team) {
          pain = ranked[row.rank - 1].pain.get(team)
          <span class="pain team-{team.name}" class.worst={pain > 0 and pain == row.worst}>
            if spreads.is_rated(ratings.get(team)) { {text} } else { "–" }
          </span>
        } else {
          {text}
        }
      }
    </data_table.Table>
    <data_table.Footer table={@table}/>
  </section>
}
