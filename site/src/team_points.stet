// Draws one team's ratings.
import ../../share/labels
import ../../share/spreads { Rating, Ratings }
import ../../share/weeks { Calendar }
import ./week_grid { WeekGrid }

// For someone who can't change them. Picking an hour marks the others that have its reason.
pub view PointsViewer(calendar: Calendar, ratings: Ratings) {
  var reason = ""

  <PointsGrid
    calendar={calendar}
    ratings={ratings}
    chosen={spreads.hours_for(ratings, @reason)}
    on.pick={@reason = ratings[value].reason}
    on.sweep={}
  />
  <ReasonList ratings={ratings}/>
}

pub view PointsGrid(
  calendar: Calendar,
  ratings: Ratings,
  chosen: [Int],
  on.pick: Int,
  on.sweep: (Int, Int),
) {
  live highest = ratings.map(rating => rating.points).max() else 0

  <WeekGrid
    calendar={calendar}
    descriptions={ratings.map(describe)}
    chosen={chosen}
    on.pick={on.pick(value)}
    on.sweep={on.sweep(value)}
  >
    view content(hour) {
      points = ratings[hour].points
      if points > 0 {
        <span class="heat" style.--heat="{12 + 58 * points / @highest}%">"{points}"</span>
      }
    }
  </WeekGrid>
}

fn describe(rating: Rating) -> Text {
  if rating.points == 0 { return "no points" }
  "{rating.points.with_noun("point", "points")}, {rating.reason}"
}

pub view ReasonList(ratings: Ratings) {
  live causes = spreads.causes(ratings)

  <section class="stack">
    <h2>"Reasons"</h2>
    if @causes.is_empty() { <p class="empty">"No hours have points yet."</p> }
    <ul class="list reasons">
      for cause in @causes key cause.reason {
        <li>
          <div>
            {cause.reason}
            <small>{labels.timetable(spreads.hours_for(ratings, cause.reason))}</small>
          </div>
          <span class="bar">
            <span style.width="{cause.points * 100 / spreads.budget}%"></span>
          </span>
          <strong class="number">{cause.points.with_commas()}</strong>
        </li>
      }
    </ul>
  </section>
}
