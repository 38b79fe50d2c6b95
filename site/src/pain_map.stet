// All three teams' points on one grid, with the chosen window outlined.
import ../../share/limits { Limit, Terms }
import ../../share/spreads { Ratings }
import ../../share/teams { ByTeam, Team }
import ../../share/weeks { Calendar, hours_per_week }
import ./week_grid { WeekGrid }

pub view PainMap(
  calendar: Calendar,
  ratings: ByTeam<Ratings>,
  terms: Terms?,
  start: Int,
  length: Int,
  on.pick: Int,
) {
  live highest =
    Team.all.flat_map(team => ratings.get(team).map(rating => rating.points)).max() else 0
  live broken = List.filled_by(hours_per_week, hour => terms?.broken_by(hour, 1))

  <section class="stack">
    <hgroup>
      <h2>"Where it hurts"</h2>
      <p>
        "Each hour has a bar for each team. Pick one to try starting there."
        if terms is not none { " The limits rule out the hours that are struck through." }
      </p>
    </hgroup>
    <WeekGrid
      calendar={calendar}
      descriptions={List.filled_by(hours_per_week, hour => describe(ratings, hour, @broken[hour]))}
      chosen={List.filled_by(length, i => start + i)}
      on.pick={on.pick(value)}
      on.sweep={}
    >
      view content(hour) {
        <span class="bars" class.ruled-out={@broken[hour] is not none}>
          for team in Team.all key team {
            <span
              class="team-{team.name}"
              style.height="{height(ratings.get(team)[hour].points, @highest)}%"
            ></span>
          }
        </span>
      }
    </WeekGrid>
  </section>
}

// Even one point has to show, beside a bar of hundreds.
fn height(points: Int, highest: Int) -> Int {
  if points == 0 { 0 } else { 8 + 92 * points / highest }
}

fn describe(ratings: ByTeam<Ratings>, hour: Int, broken: Limit?) -> Text {
  var parts = List<Text>()
  for team in Team.all {
    rating = ratings.get(team)[hour]
    if rating.points > 0 { parts.push("{team.label} {rating.points} ({rating.reason})") }
  }

  points = if parts.is_empty() { "no points" } else { parts.join(", ") }
  limit = broken else return points
  "{points}. Ruled out, since it {limit.fault}"
}
