// The first screen.
import ../../src/points
import ./layout { Shell }

view HomeScreen() at "/" in Shell {
  live rated = await Server.points.of_week(none)

  <header>
    <h1>"The week of {@rated.week}"</h1>
  </header>
  <ul class="list">
    for entry in @rated.teams {
      <li>
        <p>{entry.team.label}</p>
        if entry.saved is none { <span class="badge">"Not rated yet"</span> }
      </li>
    }
  </ul>
}
