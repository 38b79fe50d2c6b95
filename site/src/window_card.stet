// One window, with what it costs each team and why.
import ../../share/labels
import ../../share/ranking { Candidate }
import ../../share/spreads { Cause }
import ../../share/teams { Team }
import ./window_report { Badges, Report }

pub view WindowCard(report: Report, on.reset, children: view()) {
  <div class="card stack window">
    <div class="row">
      <Badges report={report}/>
      if report.passes_over_best() {
        <button class="link end" on.click={on.reset()}>"Back to the best"</button>
      }
    </div>
    <h2>{report.title()}</h2>
    <ComparedPains report={report}/>
    <p class="verdict">{report.verdict()}</p>
    if report.standing is :breaks(limit, _) {
      <p class="alert danger">"This window {limit.fault}, so it can't be announced."</p>
    }
    children()
  </div>
}

// Shows a window and its rivals, with all their bars on one scale.
pub view ComparedPains(report: Report) {
  live scale = max(report.assessment.window.worst(), report.suggested()?.worst() else 0)

  <TeamPains report={report} scale={@scale}/>
  for rival in report.rivals() {
    <div class="rival">
      <h3>
        <small>{rival.title}</small> " "
        {labels.window(report.week, rival.window.start, report.length)}
      </h3>
      <TeamPains report={report} rival={rival.window} scale={@scale}/>
    </div>
  }
}

// Each team's pain in the report's window, with its reasons, or else just its pain in a `rival`.
// `scale` is the pain that fills a bar. By default it's the worst-hit team's.
pub view TeamPains(report: Report, rival: Candidate? = none, scale: Int? = none) {
  live window = rival else report.assessment.window
  live worst = @window.worst()

  <ul class="pains">
    for team in Team.all key team {
      pain = @window.pain.get(team)
      causes = report.assessment.causes.get(team)
      <li class="team-{team.name}">
        <div>
          <span class="team-name">{team.label}</span>
          if rival is none and pain > 0 and pain == @worst {
            <span class="badge">"Worst hit"</span>
          }
          <strong>
            if causes is none { "–" } else { {pain.with_commas()} }
          </strong>
        </div>
        <span class="bar">
          <span style.width="{pain * 100 / max(scale else @worst, 1)}%"></span>
        </span>
        if rival is none {
          <small class.warning={causes is none}>{describe(causes)}</small>
          if report.carried.get(team) {
            <small class="warning">"Carried over from {labels.week_before(report.week)}"</small>
          }
        }
      </li>
    }
  </ul>
}

fn describe(causes: List<Cause>?) -> Text {
  given = causes else return "Not rated, so counted as no pain"
  if given.is_empty() { return "No points on these hours" }
  given.map(cause => "{cause.reason} ({cause.points.with_commas()})").join(", ")
}
