// One window, with what it costs each team and why.
import ../../share/assessments { Assessment }
import ../../share/labels
import ../../share/spreads { Cause }
import ../../share/teams { Team }
import ../../share/weeks { Week }

pub view WindowCard(week: Week, length: Int, assessment: Assessment, on.reset, children: view()) {
  <div class="card stack window">
    <div class="row">
      <RankBadge assessment={assessment}/>
      if assessment.rank > 1 {
        <button class="link end" on.click={on.reset()}>"Back to the best"</button>
      }
    </div>
    <h2>{labels.window(week, assessment.window.start, length)}</h2>
    <TeamPains assessment={assessment}/>
    <p class="verdict">{verdict(assessment)}</p>
    children()
  </div>
}

pub view RankBadge(assessment: Assessment) {
  if assessment.rank == 1 {
    <span class="badge success">"Least painful of {assessment.window_count}"</span>
  } else {
    <span class="badge warning">"Ranked {assessment.rank} of {assessment.window_count}"</span>
  }
}

pub view TeamPains(assessment: Assessment) {
  live worst = assessment.window.worst()

  <ul class="pains">
    for team in Team.all key team {
      pain = assessment.window.pain.get(team)
      causes = assessment.causes.get(team)
      <li class="team-{team.name}">
        <div>
          <span class="team-name">{team.label}</span>
          if pain > 0 and pain == @worst { <span class="badge">"Worst hit"</span> }
          <strong>
            if causes is none { "–" } else { {pain.with_commas()} }
          </strong>
        </div>
        <span class="bar"><span style.width="{pain * 100 / max(@worst, 1)}%"></span></span>
        <small class.warning={causes is none}>{describe(causes)}</small>
      </li>
    }
  </ul>
}

fn describe(causes: List<Cause>?) -> Text {
  given = causes else return "Not rated, so counted as no pain"
  if given.is_empty() { return "No points on these hours" }
  given.map(cause => "{cause.reason} ({cause.points.with_commas()})").join(", ")
}

// Says which of the ranking's three tests puts the window where it is.
pub fn verdict(assessment: Assessment) -> Text {
  Assessment { window, best, rank, .. } = assessment
  if rank == 1 and window.total() == 0 { return "It's the earliest window with no points on it." }
  if rank == 1 {
    return "No team takes more than {window.worst()} here. In every other window, some team takes at least that."
  }

  if window.worst() > best.worst() {
    return "The worst-hit team takes {window.worst()} here, against {best.worst()} in the best window."
  }

  if window.total() > best.total() {
    return "The worst hit is the same as in the best window, but the total is {window.total()}, against {best.total()}."
  }

  "It ties with the best window, which starts earlier."
}
