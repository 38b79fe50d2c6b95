// One window, with what it costs each team and why.
import ../../share/assessments { Assessment }
import ../../share/fits { Fit }
import ../../share/labels
import ../../share/limits { Limit }
import ../../share/ranking { Candidate }
import ../../share/spreads { Cause }
import ../../share/teams { ByTeam, Team }
import ../../share/weeks { Week }

// How a window stands with its week's limits.
pub type Standing = unlimited | fits(Fit) | breaks(limit: Limit, best_fit: Candidate?)

pub view WindowCard(
  week: Week,
  length: Int,
  assessment: Assessment,
  carried: ByTeam<Bool>,
  standing: Standing,
  on.reset,
  children: view(),
) {
  live suggested: Candidate? = match standing {
    :unlimited => assessment.best
    :fits(fit) => fit.best
    :breaks(_, best_fit) => best_fit
  }

  <div class="card stack window">
    <div class="row">
      match standing {
        :unlimited => <RankBadge assessment={assessment}/>
        :fits(fit) => <FitBadges assessment={assessment} fit={fit}/>
        :breaks(_, _) => {
          <span class="badge danger">"Doesn't fit"</span>
          <span class="badge">{overall_rank(assessment)}</span>
        }
      }
      if @suggested is some(best) and best != assessment.window {
        <button class="link end" on.click={on.reset()}>"Back to the best"</button>
      }
    </div>
    <h2>{labels.window(week, assessment.window.start, length)}</h2>
    if standing is :unlimited {
      <TeamPains week={week} assessment={assessment} carried={carried}/>
    } else {
      <ComparedPains
        week={week}
        length={length}
        assessment={assessment}
        carried={carried}
        best_fit={@suggested}
      />
    }
    <p class="verdict">{verdict(assessment, has_limits: standing is not :unlimited)}</p>
    if standing is :breaks(limit, _) {
      <p class="alert danger">"This window {limit.fault}, so it can't be announced."</p>
    }
    children()
  </div>
}

pub view RankBadge(assessment: Assessment) {
  if assessment.rank == 1 {
    <span class="badge success">"Least painful of {assessment.window_count}"</span>
  } else {
    <span class="badge warning">"Ranked {assessment.rank} of {assessment.window_count}"</span>
  }
}

// A week that has limits shows these in place of a RankBadge.
pub view FitBadges(assessment: Assessment, fit: Fit, verb: Str = "fit") {
  <span class="badge" class.success={fit.place == 1} class.warning={fit.place > 1}>
    "{place_among(fit)} that {verb}"
  </span>
  <span class="badge">{overall_rank(assessment)}</span>
}

pub fn place_among(fit: Fit) -> Text { "{labels.ordinal(fit.place)} of {fit.count}" }

pub fn overall_rank(assessment: Assessment) -> Text {
  "{labels.ordinal(assessment.rank)} of {assessment.window_count} overall"
}

// Shows a window with the best that fits and the best overall. All the bars have one scale, so that
// the limits' cost is plain.
pub view ComparedPains(
  week: Week,
  length: Int,
  assessment: Assessment,
  carried: ByTeam<Bool>,
  best_fit: Candidate?,
) {
  live best = assessment.best
  live scale = max(assessment.window.worst(), best_fit?.worst() else 0)

  <TeamPains week={week} assessment={assessment} carried={carried} scale={@scale}/>
  if best_fit is some(rival) and rival != assessment.window {
    title = if rival == @best { "Best that fits, and best overall" } else { "Best that fits" }
    <Rival
      title={title}
      week={week}
      length={length}
      window={rival}
      beside={assessment}
      scale={@scale}
    />
  }
  if @best != assessment.window and best_fit != @best {
    <Rival
      title="Best overall"
      week={week}
      length={length}
      window={@best}
      beside={assessment}
      scale={@scale}
    />
  }
}

view Rival(title: Str, week: Week, length: Int, window: Candidate, beside: Assessment, scale: Int) {
  <div class="rival">
    <h3><small>{title}</small> " " {labels.window(week, window.start, length)}</h3>
    <ul class="pains">
      for team in Team.all key team {
        pain = window.pain.get(team)
        <li class="team-{team.name}">
          <div>
            <span class="team-name">{team.label}</span>
            <strong>
              if beside.causes.get(team) is none { "–" } else { {pain.with_commas()} }
            </strong>
          </div>
          <Bar pain={pain} scale={scale}/>
        </li>
      }
    </ul>
  </div>
}

view Bar(pain: Int, scale: Int) {
  <span class="bar"><span style.width="{pain * 100 / max(scale, 1)}%"></span></span>
}

// `scale` is the pain that fills a bar. By default it's the worst-hit team's.
pub view TeamPains(week: Week, assessment: Assessment, carried: ByTeam<Bool>, scale: Int? = none) {
  live worst = assessment.window.worst()

  <ul class="pains">
    for team in Team.all key team {
      pain = assessment.window.pain.get(team)
      causes = assessment.causes.get(team)
      <li class="team-{team.name}">
        <div>
          <span class="team-name">{team.label}</span>
          if pain > 0 and pain == @worst { <span class="badge">"Worst hit"</span> }
          <strong>
            if causes is none { "–" } else { {pain.with_commas()} }
          </strong>
        </div>
        <Bar pain={pain} scale={scale else @worst}/>
        <small class.warning={causes is none}>{describe(causes)}</small>
        if carried.get(team) {
          <small class="warning">"Carried over from {labels.week_before(week)}"</small>
        }
      </li>
    }
  </ul>
}

fn describe(causes: List<Cause>?) -> Text {
  given = causes else return "Not rated, so counted as no pain"
  if given.is_empty() { return "No points on these hours" }
  given.map(cause => "{cause.reason} ({cause.points.with_commas()})").join(", ")
}

// Says which of the ranking's three tests puts the window where it is.
pub fn verdict(assessment: Assessment, has_limits: Bool = false) -> Text {
  Assessment { window, best, rank, .. } = assessment
  if rank == 1 and window.total() == 0 { return "It's the earliest window with no points on it." }
  if rank == 1 {
    return "No team takes more than {window.worst()} here. In every other window, some team takes at least that."
  }

  the_best = if has_limits { "the best window overall" } else { "the best window" }
  if window.worst() > best.worst() {
    return "The worst-hit team takes {window.worst()} here, against {best.worst()} in {the_best}."
  }

  if window.total() > best.total() {
    return "The worst hit is the same as in {the_best}, but the total is {window.total()}, against {best.total()}."
  }

  "It ties with {the_best}, which starts earlier."
}
