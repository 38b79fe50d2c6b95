// What the page says about one window, whether on the ranking's card, in the dialog that announces
// it or in its record.
import ../../share/assessments { Assessment }
import ../../share/fits { Fit }
import ../../share/labels
import ../../share/limits { Limit }
import ../../share/ranking { Candidate }
import ../../share/teams { ByTeam, Team }
import ../../share/weeks { Length, Week }

// How a window stands with its week's limits.
pub type Standing = unlimited | fits(Fit) | breaks(limit: Limit, best_fit: Candidate?)

// An announced window always fitted, so its record lacks a Fit only if the week had no limits.
pub fn recorded_standing(fit: Fit?) -> Standing {
  if fit is some(recorded) { :fits(recorded) } else { :unlimited }
}

pub data Report {
  week: Week,
  length: Length,
  assessment: Assessment,
  carried: ByTeam<Bool>,
  standing: Standing,
}

pub fn Report.title(self) -> Text { labels.window(@week, @assessment.window.start, @length) }

// The best window that fits, which with no limits is the best overall.
pub fn Report.suggested(self) -> Candidate? {
  match @standing {
    :unlimited => @assessment.best
    :fits(fit) => fit.best
    :breaks(_, best_fit) => best_fit
  }
}

// Whether the app suggests some other window. A manager who announces this one then has to say why.
pub fn Report.passes_over_best(self) -> Bool {
  @suggested() is some(best) and best != @assessment.window
}

pub data Rival { key title: Text, window: Candidate }

// The windows to show beside this one, so that the limits' cost is plain. With no limits, the
// verdict is comparison enough.
pub fn Report.rivals(self) -> List<Rival> {
  if @standing is :unlimited { return [] }

  (best_fit, best) = (@suggested(), @assessment.best)
  var rivals = List<Rival>()
  if best_fit == best {
    rivals.push(Rival { title: "Best that fits, and best overall", window: best })
  } else {
    if best_fit is some(window) { rivals.push(Rival { title: "Best that fits", window }) }
    rivals.push(Rival { title: "Best overall", window: best })
  }

  rivals.filter(rival => rival.window != @assessment.window)
}

// Says which of the ranking's three tests puts the window where it is.
pub fn Report.verdict(self) -> Text {
  Assessment { window, best, rank, .. } = @assessment
  if rank == 1 and window.total() == 0 { return "It's the earliest window with no points on it." }
  if rank == 1 {
    return "No team takes more than {window.worst()} here. In every other window, some team takes at least that."
  }

  the_best = if @standing is :unlimited { "the best window" } else { "the best window overall" }
  if window.worst() > best.worst() {
    return "The worst-hit team takes {window.worst()} here, against {best.worst()} in {the_best}."
  }

  if window.total() > best.total() {
    return "The worst hit is the same as in {the_best}, but the total is {window.total()}, against {best.total()}."
  }

  "It ties with {the_best}, which starts earlier."
}

// Whether the window is lower than it was, overall or among those that fit.
pub fn Report.has_fallen_since(self, earlier: Report) -> Bool {
  @assessment.rank > earlier.assessment.rank
    or ((@standing, earlier.standing) is (:fits(now), :fits(then)) and now.place > then.place)
}

// Says where an announced window ranks by the latest points.
pub fn Report.new_ranking(self) -> Text {
  Assessment { window, rank, window_count, .. } = @assessment
  :fits(fit) = @standing
    else return "This window now ranks {rank} of {window_count}, and its worst-hit team takes {window.worst()}."

  pains = Team.all.map(team => "{team.label} {window.pain.get(team).with_commas()}").join(", ")
  "This window is now {place_among(fit)} that fit and {overall_rank(@assessment)}. Its pain is now: {pains}."
}

// With limits, a window has a place among those that fit, as well as its rank. A record's `verb` is
// in the past tense.
pub view Badges(report: Report, verb: Str = "fit") {
  live assessment = report.assessment

  match report.standing {
    :unlimited if @assessment.rank == 1 => <span class="badge success">
      "Least painful of {@assessment.window_count}"
    </span>
    :unlimited => <span class="badge warning">
      "Ranked {@assessment.rank} of {@assessment.window_count}"
    </span>
    :fits(fit) => <span class="badge" class.success={fit.place == 1} class.warning={fit.place > 1}>
      "{place_among(fit)} that {verb}"
    </span>
    :breaks(_, _) => <span class="badge danger">"Doesn't fit"</span>
  }
  if report.standing is not :unlimited { <span class="badge">{overall_rank(@assessment)}</span> }
}

fn place_among(fit: Fit) -> Text { "{labels.ordinal(fit.place)} of {fit.count}" }

fn overall_rank(assessment: Assessment) -> Text {
  "{labels.ordinal(assessment.rank)} of {assessment.window_count} overall"
}
