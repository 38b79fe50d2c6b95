// Where a manager announces the window that they've chosen.
import icons { Icon }
import router
import widgets/dialog
import widgets/toasts
import ../../share/labels
import ../../share/spreads
import ../../share/teams { Team }
import ../../share/weeks { Hour }
import ../../src/announcing { Choice }
import ../../src/points { WeekPoints }
import ./acceptance { Revisions }
import ./week_points
import ./window_card { TeamPains }
import ./window_report { Badges, Report }

// What the manager was looking at when they pressed the button. It doesn't follow later changes, so
// they can't announce something other than what they read.
data Proposal { report: Report, revisions: Revisions, late_teams: List<Team> }

fn Proposal.choice(self) -> Choice {
  Report { week, length, assessment, .. } = @report
  Choice { week, revision: @revisions.points, start: assessment.window.start, length }
}

// What the manager has typed. It outlasts the dialog, which they have to close to see a new
// ranking.
pub data Words { message: Text = "", why_not_best: Text = "" }

pub view Announcer(
  rated: WeekPoints,
  report: Report,
  has_planned_pause: Bool,
  accepted: acceptance.track,
  edit words: Words,
  on.begin,
) {
  var proposal: Proposal? = none

  fn propose() {
    on.begin()
    late_teams = too_late_for(rated, report.assessment.window.start)
    @proposal = Proposal { report, revisions: accepted.revisions, late_teams }
  }

  if has_planned_pause {
    <p class="muted">"To announce another window in this week, call off the one that's planned."</p>
  } else if accepted.news is some(news) {
    <p class="alert warning" role="alert">
      "{news} after you loaded this ranking, so it has been worked out again."
    </p>
    <button on.click={accepted.accept_latest()}>"Use the new ranking"</button>
  } else if report.standing is not :breaks(_, _) {
    <button class="primary" on.click={propose()}>
      <Icon name={icons.megaphone}/>"Announce this window"
    </button>
  }
  if @proposal is some(proposal) {
    <AnnounceDialog
      proposal={proposal}
      words={edit @words}
      latest={rated}
      on.close={@proposal = none}
    />
  }
}

// The teams whose carried-over points were saved too late to protect the window at `start`.
fn too_late_for(rated: WeekPoints, start: Hour) -> List<Team> {
  own_week = weeks.week_before(rated.calendar.week)
  Team.all.filter(team => {
    saved = week_points.of_team(rated, team) else return false
    saved.is_carried and spreads.was_too_late(saved.spread, own_week, saved.saved_at, start)
  })
}

fn names(some_teams: [Team]) -> Text { some_teams.map(team => team.label).join(", ") }

view AnnounceDialog(proposal: Proposal, edit words: Words, latest: WeekPoints, on.close) {
  live change = proposal.revisions.change_in(latest)
  live is_stale = @change is not none
  live report = proposal.report
  live carried_teams = Team.all.filter(team => @report.carried.get(team))
  live unrated = Team.all.filter(team => @report.assessment.causes.get(team) is none)

  <dialog.AlertDialog aria-label="Announce a pause" on.close={on.close()}>
    <form
      on.submit={
        // allow(unchecked-edit): the fields start from what was typed, and replace nothing saved.
        await Server.announcing.announce(
          proposal.choice(),
          form,
          limits_revision: proposal.revisions.limits,
          carried: @report.carried,
        )
        toasts.show("The pause is announced.", kind: :success)
        router.push("/announcements")
      }
    >
      <hgroup>
        <h2>"Pause on {@report.title()}?"</h2>
        <p class="row"><Badges report={@report}/></p>
      </hgroup>
      <TeamPains report={@report}/>
      if not @carried_teams.is_empty() {
        <p class="alert">
          "Points are carried over from {labels.week_before(@report.week)} for: {names(@carried_teams)}."
        </p>
      }
      if not proposal.late_teams.is_empty() {
        <p class="alert warning">
          "{names(proposal.late_teams)} rated {labels.week_before(@report.week)} late, so their points may miss these hours. This window may hurt them badly."
        </p>
      }
      if not @unrated.is_empty() {
        <p class="alert warning">
          "No points yet from: {names(@unrated)}. This window may hurt them badly."
        </p>
      }
      if @report.passes_over_best() {
        <label>
          "Why not the least painful window?"
          // A colleague mayn't read this, so it's kept off the device, as limits are.
          <textarea
            name="why_not_best"
            data-never-store=""
            autocomplete="off"
            value={edit @words.why_not_best}
            placeholder="The leads will see this"
          ></textarea>
        </label>
      } else {
        <input type="hidden" name="why_not_best" value=""/>
      }
      <label>
        "Message for everyone (optional)"
        <textarea
          name="message"
          value={edit @words.message}
          placeholder="Such as what the work is for"
        ></textarea>
      </label>
      if @is_stale {
        <p class="alert warning" role="alert">
          if @change == :limits { "The limits" } else { "Points" }
          " have just changed, so this ranking is out of date."
        </p>
      }
      <footer>
        <button class="primary" disabled={@is_stale}>"Announce"</button>
        <button type="button" on.click={on.close()}>
          if @is_stale { "See the new ranking" } else { "Cancel" }
        </button>
      </footer>
    </form>
  </dialog.AlertDialog>
}
