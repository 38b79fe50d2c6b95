// Where a manager announces the window that they've chosen.
import icons { Icon }
import router
import widgets/dialog
import widgets/toasts
import ../../share/assessments { Assessment }
import ../../share/labels
import ../../share/teams { Team }
import ../../share/weeks { Length }
import ../../src/announcing { Choice }
import ../../src/points { WeekPoints }
import ./window_card { RankBadge, TeamPains }

// What the manager was looking at when they pressed the button. It doesn't follow later changes, so
// they can't announce something other than what they read.
data Proposal { choice: Choice, assessment: Assessment }

// What the manager has typed. It outlasts the dialog, which they have to close to see a new
// ranking.
pub data Words { message: Text = "", why_not_best: Text = "" }

pub view Announcer(
  rated: WeekPoints,
  length: Length,
  assessment: Assessment,
  has_pause: Bool,
  edit loaded: WeekPoints,
  edit words: Words,
  on.begin,
) {
  var proposal: Proposal? = none

  fn propose() {
    on.begin()
    (week, start) = (rated.calendar.week, assessment.window.start)
    @proposal = Proposal {
      choice: Choice { week, revision: @loaded.revision, start, length },
      assessment,
    }
  }

  if has_pause {
    <p class="muted">"To announce another window in this week, call off the one that's planned."</p>
  } else if @loaded.revision != rated.revision {
    <p class="alert warning" role="alert">
      "{who_changed(@loaded, rated)} changed their points after you loaded this ranking, so it has been worked out again."
    </p>
    <button on.click={@loaded = rated}>"Use the new ranking"</button>
  } else {
    <button class="primary" on.click={propose()}>
      <Icon name={icons.megaphone}/>"Announce this window"
    </button>
  }
  if @proposal is some(proposal) {
    <AnnounceDialog
      proposal={proposal}
      words={edit @words}
      is_stale={proposal.choice.revision != rated.revision}
      on.close={@proposal = none}
    />
  }
}

// As in "Merchants and Bill payments". Points that were put back count, since `saved_at` differs.
fn who_changed(loaded: WeekPoints, latest: WeekPoints) -> Text {
  changed = latest.teams.filter(entry => not loaded.teams.has(entry))
  changed.map(entry => entry.team.label).join(" and ")
}

view AnnounceDialog(proposal: Proposal, edit words: Words, is_stale: Bool, on.close) {
  live choice = proposal.choice
  live assessment = proposal.assessment
  live unrated = Team.all.filter(team => @assessment.causes.get(team) is none)

  <dialog.AlertDialog aria-label="Announce a pause" on.close={on.close()}>
    <form
      on.submit={
        await Server.announcing.announce(@choice, form)
        toasts.show("The pause is announced.", kind: :success)
        router.push("/announcements")
      }
    >
      <hgroup>
        <h2>"Pause on {labels.window(@choice.week, @choice.start, @choice.length)}?"</h2>
        <p><RankBadge assessment={@assessment}/></p>
      </hgroup>
      <TeamPains assessment={@assessment}/>
      if not @unrated.is_empty() {
        <p class="alert warning">
          "No points yet from: {@unrated.map(team => team.label).join(", ")}. This window may hurt them badly."
        </p>
      }
      if @assessment.rank > 1 {
        <label>
          "Why not the least painful window?"
          <textarea
            name="why_not_best"
            value={edit @words.why_not_best}
            placeholder="The leads will see this"
          ></textarea>
        </label>
      } else {
        <input type="hidden" name="why_not_best" value=""/>
      }
      <label>
        "Message for everyone (optional)"
        <textarea
          name="message"
          value={edit @words.message}
          placeholder="Such as what the work is for"
        ></textarea>
      </label>
      if is_stale {
        <p class="alert warning" role="alert">
          "Points have just changed, so this ranking is out of date."
        </p>
      }
      <footer>
        <button class="primary" disabled={is_stale}>"Announce"</button>
        <button type="button" on.click={on.close()}>
          if is_stale { "See the new ranking" } else { "Cancel" }
        </button>
      </footer>
    </form>
  </dialog.AlertDialog>
}
