// One announcement, and what it was based on.
import icons { Icon }
import widgets/dialog
import widgets/toasts
import ../../share/assessments { Assessment }
import ../../share/fits { Fit }
import ../../share/labels
import ../../share/weeks
import ../../src/announcing
import ../../src/notices { Grounds, Notice }
import ./limits_summary { LimitsSummary }
import ./nairobi_time { RelativeTime }
import ./window_card { ComparedPains }
import ./window_report { Badges, Report }

pub fn is_planned(notice: Notice) -> Bool { notice.stage is :ahead | :under_way }

pub fn title(notice: Notice) -> Text { labels.window(notice.week, notice.start, notice.length) }

pub view NoticeCard(notice: Notice, may_call_off: Bool = false) {
  var is_calling_off = false

  <article class="card stack notice" class.called-off={notice.stage is :called_off(_, _)}>
    <div class="row">
      <hgroup>
        <h2>{title(notice)}</h2>
        <p>
          "Lasts {notice.length.with_noun("hour", "hours")}. Announced"
          if notice.grounds is some(grounds) { " by {grounds.made_by}" }
          " on {labels.moment(notice.announced_at)}."
        </p>
      </hgroup>
      <StageBadge notice={notice}/>
    </div>
    if not notice.message.is_blank() { <p class="message">{notice.message}</p> }
    if notice.stage is :called_off(at, reason) {
      <p class="alert">
        "Called off"
        if notice.grounds?.called_off_by is some(name) { " by {name}" }
        " on {labels.moment(at)}: {reason}"
      </p>
    }
    if notice.grounds is some(grounds) {
      if is_planned(notice) {
        <GroundsPanel notice={notice} grounds={grounds}/>
      } else {
        <details>
          <summary>"What it was based on"</summary><GroundsPanel notice={notice} grounds={grounds}/>
        </details>
      }
    }
    if is_planned(notice) {
      <div class="row">
        <button on.click={await copy_for_customers(notice)}>
          <Icon name={icons.clipboard}/>"Copy the notice"
        </button>
        if may_call_off {
          <button class="ghost" on.click={@is_calling_off = true}>"Call off"</button>
        }
      </div>
    }
    if @is_calling_off {
      <CallOffDialog notice={notice} on.close={@is_calling_off = false}/>
    }
  </article>
}

view CallOffDialog(notice: Notice, on.close) {
  <dialog.AlertDialog aria-label="Call off a pause" on.close={on.close()}>
    <form on.submit={await Server.announcing.call_off(notice.week, notice.number, form)}>
      <hgroup><h2>"Call off this pause?"</h2><p>{title(notice)}</p></hgroup>
      <label>"Why?" <textarea name="reason" placeholder="Everyone will see this"></textarea></label>
      <footer>
        <button class="danger">"Call it off"</button>
        <button type="button" on.click={on.close()}>"Keep it"</button>
      </footer>
    </form>
  </dialog.AlertDialog>
}

view StageBadge(notice: Notice) {
  match notice.stage {
    :ahead => <span class="status success stage">
      <span>"Starts " <RelativeTime at={weeks.moment_at(notice.week, notice.start)}/></span>
    </span>
    :under_way => <span class="status warning stage">"Under way"</span>
    :called_off(_, _) => <span class="status danger stage">"Called off"</span>
    :over => <span class="status stage">"Over"</span>
  }
}

view GroundsPanel(notice: Notice, grounds: Grounds) {
  live report = report_on(grounds.assessment, grounds.fit)

  fn report_on(assessment: Assessment, fit: Fit?) -> Report {
    Report {
      week: notice.week,
      length: notice.length,
      assessment,
      carried: grounds.carried,
      standing: window_report.recorded_standing(fit),
    }
  }

  <div class="stack grounds">
    <div class="row">
      <Badges report={@report} verb="fitted"/>
      <span class="muted">{@report.verdict()}</span>
    </div>
    if @report.standing is :fits(fit) { <LimitsSummary limits={fit.limits}/> }
    if @report.passes_over_best() {
      the_best = if @report.standing is :unlimited { "the best" } else { "the best that fitted" }
      <p><strong>"Why not {the_best}: "</strong>{grounds.why_not_best}</p>
    }
    <ComparedPains report={@report}/>
  </div>
  if grounds.reassessment is some(reassessment) {
    latest = report_on(reassessment, grounds.new_fit)
    <p class="alert" class.warning={latest.has_fallen_since(@report)}>
      "Points have changed since. {latest.new_ranking()}"
    </p>
  }
}

fn copy_for_customers(notice: Notice) {
  text = "Our service will be paused for maintenance on {title(notice)} EAT. {notice.message}"
  if await Clipboard.write(text.trim()) {
    toasts.show("The notice is copied.", kind: :success)
  } else {
    toasts.show("Your browser didn't allow the copy.", kind: :error)
  }
}
