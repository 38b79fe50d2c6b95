// The screen where a manager enters a pause's length, and chooses a window for it.
import ../../share/labels
import ../../share/limits { Terms }
import ../../share/weeks { Length, Week }
import ../../src/account
import ../../src/notices
import ../../src/points { WeekPoints }
import ./acceptance
import ./announcer { Announcer, Words }
import ./held_week
import ./layout { Shell }
import ./limits_panel { LimitsPanel }
import ./nairobi_time { RelativeTime }
import ./notice_card
import ./pain_map { PainMap }
import ./picking
import ./ranked_week
import ./ranking_table { RankingTable }
import ./week_picker { WeekPicker }
import ./window_card { WindowCard }

view RankingScreen(edit week: Week? = none, edit hours: Length = 4) at "/ranking" in Shell {
  var has_begun_work = false

  live latest = await Server.points.of_week(@week)
  live held = held_week.hold(@latest, @has_begun_work, on.turn: @week = value)
  live rated = @held.rated
  live me = await Server.account.me()
  live announced = await Server.notices.list()
  live planned =
    @announced.first_where(it => it.week == @rated.calendar.week and notice_card.is_planned(it))

  // This is none while the field holds something that isn't a length.
  var typed_hours: Length? = @hours

  task follow_address {
    restart on @hours

    @typed_hours = @hours
  }

  <title>"Find a window"</title>
  <header>
    <hgroup>
      <h1>"Find a window"</h1>
      <p>"The best one is easiest on whichever team it hurts most. All times are Nairobi time."</p>
    </hgroup>
    <div class="row controls">
      <label class="length">
        "Hours to pause"
        <input
          type="number"
          min="1"
          max="168"
          value={edit @typed_hours}
          on.input={@hours = @typed_hours else @hours}
        />
      </label>
      <WeekPicker calendar={@rated.calendar} on.pick={@week = value}/>
    </div>
  </header>
  <Readiness rated={@rated}/>
  if @typed_hours is none {
    <p class="alert warning" role="alert">
      "Enter a whole number of hours, from 1 to 168. This ranking is still for {@hours}."
    </p>
  }
  if @planned is some(notice) {
    <p class="alert success planned">
      <span>
        "A pause is planned for " <a href="/announcements">{notice_card.title(notice)}</a> "."
      </span>
    </p>
  }
  <Ranking
    key={@rated.calendar.week}
    rated={@rated}
    length={@hours}
    may_announce={@me.rights.may_announce}
    has_planned_pause={@planned is not none}
    on.begin={@has_begun_work = true}
  />
}

view Readiness(rated: WeekPoints) {
  <ul class="readiness">
    for entry in rated.teams {
      <li class="team-{entry.team.name}">
        <a class="team-name" href="/points?team={entry.team.name}&week={rated.calendar.week}">
          {entry.team.label}
        </a>
        if entry.saved?.is_carried == true {
          <span class="badge warning">
            "Carried over from {labels.week_before(rated.calendar.week)}"
          </span>
        } else if entry.saved is some(saved) {
          <small>
            "Rated by {saved.saved_by}, " <RelativeTime at={saved.saved_at} is_past={true}/>
          </small>
        } else {
          <span class="badge warning">"Not rated yet"</span>
        }
      </li>
    }
  </ul>
}

view Ranking(
  rated: WeekPoints,
  length: Length,
  may_announce: Bool,
  has_planned_pause: Bool,
  on.begin,
) {
  var shows_all = false
  var words = Words {}

  live windows = ranked_week.rank(rated, length)
  live chosen = picking.choose(@windows, length, rated.calendar.hours_begun)
  live report = @windows.report_at(@chosen.place)
  live accepted = acceptance.track(rated)

  if may_announce {
    <LimitsPanel
      calendar={rated.calendar}
      latest={rated.limits}
      on.begin={on.begin()}
      on.saved={@accepted.accept_own_limits(value)}
    />
  }
  if @windows.terms is some(terms) {
    <FollowServersClock terms={terms}/>
    if @windows.fitting.is_empty() {
      <NothingFits terms={terms} length={length} hours_begun={rated.calendar.hours_begun}/>
    }
  }
  if @report is some(report) {
    start = report.assessment.window.start
    <div class="ranking">
      <aside id="chosen-window" tabindex="-1">
        <WindowCard report={report} on.reset={@chosen.reset()}>
          if may_announce and rated.calendar.is_open() {
            <Announcer
              rated={rated}
              report={report}
              has_planned_pause={has_planned_pause}
              accepted={@accepted}
              words={edit @words}
              on.begin={on.begin()}
            />
          }
        </WindowCard>
      </aside>
      <PainMap
        calendar={rated.calendar}
        ratings={@windows.ratings}
        terms={@windows.terms}
        start={start}
        length={length}
        on.pick={
          @chosen.pick(value)
          Window.scroll_into_view("chosen-window")
        }
      />
      <RankingTable
        key="{length} {@windows.terms is none}"
        week={rated.calendar.week}
        ranked={@windows.ranked}
        fitting={if @windows.terms is none { none } else { @windows.fitting }}
        shows_all={edit @shows_all}
        ratings={@windows.ratings}
        length={length}
        chosen_start={start}
        on.pick={
          @chosen.pick(value)
          Window.focus("chosen-window")
        }
      />
    </div>
  } else {
    <p class="empty">"No {length}-hour window is left in this week."</p>
  }
}

// The layout asks again on the hour, by the device's clock. If that's fast, it asks before the hour
// has turned, and a window would go on being suggested with too little notice.
view FollowServersClock(terms: Terms) {
  task refresh_on_the_hour {
    restart on terms

    read_at = terms.announced_at
    await sleep(read_at.round_up(1h) - read_at + 1s)
    Server.refresh()
  }
}

view NothingFits(terms: Terms, length: Length, hours_begun: Int) {
  live longest = terms.longest_pause(hours_begun)

  <p class="alert warning nothing-fits" role="status">
    "No {length}-hour window fits these limits. "
    if @longest == 0 {
      "No shorter pause would fit either."
    } else {
      "The longest pause that would fit is {@longest.with_noun("hour", "hours")}."
    }
  </p>
}
