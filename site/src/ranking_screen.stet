// Ranks the windows for a pause of some length. The page works the ranking out from one reading of
// the points, so it follows the length at once.
import ../../share/assessments
import ../../share/fits
import ../../share/labels
import ../../share/limits { Terms }
import ../../share/ranking
import ../../share/weeks { Hour, Length, Week }
import ../../src/account
import ../../src/notices
import ../../src/points { WeekPoints }
import ./acceptance
import ./announcer { Announcer, Words }
import ./held_week
import ./layout { Shell }
import ./limits_panel { LimitsPanel }
import ./nairobi_time { RelativeTime }
import ./notice_card
import ./pain_map { PainMap }
import ./ranking_table { RankingTable }
import ./week_picker { WeekPicker }
import ./week_points
import ./window_card { WindowCard }
import ./window_report { Report, Standing }

view RankingScreen(edit week: Week? = none, edit hours: Length = 4) at "/ranking" in Shell {
  var has_begun_work = false

  live latest = await Server.points.of_week(@week)
  live held = held_week.hold(@latest, @has_begun_work, on.turn: @week = value)
  live rated = @held.rated
  live me = await Server.account.me()
  live announced = await Server.notices.list()
  live planned =
    @announced.first_where(it => it.week == @rated.calendar.week and notice_card.is_current(it))

  // This is none while the field holds something that isn't a length.
  var typed_hours: Length? = @hours

  task follow_address {
    restart on @hours

    @typed_hours = @hours
  }

  <title>"Find a window"</title>
  <header>
    <hgroup>
      <h1>"Find a window"</h1>
      <p>"The best one is easiest on whichever team it hurts most. All times are Nairobi time."</p>
    </hgroup>
    <div class="row controls">
      <label class="length">
        "Hours to pause"
        <input
          type="number"
          min="1"
          max="168"
          value={edit @typed_hours}
          on.input={@hours = @typed_hours else @hours}
        />
      </label>
      <WeekPicker calendar={@rated.calendar} on.pick={@week = value}/>
    </div>
  </header>
  <Readiness rated={@rated}/>
  if @typed_hours is none {
    <p class="alert warning" role="alert">
      "Enter a whole number of hours, from 1 to 168. This ranking is still for {@hours}."
    </p>
  }
  if @planned is some(notice) {
    <p class="alert success planned">
      <span>
        "A pause is planned for " <a href="/announcements">{notice_card.title(notice)}</a> "."
      </span>
    </p>
  }
  <Ranking
    key={@rated.calendar.week}
    rated={@rated}
    length={@hours}
    may_announce={@me.rights.may_announce}
    has_pause={@planned is not none}
    on.begin={@has_begun_work = true}
  />
}

view Readiness(rated: WeekPoints) {
  <ul class="readiness">
    for entry in rated.teams {
      <li class="team-{entry.team.name}">
        <a class="team-name" href="/points?team={entry.team.name}&week={rated.calendar.week}">
          {entry.team.label}
        </a>
        if entry.saved?.is_carried == true {
          <span class="badge warning">
            "Carried over from {labels.week_before(rated.calendar.week)}"
          </span>
        } else if entry.saved is some(saved) {
          <small>
            "Rated by {saved.saved_by}, " <RelativeTime at={saved.saved_at} is_past={true}/>
          </small>
        } else {
          <span class="badge warning">"Not rated yet"</span>
        }
      </li>
    }
  </ul>
}

view Ranking(rated: WeekPoints, length: Length, may_announce: Bool, has_pause: Bool, on.begin) {
  // The start and the length of a window that was picked, and whether it fitted. If either of the
  // last two changes, the screen goes back to the best window.
  var picked: (Int, Int, Bool)? = none
  var shows_all = false
  var words = Words {}

  live accepted = acceptance.track(rated)
  live ratings = week_points.ratings(rated)
  live ranked = ranking.rank(@ratings, length, rated.calendar.hours_begun)
  live terms = rated.limits.terms
  live fitting = if @terms is some(terms) { fits.narrow(terms, @ranked, length) } else { @ranked }

  // If nothing fits, the card shows the best overall, and why that won't do.
  live best_place = @ranked.find_where(window => @fitting.first() == window) else 0
  live place = @ranked.find_where(window => @picked == as_pick(window.start)) else @best_place

  // The layout goes by the device's clock. If that's fast, it asks before the hour has turned, and
  // a window would go on being suggested with too little notice.
  task follow_the_servers_clock {
    restart on @terms

    read_at = @terms?.announced_at else return
    await sleep(read_at.round_up(1h) - read_at + 1s)
    Server.refresh()
  }

  fn as_pick(start: Int) -> (Int, Int, Bool) {
    (start, length, @fitting.any(window => window.start == start))
  }

  fn pick(hour: Int) {
    @picked = as_pick(hour.clamp(rated.calendar.hours_begun, weeks.hours_per_week - length))
  }

  fn standing_of(start: Hour) -> Standing {
    current = @terms else return :unlimited
    if current.broken_by(start, length) is some(limit) { return :breaks(limit, @fitting.first()) }
    :fits(fits.among(current, @fitting, start) else panic("it breaks no limit"))
  }

  if may_announce {
    <LimitsPanel
      calendar={rated.calendar}
      latest={rated.limits}
      on.begin={on.begin()}
      on.saved={@accepted.accept_own_limits(value)}
    />
  }
  if @terms is some(terms) and @fitting.is_empty() {
    <NothingFits terms={terms} length={length} hours_begun={rated.calendar.hours_begun}/>
  }
  if @ranked.get(@place) is some(chosen) {
    report = Report {
      week: rated.calendar.week,
      length,
      assessment: assessments.assess(@ratings, length, @ranked, @place),
      carried: week_points.carried(rated),
      standing: standing_of(chosen.start),
    }
    <div class="ranking">
      <aside id="chosen-window" tabindex="-1">
        <WindowCard report={report} on.reset={@picked = none}>
          if may_announce and rated.calendar.is_open() {
            <Announcer
              rated={rated}
              report={report}
              has_pause={has_pause}
              accepted={@accepted}
              words={edit @words}
              on.begin={on.begin()}
            />
          }
        </WindowCard>
      </aside>
      <PainMap
        calendar={rated.calendar}
        ratings={@ratings}
        terms={@terms}
        start={chosen.start}
        length={length}
        on.pick={
          pick(value)
          Window.scroll_into_view("chosen-window")
        }
      />
      <RankingTable
        key="{length} {@terms is none}"
        week={rated.calendar.week}
        ranked={@ranked}
        fitting={if @terms is none { none } else { @fitting }}
        shows_all={edit @shows_all}
        ratings={@ratings}
        length={length}
        chosen_start={chosen.start}
        on.pick={
          pick(value)
          Window.focus("chosen-window")
        }
      />
    </div>
  } else {
    <p class="empty">"No {length}-hour window is left in this week."</p>
  }
}

view NothingFits(terms: Terms, length: Length, hours_begun: Int) {
  live longest = terms.longest_pause(hours_begun)

  <p class="alert warning nothing-fits" role="status">
    "No {length}-hour window fits these limits. "
    if @longest == 0 {
      "No shorter pause would fit either."
    } else {
      "The longest pause that would fit is {@longest.with_noun("hour", "hours")}."
    }
  </p>
}
