// Each team's points for a week.
import widgets/tabs
import ../../share/labels
import ../../share/spreads
import ../../share/teams { Team }
import ../../share/weeks { Week }
import ../../src/account
import ../../src/points { SavedPoints }
import ./held_week
import ./layout { Shell }
import ./nairobi_time { RelativeTime }
import ./points_editor { PointsEditor }
import ./team_points { PointsViewer }
import ./week_picker { WeekPicker }
import ./week_points

view PointsScreen(edit week: Week? = none, edit team: Team? = none) at "/points" in Shell {
  var has_unsaved = false

  live me = await Server.account.me()
  live latest = await Server.points.of_week(@week)
  live held = held_week.hold(@latest, @has_unsaved, on.turn: @week = value)
  live rated = @held.rated
  live shown = @team else @me.rights.led_team else Team.agents
  live saved = week_points.of_team(@rated, @shown)
  live ratings = spreads.or_unrated(@saved?.spread)

  <title>"{@shown.label}: pain points"</title>
  <header>
    <hgroup>
      <h1>"Pain points"</h1>
      <p>
        "Each team spreads 1,000 points over the hours when a pause would hurt it, in Nairobi time."
      </p>
    </hgroup>
    <WeekPicker calendar={@rated.calendar} on.pick={@week = value}/>
  </header>
  <div class="team-tabs">
    <tabs.Tabs
      id="teams"
      aria-label="Teams"
      items={Team.all}
      selected={@shown}
      on.select={@team = value}
    >
      view label(tab) { <span class="team-name team-{tab.name}">{tab.label}</span> }
    </tabs.Tabs>
    <LastSaved week={@rated.calendar.week} saved={@saved}/>
  </div>
  <tabs.Panel id="teams" class="stack team-{@shown.name}">
    if @me.rights.led_team == @shown and @rated.calendar.is_open() {
      <PointsEditor
        key="{@rated.calendar.week} {@shown.name}"
        calendar={@rated.calendar}
        team={@shown}
        saved={@ratings}
        is_carried={@saved?.is_carried == true}
        on.unsaved={@has_unsaved = value}
      />
    } else {
      <PointsViewer calendar={@rated.calendar} ratings={@ratings}/>
    }
  </tabs.Panel>
}

view LastSaved(week: Week, saved: SavedPoints?) {
  <p class="muted last-saved">
    if saved?.is_carried == true {
      "Carried over from {labels.week_before(week)}, until the lead saves."
    } else if saved is some(latest) {
      "Saved by {latest.saved_by}, " <RelativeTime at={latest.saved_at} is_past={true}/> "."
    } else {
      "Not rated yet. Until it is, the ranking can't protect this team."
    }
  </p>
}
