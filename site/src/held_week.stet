// Keeps a screen on the week that someone is working on. With no week in its address, a screen
// shows the coming one, and that changes at midnight on Sunday.
import ../../share/weeks { Week }
import ../../src/points { WeekPoints }

// `on.turn` has to put the week in the address. `rated` stays as it was until that week has loaded.
pub helper hold(latest: WeekPoints, has_work: Bool, on.turn: Week) {
  var earlier = latest

  live has_turned = has_work
    and (@earlier.calendar.weeks_ahead, latest.calendar.weeks_ahead) == (1, 1)
    and @earlier.calendar.week != latest.calendar.week

  pub live rated = if @has_turned { @earlier } else { latest }

  task follow {
    restart on latest, @has_turned

    if @has_turned { on.turn(@earlier.calendar.week) } else { @earlier = latest }
  }
}
