// Keeps track of which ranking a manager has accepted. The screen follows other people's changes by
// itself, which the manager may not notice, so they have to say that they've seen the new one.
import ../../src/points { WeekPoints }

// These say which points and which limits a ranking was made from.
pub data Revisions { points: Int, limits: Int }

pub fn Revisions.of(rated: WeekPoints) -> Revisions {
  Revisions { points: rated.revision, limits: rated.limits.revision }
}

pub type Change = points | limits | both

// Returns none if a ranking from these revisions is still up to date.
pub fn Revisions.change_in(self, latest: WeekPoints) -> Change? {
  match (@points != latest.revision, @limits != latest.limits.revision) {
    (false, false) => none
    (true, false) => :points
    (false, true) => :limits
    (true, true) => :both
  }
}

pub helper track(latest: WeekPoints) {
  pub var revisions = Revisions.of(latest)
  var seen_teams = latest.teams

  // What has changed since the manager last accepted the ranking, in words.
  pub live news: Text? = @revisions.change_in(latest).map(change => match change {
    :points => "{who_changed()} changed their points"
    :limits => "The limits changed"
    :both => "{who_changed()} changed their points and the limits changed"
  })

  // As in "Merchants and Bill payments". Points that were put back count, since `saved_at` differs.
  fn who_changed() -> Text {
    changed = latest.teams.filter(entry => not @seen_teams.has(entry))
    changed.map(entry => entry.team.label).join(" and ")
  }

  pub fn accept_latest() {
    (@revisions, @seen_teams) = (Revisions.of(latest), latest.teams)
  }

  // A manager has seen the limits that they saved, but not any points that changed meanwhile.
  pub fn accept_own_limits(revision: Int) { @revisions.limits = revision }
}
