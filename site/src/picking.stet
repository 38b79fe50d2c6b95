// Keeps track of which window the ranking's card shows.
import ../../share/weeks { Length, hours_per_week }
import ./ranked_week

// A pick only counts while all of this is still true, so the card goes back to the best window if
// the length changes, or if the window stops or starts fitting.
data Pick { start: Int, length: Length, fits: Bool }

pub helper choose(windows: ranked_week.rank, length: Length, hours_begun: Int) {
  var picked: Pick? = none

  // If nothing fits, the card shows the best overall, and why that won't do.
  live best_place = windows.ranked.find_where(window => windows.fitting.first() == window) else 0

  pub live place =
    windows.ranked.find_where(window => @picked == pick_at(window.start)) else @best_place

  fn pick_at(start: Int) -> Pick {
    Pick { start, length, fits: windows.fitting.any(window => window.start == start) }
  }

  // Picks the window that starts nearest to this hour.
  pub fn pick(hour: Int) {
    @picked = pick_at(hour.clamp(hours_begun, hours_per_week - length))
  }

  pub fn reset() { @picked = none }
}
