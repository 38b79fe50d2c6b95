// Ranks a week's windows from one reading of its points and limits. The page does this itself, so
// that the ranking follows the length at once.
import ../../share/assessments
import ../../share/fits
import ../../share/ranking
import ../../share/weeks { Hour, Length }
import ../../src/points { WeekPoints }
import ./week_points
import ./window_report { Report, Standing }

pub helper rank(rated: WeekPoints, length: Length) {
  pub live ratings = week_points.ratings(rated)
  pub live terms = rated.limits.terms
  pub live ranked = ranking.rank(@ratings, length, rated.calendar.hours_begun)

  pub live fitting = if @terms is some(terms) {
    fits.narrow(terms, @ranked, length)
  } else {
    @ranked
  }

  // Returns none if the ranking has no such place, as when no window is left.
  pub fn report_at(place: Int) -> Report? {
    window = try @ranked.get(place)
    Report {
      week: rated.calendar.week,
      length,
      assessment: assessments.assess(@ratings, length, @ranked, place),
      carried: week_points.carried(rated),
      standing: standing_of(window.start),
    }
  }

  fn standing_of(start: Hour) -> Standing {
    current = @terms else return :unlimited
    if current.broken_by(start, length) is some(limit) { return :breaks(limit, @fitting.first()) }
    :fits(fits.among(current, @fitting, start) else panic("it breaks no limit"))
  }
}
