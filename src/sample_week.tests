// A week that the three leads have rated, for scenes and for screenshots. Monday starts at hour 0,
// Tuesday at 24, Wednesday at 48, Thursday at 72, Friday at 96, Saturday at 120 and Sunday at 144.
import time
import server/scenarios { TestClient, move_clock }
import ../share/fits { vendor_week }
import ../share/spreads { Ratings, ratings_of }
import ../share/weeks { Week }
import ./people { invited }
import ./points { rate }

pub data Crew { agents: TestClient, merchants: TestClient, bills: TestClient, manager: TestClient }

pub fn new_crew() -> Crew {
  Crew {
    agents: invited("Achieng", :agents_lead).0,
    merchants: invited("Kamau", :merchants_lead).0,
    bills: invited("Halima", :bills_lead).0,
    manager: invited("Wanjiru", :manager).0,
  }
}

pub fn crew_that_has_rated() -> Crew {
  crew = new_crew()
  rate(crew.agents, :agents, agents_week())
  rate(crew.merchants, :merchants, merchants_week())
  rate(crew.bills, :bills, bills_week())
  crew
}

// The scenes about limits use the owner's points, which are in share/fits.tests.
pub fn crew_in_vendor_week() -> Crew {
  crew = crew_without_bills()
  rate(crew.bills, :bills, vendor_week().bills)
  crew
}

// The same, but the bills' lead hasn't rated the week.
pub fn crew_without_bills() -> Crew {
  crew = new_crew()
  rate(crew.agents, :agents, vendor_week().agents)
  rate(crew.merchants, :merchants, vendor_week().merchants)
  crew
}

fn daily(start: Int, length: Int, points: Int, reason: Str) -> List<(Int, Int, Int, Str)> {
  List.filled_by(7, day => (day * 24 + start, length, points, reason))
}

pub fn agents_week() -> Ratings {
  var entries = daily(4, 3, 4, "Float top-ups") + daily(7, 14, 5, "Cash in and out")
  entries.extend([
    (56, 6, 20, "Market day"), (112, 4, 24, "Wages sent home"), (127, 10, 31, "Market day"),
  ])
  ratings_of(entries)
}

pub fn merchants_week() -> Ratings {
  var entries = daily(0, 8, 1, "Fuel stations") + daily(8, 16, 5, "Shops and matatus")
  entries.extend([
    (114, 9, 20, "Bars and taxis"), (129, 9, 20, "Market day"), (138, 9, 15, "Bars and taxis"),
  ])
  ratings_of(entries)
}

pub fn bills_week() -> Ratings {
  var entries = daily(0, 4, 6, "Biller settlement") + daily(18, 5, 8, "Power tokens")
  entries.extend([
    (8, 8, 20, "School fees"), (55, 11, 36, "Rent day"), (72, 4, 5, "Biller settlement"),
  ])
  ratings_of(entries)
}

pub const missed_week: Week = time.Date { year: 2027, month: 3, day: 15 }

// Moves on to noon on Monday 8 March. The bills' lead rated that week, and has missed the next.
pub fn crew_in_missed_week() -> Crew {
  crew = new_crew()
  rate(crew.agents, :agents, ratings_of([(69, 4, 250, "Stock-take")]))
  rate(crew.bills, :bills, vendor_week().bills)
  move_clock(168h)
  rate(crew.agents, :agents, vendor_week().agents, missed_week)
  rate(crew.merchants, :merchants, vendor_week().merchants, missed_week)
  crew
}
