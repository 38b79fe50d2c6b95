// The owner's cases for a team whose lead misses a week, played through the page.
import test_tabs { BrowserTab, css }
import server/scenarios { move_clock, wait }
import ../share/fits { vendor_week }
import ../share/labels
import ./account { signed_in }
import ./main { play }
import ./points { counted_points, next_week, saved_ratings }
import ./sample_week { crew_in_missed_week, missed_week }

with scenarios

const carried_bills = "Bill payments Carried over from the week of 8 Mar"

fn rows(tab: BrowserTab) -> List<Text> { tab.texts(css("tbody tr")) }
fn readiness(tab: BrowserTab) -> List<Text> { tab.texts(css(".readiness li")) }

test "carried-over points count in the ranking and on the map, and are marked" with test_tabs {
  play(() => {
    crew = crew_in_missed_week()
    for reader in [crew.manager, crew.agents, signed_in("admin")] {
      tab = reader.open_tab("/ranking")
      expect rows(tab)[0] == "1 Wed 17 Mar, 21:00 – Thu 01:00 0 20 0 20 20"
      expect tab.is_visible("Least painful of 165")
      expect readiness(tab).filter(text => not text.contains("Rated by")) == [carried_bills]

      tab.click("Mon 00:00: Merchants 5 (Shops), Bill payments 20 (Biller settlement)")
      expect tab.is_visible("Ranked 143 of 165")
      expect tab.texts(css(".pains strong")) == ["0", "20", "80"]
    }
  })
}

test "a team's points screen shows what's carried over, and from which week" with test_tabs {
  play(() => {
    tab = crew_in_missed_week().manager.open_tab("/points")
    expect tab.has_text(css(".last-saved"), "Saved by Achieng")
    tab.click("Bill payments")
    expect tab.is_visible("Carried over from the week of 8 Mar, until the lead saves.")
    expect tab.texts(css(".reasons li")) == [
      "Rent day Wed 08:00–18:00 520",
      "Biller settlement Mon, Tue, Wed, Fri, Sat, Sun 00:00–04:00 480",
    ]
  })
}

test "carried-over points that are saved as they are become the team's own" with test_tabs {
  play(() => {
    crew = crew_in_missed_week()
    (tab, ranking) = (crew.bills.open_tab("/points"), crew.manager.open_tab("/ranking"))
    order = rows(ranking)
    expect tab.texts(css(".meter")) == ["1,000 of 1,000 points Carried over"]
    tab.click("Save points")
    wait(5s)
    expect tab.has_text(css(".last-saved"), "Saved by Halima") and tab.is_disabled("Save points")
    expect saved_ratings(crew.bills, :bills, missed_week) == vendor_week().bills
    expect rows(ranking) == order
    expect readiness(ranking)[2].starts_with("Bill payments Rated by Halima")
    for screen in [tab.screen(), ranking.screen()] { expect not screen.contains("Carried over") }

    earlier = counted_points(crew.bills, :bills, next_week) else panic("it was rated")
    expect earlier.spread == vendor_week().bills and not earlier.is_carried
    expect labels.moment(earlier.saved_at) == "1 Mar 2027 at 12:00"
  })
}

test "points are carried over for one week only" with test_tabs {
  play(() => {
    manager = crew_in_missed_week().manager
    move_clock(168h)
    tab = manager.open_tab("/ranking?week={missed_week}")
    expect rows(tab)[0] == "1 Wed 17 Mar, 21:00 – Thu 01:00 0 20 0 20 20"
    expect tab.is_visible("Least painful of 152") and readiness(tab)[2] == carried_bills

    tab.click("Later week")
    expect readiness(tab) == [
      "Cash agents Carried over from the week of 15 Mar",
      "Merchants Carried over from the week of 15 Mar",
      "Bill payments Not rated yet",
    ]
    expect rows(tab)[0] == "1 Mon 22 Mar, 00:00–04:00 0 20 – 20 20"
    tab.click("Announce this window")
    expect tab.is_visible("No points yet from: Bill payments. This window may hurt them badly.")
  })
}
