// The owner's cases for a team whose lead misses a week, played through the page.
import test_tabs { BrowserTab, css }
import server/scenarios { kill, move_clock, start, wait }
import ../share/fits { vendor_week }
import ../share/labels
import ../share/limits { night_crew }
import ../share/spreads { ratings_of }
import ./account { new_colleague, signed_in }
import ./limiting { set_limits }
import ./main { play }
import ./points { counted_points, next_week, rate, saved_ratings }
import ./ranking_screen { rows }
import ./sample_week { Crew, crew_in_missed_week, missed_week }

with scenarios

const carried_bills = "Bill payments Carried over from the week of 8 Mar"

fn readiness(tab: BrowserTab) -> List<Text> { tab.texts(css(".readiness li")) }

test "carried-over points count in the ranking and on the map, and are marked" with test_tabs {
  play(() => {
    crew = crew_in_missed_week()
    for reader in [crew.manager, crew.agents, signed_in("admin")] {
      tab = reader.open_tab("/ranking")
      expect rows(tab)[0] == "1 Wed 17 Mar, 21:00 – Thu 01:00 0 20 0 20 20"
      expect tab.is_visible("Least painful of 165")
      expect readiness(tab).filter(text => not text.contains("Rated by")) == [carried_bills]

      tab.click("Mon 00:00: Merchants 5 (Shops), Bill payments 20 (Biller settlement)")
      expect tab.is_visible("Ranked 143 of 165")
      expect tab.texts(css(".pains strong")) == ["0", "20", "80"]
    }
  })
}

test "a team's points screen shows what's carried over, and from which week" with test_tabs {
  play(() => {
    tab = crew_in_missed_week().manager.open_tab("/points")
    expect tab.has_text(css(".last-saved"), "Saved by Achieng")
    tab.click("Bill payments")
    expect tab.is_visible("Carried over from the week of 8 Mar, until the lead saves.")
    expect tab.texts(css(".reasons li")) == [
      "Rent day Wed 08:00–18:00 520",
      "Biller settlement Mon, Tue, Wed, Fri, Sat, Sun 00:00–04:00 480",
    ]
  })
}

test "carried-over points that are saved as they are become the team's own" with test_tabs {
  play(() => {
    crew = crew_in_missed_week()
    (tab, ranking) = (crew.bills.open_tab("/points"), crew.manager.open_tab("/ranking"))
    order = rows(ranking)
    expect tab.texts(css(".meter")) == ["1,000 of 1,000 points Carried over"]
    tab.click("Save points")
    wait(5s)
    expect tab.has_text(css(".last-saved"), "Saved by Halima") and tab.is_disabled("Save points")
    expect saved_ratings(crew.bills, :bills, missed_week) == vendor_week().bills
    expect rows(ranking) == order
    expect readiness(ranking)[2].starts_with("Bill payments Rated by Halima")
    for screen in [tab.screen(), ranking.screen()] { expect not screen.contains("Carried over") }

    earlier = counted_points(crew.bills, :bills, next_week) else panic("it was rated")
    expect earlier.spread == vendor_week().bills and not earlier.is_carried
    expect labels.moment(earlier.saved_at) == "1 Mar 2027 at 12:00"
  })
}

test "points are carried over for one week only" with test_tabs {
  play(() => {
    manager = crew_in_missed_week().manager
    move_clock(168h)
    tab = manager.open_tab("/ranking?week={missed_week}")
    expect rows(tab)[0] == "1 Wed 17 Mar, 21:00 – Thu 01:00 0 20 0 20 20"
    expect tab.is_visible("Least painful of 152") and readiness(tab)[2] == carried_bills

    tab.click("Later week")
    expect readiness(tab) == [
      "Cash agents Carried over from the week of 15 Mar",
      "Merchants Carried over from the week of 15 Mar",
      "Bill payments Not rated yet",
    ]
    expect rows(tab)[0] == "1 Mon 22 Mar, 00:00–04:00 0 20 – 20 20"
    tab.click("Announce this window")
    expect tab.texts(css("dialog .alert")) == [
      "Points are carried over from the week of 15 Mar for: Cash agents, Merchants.",
      "No points yet from: Bill payments. This window may hurt them badly.",
    ]
    tab.click("Announce")
    expect tab.texts(css(".grounds .pains small.warning")) == [
      "Carried over from the week of 15 Mar",
      "Carried over from the week of 15 Mar",
      "Not rated, so counted as no pain",
    ]
  })
}

// The manager saves the night crew's shift, and announces the window that's suggested.
fn announce_for_night_crew(crew: Crew) {
  set_limits(crew.manager, night_crew(), missed_week)
  tab = crew.manager.open_tab("/ranking")
  expect tab.texts(css(".window h2")) == ["Tue 16 Mar, 22:00 – Wed 02:00"]
  tab.click("Announce this window")
  expect tab.texts(css("dialog .alert"))
    == ["Points are carried over from the week of 8 Mar for: Bill payments."]
  expect not tab.is_visible("Why not the least painful window?")
  tab.type("Message for everyone (optional)", "Balances are safe.")
  tab.click("Announce")
  expect_first_figures(tab)
}

fn expect_first_figures(tab: BrowserTab) {
  expect tab.is_visible("1st of 8 that fitted") and tab.is_visible("77th of 165 overall")
  expect tab.texts(css(".grounds > .pains strong")) == ["0", "20", "40"]
  expect tab.texts(css(".grounds > .pains small")) == [
    "No points on these hours",
    "Shops (20)",
    "Biller settlement (40)",
    "Carried over from the week of 8 Mar",
  ]
}

test "the record says whose points were carried over, but not to a colleague" with test_tabs {
  play(() => {
    crew = crew_in_missed_week()
    announce_for_night_crew(crew)
    kill()
    start([])
    expect_first_figures(crew.agents.open_tab("/announcements"))

    tab = new_colleague("mal").open_tab("/announcements")
    tab.click("Copy the notice")
    expect tab.copied()
      == "Our service will be paused for maintenance on Tue 16 Mar, 22:00 – Wed 02:00 EAT. Balances are safe."
    expect tab.count(css(".grounds")) == 0
    for secret in ["carried", "Biller settlement"] {
      expect not tab.received_text().contains(secret)
    }
  })
}

test "the record still says so once the team has rated the week" with test_tabs {
  play(() => {
    crew = crew_in_missed_week()
    announce_for_night_crew(crew)
    rate(crew.bills, :bills, ratings_of([(40, 10, 100, "School fees")]), missed_week)
    tab = crew.bills.open_tab("/ranking")
    expect rows(tab)[0] == "1 Mon 15 Mar, 00:00–04:00 0 20 0 20 20"
    expect not tab.screen().contains("Carried over")

    tab.click("Announcements")
    expect_first_figures(tab)
    expect tab.texts(css(".alert.warning")) == [
      "Points have changed since. This window is now 8th of 8 that fit and 160th of 165 overall. Its pain is now: Cash agents 0, Merchants 20, Bill payments 400.",
    ]
  })
}
