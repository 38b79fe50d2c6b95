// The owner's cases for a team that rated a week late, and then missed the next.
import test_tabs { BrowserTab, css }
import server/scenarios { move_clock }
import ../share/spreads { Ratings, ratings_of }
import ./main { play }
import ./points { rate, this_week }
import ./sample_week { crew_without_bills, missed_week, new_crew }

with scenarios

const carried = "Points are carried over from the week of 1 Mar for: Bill payments."
const late = "Bill payments rated the week of 1 Mar late, so their points may miss these hours. This window may hurt them badly."

fn sunday_night() -> Ratings { ratings_of([(164, 4, 250, "Power tokens")]) }

// What the manager is told before they announce the window that starts at this hour.
fn alerts_for(tab: BrowserTab, hour: Int) -> List<Text> {
  tab.click(css("#hour-{hour}"))
  tab.click("Announce this window")
  alerts = tab.texts(css("dialog .alert"))
  tab.click("Cancel")
  alerts
}

fn pains(tab: BrowserTab) -> List<Text> { tab.texts(css(".pains strong")) }

test "the manager is warned of hours that a team rated too late for, and can go on" with test_tabs {
  play(() => {
    crew = crew_without_bills()
    move_clock(151h)  // to Sunday at 19:00
    rate(crew.bills, :bills, sunday_night(), this_week)
    tab = crew.manager.open_tab("/ranking")
    expect tab.texts(css(".window h2")) == ["Mon 8 Mar, 00:00–04:00"]
    expect alerts_for(tab, 163) == [carried, late] and pains(tab) == ["20", "20", "750"]
    expect alerts_for(tab, 164) == [carried] and pains(tab) == ["10", "20", "1,000"]
    expect alerts_for(tab, 0) == [carried, late] and pains(tab) == ["0", "20", "0"]

    for step in ["Announce this window", "Announce"] { tab.click(step) }
    expect tab.texts(css(".notice h2")) == ["Mon 8 Mar, 00:00–04:00"]
    expect not tab.screen().contains(" late")
  })
}

test "a team that rated on Monday at noon was too late for just the morning" with test_tabs {
  play(() => {
    crew = crew_without_bills()
    rate(crew.bills, :bills, sunday_night(), this_week)
    move_clock(151h)
    tab = crew.manager.open_tab("/ranking")
    expect alerts_for(tab, 12) == [carried, late] and alerts_for(tab, 13) == [carried]
  })
}

test "a late change isn't a late rating, if an hour that had begun has points" with test_tabs {
  play(() => {
    crew = crew_without_bills()
    rate(crew.bills, :bills, ratings_of([(56, 1, 500, "Rent"), (164, 1, 500, "Tokens")]), this_week)
    move_clock(151h)
    rate(crew.bills, :bills, ratings_of([(56, 1, 500, "Rent"), (165, 1, 500, "Tokens")]), this_week)
    tab = crew.manager.open_tab("/ranking")
    for hour in [0, 12, 56, 163, 164] { expect alerts_for(tab, hour) == [carried] }
  })
}

// Each team rates the week of 8 March at its own time, and the merchants may rate the next one too.
test "the warning names just the teams that had no chance to rate some of the window"
    with test_tabs {
  set_time_limit(2m)
  play(() => {
    crew = new_crew()
    move_clock(155h + 30m)  // to Sunday at 23:30, before the week begins
    rate(crew.agents, :agents, sunday_night())
    move_clock(1h)
    rate(crew.merchants, :merchants, sunday_night())
    last_missed = each(0, 50)
    move_clock(1h * last_missed)
    rate(crew.bills, :bills, sunday_night())
    is_own = each(false, true)
    if is_own {
      rate(crew.merchants, :merchants, sunday_night(), missed_week)
    }

    tab = crew.manager.open_tab("/ranking")
    for hour in [0, 1, 50, 51] {
      warning = alerts_for(tab, hour).filter(it => it.contains(" late, ")).join("")
      expect not warning.contains("Cash agents")
      expect warning.contains("Merchants") == (hour == 0 and not is_own)
      expect warning.contains("Bill payments") == (hour <= last_missed)
    }
  })
}

test "a late rating draws no warning in its own week" with test_tabs {
  play(() => {
    crew = new_crew()
    rate(crew.bills, :bills, sunday_night(), this_week)
    tab = crew.manager.open_tab("/ranking?week={this_week}")
    expect alerts_for(tab, 13)
      == ["No points yet from: Cash agents, Merchants. This window may hurt them badly."]
  })
}
