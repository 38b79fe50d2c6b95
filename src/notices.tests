// Reading the announcements through the page.
import test_tabs { css }
import server/scenarios { kill, start, wait }
import ./account { joined }
import ./announcing { Choice, announcement, loaded }
import ./main { play }
import ./points { market_from, next_week, rate, this_week }
import ./sample_week { crew_that_has_rated, new_crew }

with scenarios

test "an announcement keeps its figures when the points change, and says what's new"
    with test_tabs {
  play(() => {
    crew = crew_that_has_rated()
    crew.manager.send(announcement(loaded(crew.manager, 75)))
    rate(crew.merchants, :merchants, market_from(72))
    kill()
    start([])

    tab = crew.agents.open_tab("/announcements")
    expect tab.is_visible("Thu 11 Mar, 03:00–07:00") and tab.is_visible("Ranked 2 of 165")
    expect tab.is_visible("Lasts 4 hours. Announced by Wanjiru on 1 Mar 2027 at 12:00.")
    expect tab.is_visible("Why not the best: The vendor is only free then.")
    expect tab.texts(css(".pains strong")) == ["12", "4", "5"]

    // Seven windows now cost the merchants 400, and this one is the first of those.
    expect tab.has_text(
      css(".alert.warning"),
      "now ranks 159 of 165, and its worst-hit team takes 400.",
    )
    crew.manager.send(Server.announcing.call_off(next_week, 1, "It's market day."))
    wait(5s)
    expect tab.count(css(".alert.warning")) == 0
  })
}

test "a window is ranked again at its own length, among those that are left" {
  play(() => {
    crew = new_crew()
    crew.manager.send(announcement(Choice { ..loaded(crew.manager, 100, this_week), length: 10 }))
    wait(7h)
    rate(crew.agents, :agents, market_from(100), this_week)

    // At first the windows began with hour 13, and now they begin with hour 20.
    grounds = crew.agents.send(Server.notices.list())[0].grounds else panic("a lead sees them")
    expect (grounds.assessment.rank, grounds.assessment.window_count) == (88, 146)
    latest = grounds.reassessment else panic("the points have changed")
    expect (latest.rank, latest.window_count, latest.window.pain.agents) == (139, 139, 1_000)
  })
}

test "an invited colleague sees when the pause is, but not what it was based on" with test_tabs {
  play(() => {
    tab = joined("mal").open_tab("/")
    expect tab.is_visible("No pause is planned.")
    manager = crew_that_has_rated().manager
    manager.send(announcement(loaded(manager, 75)))
    wait(5s)
    tab.click("Copy the notice")
    expect tab.copied()
      == "Our service will be paused for maintenance on Thu 11 Mar, 03:00–07:00 EAT. Database upgrade."
    for shown in ["Thu 11 Mar, 03:00–07:00", "Database upgrade."] {
      expect tab.screen().contains(shown)
    }

    for secret in ["Float top-ups", "vendor", "Wanjiru"] {
      expect not tab.received_text().contains(secret)
    }
  })
}

test "the soonest pause comes first, until it's over" with test_tabs {
  play(() => {
    manager = new_crew().manager
    manager.send(announcement(loaded(manager, 0)))
    manager.send(announcement(loaded(manager, 13, this_week)))
    tab = manager.open_tab("/announcements")
    wait(30m)
    tab.reload()
    expect tab.texts(css(".stage"))[0] == "Starts in 29 minutes"  // It's just after 12:30.
    expect not tab.has_text(css(".grounds"), "Why not the best")
    wait(31m)
    expect tab.texts(css(".notice h2")) == ["Mon 1 Mar, 13:00–17:00", "Mon 8 Mar, 00:00–04:00"]
    expect tab.texts(css(".stage"))[0] == "Under way"
    wait(4h)
    expect tab.texts(css(".notice h2")) == ["Mon 8 Mar, 00:00–04:00", "Mon 1 Mar, 13:00–17:00"]
    expect tab.texts(css(".stage"))[1] == "Over" and tab.count(css(".alert")) == 0
  })
}
