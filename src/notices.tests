// Reading the announcements through the page.
import test_tabs { css }
import server/scenarios { kill, move_clock, start, wait }
import ../share/fits { agents_with_top_ups_at, vendor_week }
import ../share/limits { night_crew }
import ../share/spreads { Spread, ratings_of }
import ../share/teams { Team }
import ./access { fake_insider }
import ./account { new_colleague, signed_in }
import ./announcing { Choice, announce_at, announcement, choose_window, within_limits }
import ./limiting { set_limits }
import ./main { play }
import ./points { market_from, next_week, rate, this_week }
import ./sample_week { crew_in_vendor_week, crew_that_has_rated, missed_week, new_crew }
import ./state { Decision, Sheet }

with scenarios

test "an announcement keeps its figures when the points change, and says what's new"
    with test_tabs {
  play(() => {
    crew = crew_that_has_rated()
    announce_at(crew.manager, 75)
    rate(crew.merchants, :merchants, market_from(72))
    kill()
    start([])

    tab = crew.agents.open_tab("/announcements")
    expect tab.is_visible("Thu 11 Mar, 03:00–07:00") and tab.is_visible("Ranked 2 of 165")
    expect tab.is_visible("Lasts 4 hours. Announced by Wanjiru on 1 Mar 2027 at 12:00.")
    expect tab.is_visible("Why not the best: The vendor is only free then.")
    expect tab.texts(css(".pains strong")) == ["12", "4", "5"]

    // Seven windows now cost the merchants 400, and this one is the first of those.
    expect tab.has_text(
      css(".alert.warning"),
      "now ranks 159 of 165, and its worst-hit team takes 400.",
    )
    crew.manager.send(Server.announcing.call_off(next_week, 1, "It's market day."))
    wait(5s)
    expect tab.count(css(".alert.warning")) == 0
  })
}

test "a window that ranks higher once the points change gets a notice, and not a warning"
    with test_tabs {
  play(() => {
    crew = crew_in_vendor_week()
    announce_at(crew.manager, 46)
    rate(crew.bills, :bills, ratings_of([(104, 10, 100, "Rent day")]))

    tab = crew.manager.open_tab("/announcements")
    expect tab.is_visible("Tue 9 Mar, 22:00 – Wed 02:00") and tab.is_visible("Ranked 77 of 165")
    expect tab.texts(css(".pains strong")) == ["0", "20", "40"]
    expect tab.texts(css(".alert")) == [
      "Points have changed since. This window now ranks 6 of 165, and its worst-hit team takes 20.",
    ]
    expect tab.count(css(".alert.warning")) == 0
  })
}

test "a window is ranked again at its own length, among those that are left" {
  play(() => {
    crew = new_crew()
    crew.manager.send(announcement(Choice {
      ..choose_window(crew.manager, 100, this_week),
      length: 10,
    }))

    wait(7h)
    rate(crew.agents, :agents, market_from(100), this_week)

    // At first the windows began with hour 13, and now they begin with hour 20.
    grounds = crew.agents.send(Server.notices.list())[0].grounds else panic("a lead sees them")
    expect (grounds.assessment.rank, grounds.assessment.window_count) == (88, 146)
    latest = grounds.reassessment else panic("the points have changed")
    expect (latest.rank, latest.window_count, latest.window.pain.agents) == (139, 139, 1_000)
  })
}

test "an invited colleague sees when the pause is, but not what it was based on" with test_tabs {
  play(() => {
    tab = new_colleague("mal").open_tab("/")
    expect tab.is_visible("No pause is planned.")
    manager = crew_that_has_rated().manager
    announce_at(manager, 75)
    wait(5s)
    tab.click("Copy the notice")
    expect tab.copied()
      == "Our service will be paused for maintenance on Thu 11 Mar, 03:00–07:00 EAT. Database upgrade."
    for shown in ["Thu 11 Mar, 03:00–07:00", "Database upgrade."] {
      expect tab.screen().contains(shown)
    }

    for secret in ["Float top-ups", "vendor", "Wanjiru"] {
      expect not tab.received_text().contains(secret)
    }
  })
}

test "the soonest pause comes first, until it's over" with test_tabs {
  play(() => {
    manager = new_crew().manager
    announce_at(manager, 0)
    announce_at(manager, 13, this_week)
    tab = manager.open_tab("/announcements")
    wait(30m)
    tab.reload()
    expect tab.texts(css(".stage"))[0] == "Starts in 29 minutes"  // It's just after 12:30.
    expect not tab.has_text(css(".grounds"), "Why not the best")
    wait(31m)
    expect tab.texts(css(".notice h2")) == ["Mon 1 Mar, 13:00–17:00", "Mon 8 Mar, 00:00–04:00"]
    expect tab.texts(css(".stage"))[0] == "Under way"
    wait(4h)
    expect tab.texts(css(".notice h2")) == ["Mon 8 Mar, 00:00–04:00", "Mon 1 Mar, 13:00–17:00"]
    expect tab.texts(css(".stage"))[1] == "Over" and tab.count(css(".alert")) == 0
  })
}

test "a lead or an admin reads the limits in the record, which clearing them doesn't touch"
    with test_tabs {
  play(() => {
    crew = crew_in_vendor_week()
    set_limits(crew.manager, night_crew())
    crew.manager.send(within_limits(crew.manager, 46))
    tabs = [crew.bills, signed_in("admin")].map(reader => reader.open_tab("/announcements"))
    for _ in ["as announced", "once cleared"] {
      for tab in tabs {
        expect tab.is_visible("1st of 8 that fitted") and tab.is_visible("77th of 165 overall")
        expect tab.texts(css(".limits dd"))
          == ["Mon, Tue 22:00–05:00 the next day", "Vendor on site."]
        expect tab.texts(css(".rival h3")) == ["Best overall Wed 10 Mar, 21:00 – Thu 01:00"]
        expect tab.texts(css(".pains strong")) == ["0", "20", "40", "0", "20", "0"]
        expect tab.count(css(".alert")) == 0 and not tab.screen().contains("Why not")
      }

      set_limits(crew.manager, none)
      wait(5s)
    }

    colleagues_tab = new_colleague("mal").open_tab("/announcements")
    expect colleagues_tab.is_visible("Tue 9 Mar, 22:00 – Wed 02:00")
      and colleagues_tab.is_visible("Database upgrade.")
    expect not colleagues_tab.received_text().contains("Vendor on site.")
    expect colleagues_tab.count(css(".grounds")) == 0
  })
}

test "the record of a lower window has its own reason, and the best that fitted" with test_tabs {
  play(() => {
    crew = crew_in_vendor_week()
    set_limits(crew.manager, night_crew(notice: 48, deadline: 168))
    crew.manager.send(within_limits(crew.manager, 47, why: "The bank is late."))
    kill()
    start([])

    tab = crew.agents.open_tab("/announcements")
    expect tab.is_visible("3rd of 8 that fitted") and tab.is_visible("133rd of 165 overall")
    expect tab.texts(css(".limits dd"))[..2] == ["48 hours", "Sun 24:00"]
    expect tab.is_visible("Why not the best that fitted: The bank is late.")
    expect tab.texts(css(".rival h3"))[0] == "Best that fits Tue 9 Mar, 22:00 – Wed 02:00"
    expect tab.texts(css(".pains strong")) == ["0", "20", "60", "0", "20", "40", "0", "20", "0"]
  })
}

test "after points change, a window is placed by the recorded limits and the announcement's time"
    with test_tabs {
  play(() => {
    crew = crew_in_vendor_week()
    set_limits(crew.manager, night_crew(notice: 48))
    crew.manager.send(within_limits(crew.manager, 46))
    set_limits(crew.manager, none)
    move_clock(168h)
    rate(crew.agents, :agents, agents_with_top_ups_at(48))

    tab = crew.agents.open_tab("/announcements")
    expect tab.is_visible("1st of 8 that fitted")
      and tab.texts(css(".pains strong"))[..3] == ["0", "20", "40"]
    expect tab.texts(css(".alert.warning")) == [
      "Points have changed since. This window is now 2nd of 8 that fit and 116th of 152 overall. Its pain is now: Cash agents 10, Merchants 20, Bill payments 40.",
    ]

    // Monday's 22:00 had overtaken it, but has now begun.
    move_clock(10h)
    tab.reload()
    expect tab.has_text(css(".alert"), "now 1st of 7 that fit")
  })
}

test "an announcement from before points were carried over still says that a team wasn't rated" {
  now = weeks.moment_at(next_week, 12)
  var db = State {}
  for team in Team.all {
    week = if team == :bills { next_week } else { missed_week }
    spread = Spread.of(vendor_week().get(team)) else never
    sheet = state.sealed(team.name, Sheet { spread, saved_by: "ann", saved_at: now })
    db.sheets.put((week, team.name), sheet)
    db.revisions.put(week, db.revision(week) + 1)
  }

  // This is what that release saved.
  counted_then = ByTeam { ..vendor_week(), bills: spreads.unrated() }
  assessment = assessments.of_window(counted_then, 4, 0, 0) else never
  pause = Pause {
    start: 0,
    length: 4,
    revision: 2,
    message: "",
    announced_at: now,
    decision: state.sealed("bo", Decision { made_by: "bo", assessment, why_not_best: "" }),
  }

  grounds = grounds_for(db, fake_insider(), Calendar(missed_week, now), pause)
  expect grounds.assessment.window.pain == ByTeam { agents: 0, merchants: 20, bills: 0 }
  expect (grounds.assessment.rank, grounds.assessment.window_count) == (1, 165)
  expect grounds.assessment.causes.bills is none and not grounds.carried.bills
  expect grounds.reassessment is none
}
