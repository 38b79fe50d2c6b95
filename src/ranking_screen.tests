// Reading the ranking through the page. The figures were worked out by hand from sample_week.tests.
import test_tabs { BrowserTab, css }
import server/scenarios { move_clock, wait }
import ../share/limits { Shift, limits_of, night_crew, weekend_crew }
import ./account { new_colleague, signed_in }
import ./announcing { within_limits }
import ./limiting { set_limits }
import ./main { play }
import ./points { market_from, rate }
import ./sample_week { crew_in_vendor_week, crew_that_has_rated, new_crew }

with scenarios

pub fn rows(tab: BrowserTab) -> List<Text> { tab.texts(css("tbody tr")) }
fn verdict(tab: BrowserTab) -> Text { tab.texts(css(".verdict"))[0] }

test "the windows are listed in order, with each team's pain" with test_tabs {
  play(() => {
    tab = crew_that_has_rated().manager.open_tab("/")
    expect rows(tab)[..4] == [
      "1 Thu 11 Mar, 02:00–06:00 8 4 10 10 22",
      "2 Thu 11 Mar, 03:00–07:00 12 4 5 12 21",
      "3 Mon 8 Mar, 03:00–07:00 12 4 6 12 22",
      "4 Tue 9 Mar, 03:00–07:00 12 4 6 12 22",
    ]

    tab.type("Hours to pause", "6")
    expect rows(tab)[0] == "1 Thu 11 Mar, 01:00–07:00 12 6 15 15 33"
    expect tab.is_visible("Least painful of 163")
  })
}

test "the best window is explained, and outlined on the map" with test_tabs {
  play(() => {
    tab = crew_that_has_rated().manager.open_tab("/ranking")
    expect tab.texts(css(".window h2")) == ["Thu 11 Mar, 02:00–06:00"]
    expect tab.texts(css(".pains li")) == [
      "Cash agents 8 Float top-ups (8)",
      "Merchants 4 Fuel stations (4)",
      "Bill payments Worst hit 10 Biller settlement (10)",
    ]
    expect verdict(tab).starts_with("No team takes more than 10 here.")
    expect tab.attribute(css(".pains .team-merchants .bar span"), "style")?.contains("40%") == true

    expect tab.count(css(".hour[aria-pressed=true]")) == 4
    expect tab.count(css("#hour-74[aria-pressed=true], #hour-77[aria-pressed=true]")) == 2
    expect tab.name_of(css("#hour-74"))
      == "Thu 02:00: Merchants 1 (Fuel stations), Bill payments 5 (Biller settlement)"
    expect tab.attribute(css("#hour-56 .team-bills"), "style")?.contains("100%") == true
    expect tab.attribute(css("#hour-56 .team-agents"), "style")?.contains("59%") == true
  })
}

test "another window is compared with the best" with test_tabs {
  play(() => {
    tab = crew_that_has_rated().manager.open_tab("/ranking")
    tab.click("Tue 9 Mar, 02:00–06:00")
    expect tab.is_visible("Ranked 10 of 165")
    expect verdict(tab) == "The worst-hit team takes 12 here, against 10 in the best window."
    tab.click(css("#hour-167"))
    expect tab.texts(css(".window h2")) == ["Sun 14 Mar, 20:00–24:00"]
    tab.click("Back to the best")
    expect tab.is_visible("Least painful of 165")
  })
}

test "a window that ties on the worst hit is told apart by its total or its start" with test_tabs {
  play(() => {
    tab = crew_that_has_rated().manager.open_tab("/ranking?hours=3")
    expect rows(tab)[0] == "1 Thu 11 Mar, 03:00–06:00 8 3 5 8 16"
    tab.click("Mon 8 Mar, 03:00–06:00")
    expect verdict(tab).ends_with("but the total is 17, against 16.")
    tab.type("Hours to pause", "1")
    tab.click("Mon 8 Mar, 05:00–06:00")
    expect verdict(tab) == "It ties with the best window, which starts earlier."
  })
}

test "a team that hasn't rated is marked, and the ranking follows its points" with test_tabs {
  play(() => {
    crew = new_crew()
    tab = crew.bills.open_tab("/ranking")
    expect rows(tab)[0] == "1 Mon 8 Mar, 00:00–04:00 – – – 0 0"
    rate(crew.agents, :agents, market_from(0))
    wait(5s)
    expect rows(tab)[0] == "1 Mon 8 Mar, 10:00–14:00 0 – – 0 0"
    expect tab.count(css(".readiness li"), showing: "Not rated yet") == 2
    expect tab.texts(css(".pains li"))[1] == "Merchants – Not rated, so counted as no pain"
  })
}

test "only the windows that haven't begun are ranked" with test_tabs {
  play(() => {
    tab = new_crew().manager.open_tab("/ranking")
    tab.click("Earlier week")
    expect rows(tab)[0] == "1 Mon 1 Mar, 13:00–17:00 – – – 0 0"
    expect tab.is_visible("Least painful of 152")
    tab.click("Earlier week")
    expect tab.is_visible("No 4-hour window is left in this week.")
  })
}

test "a colleague who follows a link to the ranking is told why they can't see it" with test_tabs {
  play(() => {
    expect new_colleague("mal").open_tab("/ranking").has_text(css("h1"), "Ask an admin for a role.")
  })
}

test "a length that can't be ranked is pointed out" with test_tabs {
  play(() => {
    tab = new_crew().manager.open_tab("/ranking")
    for typed in ["", "0", "169", "2.5"] {
      tab.type("Hours to pause", typed)
      expect tab.has_text(css(".alert"), "Enter a whole number of hours, from 1 to 168.")
    }

    tab.type("Hours to pause", "168")
    expect rows(tab) == ["1 Mon 8 Mar, 00:00 – Sun 24:00 – – – 0 0"]
      and tab.count(css(".alert")) == 0
    tab.click("Ranking")
    expect tab.value("Hours to pause") == "4"
  })
}

test "the first and the last week of the calendar can be opened" with test_tabs {
  play(() => {
    tab = new_crew().agents
      .open_tab("/{each("ranking", "points")}?week={each("0000-01-03", "9999-12-27")}")
    tab.click("Earlier week")
    expect tab.is_visible("Earlier week") and not tab.is_visible("Save points")
  })
}

test "the windows can be narrowed to one day, and keep their ranks" with test_tabs {
  play(() => {
    tab = crew_that_has_rated().manager.open_tab("/ranking")
    tab.click(css("button", text: "Day"))
    tab.click(css("[role=menuitemcheckbox], label", showing: "Sun"))
    expect rows(tab)[0] == "8 Sun 14 Mar, 03:00–07:00 12 4 6 12 22"
  })
}

test "with limits, a manager sees the windows that fit, and can switch to all" with test_tabs {
  play(() => {
    manager = crew_in_vendor_week().manager
    tab = manager.open_tab("/ranking")
    unlimited = rows(tab)
    set_limits(manager, night_crew())
    wait(5s)
    expect rows(tab).size == 8
      and rows(tab)[..3] == [
        "1 77 Tue 9 Mar, 22:00 – Wed 02:00 0 20 40 40 60",
        "2 127 Mon 8 Mar, 22:00 – Tue 02:00 10 20 40 40 70",
        "3 133 Tue 9 Mar, 23:00 – Wed 03:00 0 20 60 60 80",
      ]

    tab.click("All (165)")
    expect rows(tab) == unlimited.map(row => "– Doesn't fit {row}")
    tab.click("Those that fit (8)")
    set_limits(manager, weekend_crew())
    wait(5s)
    expect tab.texts(css("tbody .when"))
      == ["Sat 13 Mar, 20:00–24:00", "Sat 13 Mar, 21:00 – Sun 01:00"]
    expect tab.texts(css("tbody .pain")) == ["10", "20", "0", "0", "20", "20"]

    set_limits(manager, none)
    wait(5s)
    expect rows(tab) == unlimited and not tab.is_visible("All (165)")
  })
}

test "the best that fits is shown with the best overall, on bars of one scale" with test_tabs {
  play(() => {
    manager = crew_in_vendor_week().manager
    set_limits(manager, night_crew())
    tab = manager.open_tab("/ranking")
    expect tab.texts(css(".window h2")) == ["Tue 9 Mar, 22:00 – Wed 02:00"]
    expect tab.is_visible("1st of 8 that fit") and tab.is_visible("77th of 165 overall")
    expect tab.texts(css(".rival h3")) == ["Best overall Wed 10 Mar, 21:00 – Thu 01:00"]
    expect tab.texts(css(".pains strong")) == ["0", "20", "40", "0", "20", "0"]
    for list in [".window > .pains", ".rival"] {
      expect tab.attribute(css("{list} .team-merchants .bar span"), "style")?.contains("50%")
        == true
    }

    expect verdict(tab)
      == "The worst-hit team takes 40 here, against 20 in the best window overall."
  })
}

test "a window that's both the best that fits and the best overall is shown once" with test_tabs {
  play(() => {
    manager = crew_in_vendor_week().manager
    set_limits(manager, limits_of([Shift { days: [2], from: 20, until: 5 }]))
    tab = manager.open_tab("/ranking")
    expect tab.texts(css(".window h2")) == ["Wed 10 Mar, 21:00 – Thu 01:00"]
    expect tab.is_visible("1st of 6 that fit") and tab.is_visible("1st of 165 overall")
    expect tab.count(css(".rival")) == 0

    tab.click("Wed 10 Mar, 20:00–24:00")
    expect tab.texts(css(".window > .pains strong")) == ["10", "20", "0"]
    expect tab.is_visible("6th of 6 that fit") and tab.is_visible("13th of 165 overall")
    expect tab.texts(css(".rival h3"))
      == ["Best that fits, and best overall Wed 10 Mar, 21:00 – Thu 01:00"]
    expect tab.texts(css(".rival .pains strong")) == ["0", "20", "0"]
    expect verdict(tab)
      == "The worst hit is the same as in the best window overall, but the total is 30, against 20."
  })
}

test "the card and the server name only the first limit that a window breaks" with test_tabs {
  play(() => {
    manager = crew_in_vendor_week().manager
    shifts = [Shift { days: [2], from: 20, until: 5 }]
    for (wanted, fault) in [
      (limits_of(shifts, notice: 200, deadline: 24), "gives too little notice"),
      (limits_of(shifts, deadline: 24), "ends after the deadline"),
      (limits_of(shifts), "is outside the crew's shifts"),
    ] {
      set_limits(manager, wanted)
      tab = manager.open_tab("/ranking")
      tab.click(css("#hour-22"))
      expect tab.texts(css(".window h2")) == ["Mon 8 Mar, 22:00 – Tue 02:00"]
      expect tab.texts(css(".window .alert")) == ["This window {fault}, so it can't be announced."]
      expect manager.send(within_limits(manager, 22, why: "It's urgent.")) fails e
        and e.message == "That window {fault}. Choose another, or change the limits first."
    }
  })
}

test "the map marks the hours that are ruled out, and says why one that's picked won't do"
    with test_tabs {
  play(() => {
    manager = crew_in_vendor_week().manager
    set_limits(manager, night_crew())
    tab = manager.open_tab("/ranking")
    expect tab.count(css(".ruled-out")) == 168 - 14
    expect [21, 22, 28, 29].map(hour => tab.count(css("#hour-{hour} .ruled-out"))) == [1, 0, 0, 1]
    expect tab.name_of(css("#hour-21"))
      == "Mon 21:00: Merchants 5 (Shops). Ruled out, since it is outside the crew's shifts"

    tab.click(css("#hour-69"))
    expect tab.is_visible("This window is outside the crew's shifts, so it can't be announced.")
    tab.click("Back to the best")
    expect tab.is_visible("1st of 8 that fit")

    // A window that was picked gives way to the best once it stops fitting.
    tab.click(css("#hour-47"))
    set_limits(manager, night_crew(notice: 178, deadline: 50))
    wait(5s)
    expect tab.count(css(".ruled-out")) == 168 - 10 and tab.is_visible("1st of 4 that fit")
  })
}

test "if nothing fits, the screen gives the longest pause that would" with test_tabs {
  play(() => {
    manager = crew_in_vendor_week().manager
    set_limits(manager, night_crew(deadline: 26))
    tab = manager.open_tab("/ranking")
    expect rows(tab) == ["1 127 Mon 8 Mar, 22:00 – Tue 02:00 10 20 40 40 70"]

    set_limits(manager, night_crew(deadline: 25))
    tab.reload()
    expect tab.is_visible(
      "No 4-hour window fits these limits. The longest pause that would fit is 3 hours."
    )
    tab.type("Hours to pause", "3")
    expect rows(tab) == ["1 52 Mon 8 Mar, 22:00 – Tue 01:00 5 15 20 20 40"]
    expect tab.is_visible("52nd of 166 overall") and tab.count(css(".nothing-fits")) == 0

    set_limits(manager, night_crew(deadline: 22))
    wait(5s)
    expect tab.is_visible("No 3-hour window fits these limits. No shorter pause would fit either.")
  })
}

test "a lead and an admin keep the whole ranking, and only managers are sent the limits"
    with test_tabs {
  play(() => {
    crew = crew_in_vendor_week()
    set_limits(crew.manager, night_crew())
    for i, reader in [crew.agents, signed_in("admin"), new_colleague("mal")] {
      tab = reader.open_tab("/ranking")
      if i < 2 {
        expect tab.is_visible("Least painful of 165") and tab.count(css(".ruled-out")) == 0
        expect rows(tab)[0] == "1 Wed 10 Mar, 21:00 – Thu 01:00 0 20 0 20 20"
      }

      for path in ["/points", "/announcements"] { tab.visit(path) }
      expect not tab.received_text().contains("Vendor on site.")
    }

    expect crew.manager.open_tab("/ranking").received_text().contains("Vendor on site.")
  })
}

test "notice runs out by the server's clock, even if the device's hour hasn't turned"
    with test_tabs {
  play(() => {
    manager = new_crew().manager
    tab = manager.open_tab("/ranking")
    move_clock(59m)
    set_limits(manager, limits_of([], notice: 168))
    wait(5s)
    expect tab.is_visible("1st of 152 that fit")
    wait(1m)
    expect tab.is_visible("1st of 151 that fit")
  })
}
