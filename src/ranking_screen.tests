// Reading the ranking through the page. The figures were worked out by hand from sample_week.tests.
import test_tabs { BrowserTab, css }
import server/scenarios { wait }
import ./account { joined }
import ./main { play }
import ./points { market_from, rate }
import ./sample_week { crew_that_has_rated, new_crew }

with scenarios

fn rows(tab: BrowserTab) -> List<Text> { tab.texts(css("tbody tr")) }
fn verdict(tab: BrowserTab) -> Text { tab.texts(css(".verdict"))[0] }

test "the windows are listed in order, with each team's pain" with test_tabs {
  play(() => {
    tab = crew_that_has_rated().manager.open_tab("/")
    expect rows(tab)[..4] == [
      "1 Thu 11 Mar, 02:00–06:00 8 4 10 10 22",
      "2 Thu 11 Mar, 03:00–07:00 12 4 5 12 21",
      "3 Mon 8 Mar, 03:00–07:00 12 4 6 12 22",
      "4 Tue 9 Mar, 03:00–07:00 12 4 6 12 22",
    ]

    tab.type("Hours to pause", "6")
    expect rows(tab)[0] == "1 Thu 11 Mar, 01:00–07:00 12 6 15 15 33"
    expect tab.is_visible("Least painful of 163")
  })
}

test "the best window is explained, and outlined on the map" with test_tabs {
  play(() => {
    tab = crew_that_has_rated().manager.open_tab("/ranking")
    expect tab.texts(css(".window h2")) == ["Thu 11 Mar, 02:00–06:00"]
    expect tab.texts(css(".pains li")) == [
      "Cash agents 8 Float top-ups (8)",
      "Merchants 4 Fuel stations (4)",
      "Bill payments Worst hit 10 Biller settlement (10)",
    ]
    expect verdict(tab).starts_with("No team takes more than 10 here.")
    expect tab.attribute(css(".pains .team-merchants .bar span"), "style")?.contains("40%") == true

    expect tab.count(css(".hour[aria-pressed=true]")) == 4
    expect tab.count(css("#hour-74[aria-pressed=true], #hour-77[aria-pressed=true]")) == 2
    expect tab.name_of(css("#hour-74"))
      == "Thu 02:00: Merchants 1 (Fuel stations), Bill payments 5 (Biller settlement)"
    expect tab.attribute(css("#hour-56 .team-bills"), "style")?.contains("100%") == true
    expect tab.attribute(css("#hour-56 .team-agents"), "style")?.contains("59%") == true
  })
}

test "another window is compared with the best" with test_tabs {
  play(() => {
    tab = crew_that_has_rated().manager.open_tab("/ranking")
    tab.click("Tue 9 Mar, 02:00–06:00")
    expect tab.is_visible("Ranked 10 of 165")
    expect verdict(tab) == "The worst-hit team takes 12 here, against 10 in the best window."
    tab.click(css("#hour-167"))
    expect tab.texts(css(".window h2")) == ["Sun 14 Mar, 20:00–24:00"]
    tab.click("Back to the best")
    expect tab.is_visible("Least painful of 165")
  })
}

test "a window that ties on the worst hit is told apart by its total or its start" with test_tabs {
  play(() => {
    tab = crew_that_has_rated().manager.open_tab("/ranking?hours=3")
    expect rows(tab)[0] == "1 Thu 11 Mar, 03:00–06:00 8 3 5 8 16"
    tab.click("Mon 8 Mar, 03:00–06:00")
    expect verdict(tab).ends_with("but the total is 17, against 16.")
    tab.type("Hours to pause", "1")
    tab.click("Mon 8 Mar, 05:00–06:00")
    expect verdict(tab) == "It ties with the best window, which starts earlier."
  })
}

test "a team that hasn't rated is marked, and the ranking follows its points" with test_tabs {
  play(() => {
    crew = new_crew()
    tab = crew.bills.open_tab("/ranking")
    expect rows(tab)[0] == "1 Mon 8 Mar, 00:00–04:00 – – – 0 0"
    rate(crew.agents, :agents, market_from(0))
    wait(5s)
    expect rows(tab)[0] == "1 Mon 8 Mar, 10:00–14:00 0 – – 0 0"
    expect tab.count(css(".readiness li"), showing: "Not rated yet") == 2
    expect tab.texts(css(".pains li"))[1] == "Merchants – Not rated, so counted as no pain"
  })
}

test "only the windows that haven't begun are ranked" with test_tabs {
  play(() => {
    tab = new_crew().manager.open_tab("/ranking")
    tab.click("Earlier week")
    expect rows(tab)[0] == "1 Mon 1 Mar, 13:00–17:00 – – – 0 0"
    expect tab.is_visible("Least painful of 152")
    tab.click("Earlier week")
    expect tab.is_visible("No 4-hour window is left in this week.")
  })
}

test "a colleague who follows a link to the ranking is told why they can't see it" with test_tabs {
  play(() => {
    expect joined("mal").open_tab("/ranking").has_text(css("h1"), "Ask an admin for a role.")
  })
}

test "a length that can't be ranked is pointed out" with test_tabs {
  play(() => {
    tab = new_crew().manager.open_tab("/ranking")
    for typed in ["", "0", "169", "2.5"] {
      tab.type("Hours to pause", typed)
      expect tab.has_text(css(".alert"), "Enter a whole number of hours, from 1 to 168.")
    }

    tab.type("Hours to pause", "168")
    expect rows(tab) == ["1 Mon 8 Mar, 00:00 – Sun 24:00 – – – 0 0"]
      and tab.count(css(".alert")) == 0
    tab.click("Ranking")
    expect tab.value("Hours to pause") == "4"
  })
}

test "the first and the last week of the calendar can be opened" with test_tabs {
  play(() => {
    tab = new_crew().agents
      .open_tab("/{each("ranking", "points")}?week={each("0000-01-03", "9999-12-27")}")
    tab.click("Earlier week")
    expect tab.is_visible("Earlier week") and not tab.is_visible("Save points")
  })
}

test "the windows can be narrowed to one day, and keep their ranks" with test_tabs {
  play(() => {
    tab = crew_that_has_rated().manager.open_tab("/ranking")
    tab.click(css("button", text: "Day"))
    tab.click(css("[role=menuitemcheckbox], label", showing: "Sun"))
    expect rows(tab)[0] == "8 Sun 14 Mar, 03:00–07:00 12 4 6 12 22"
  })
}
