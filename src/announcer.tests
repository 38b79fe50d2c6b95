// A manager announces a pause through the page.
import test_tabs { css, role }
import server/scenarios { move_clock, wait }
import ../share/limits { limits_of, night_crew }
import ../share/teams { Team }
import ./account { signed_in }
import ./announcing { announce_at }
import ./limiting { set_limits }
import ./main { play }
import ./notices
import ./people { invited }
import ./points { market_from, rate, this_week }
import ./sample_week { crew_in_vendor_week, crew_that_has_rated, new_crew }

with scenarios

test "the best window is announced once, whatever the network does" with test_tabs {
  play(() => {
    tab = crew_that_has_rated().manager.open_tab("/ranking?hours=6")
    tab.click("Announce this window")
    expect not tab.is_visible("Why not the least painful window?")
    tab.type("Message for everyone (optional)", "Balances are safe.")
    tab.set_network(each(:ok, :lost_request(1), :lost_reply(1)))
    tab.click("Announce")
    wait(45s)
    expect tab.texts(css(".notice h2")) == ["Thu 11 Mar, 01:00–07:00"]
    expect tab.is_visible("Balances are safe.")
      and tab.texts(css(".pains strong")) == ["12", "6", "15"]

    tab.click("Ranking")
    expect tab.has_text(css(".planned"), "Thu 11 Mar, 01:00–07:00")
    expect not tab.is_visible("Announce this window")
    tab.click("Earlier week")
    expect tab.is_visible("Announce this window")
  })
}

test "a lower window is announced once the manager says why" with test_tabs {
  play(() => {
    tab = crew_that_has_rated().manager.open_tab("/ranking")
    tab.click("Sun 14 Mar, 03:00–07:00")
    tab.click("Announce this window")
    tab.click("Announce")
    expect tab.is_visible("Say why the least painful window won't do.")
    tab.type("Why not the least painful window?", "The bank is only ready on Sunday.")
    tab.click("Announce")
    expect tab.texts(css(".notice h2")) == ["Sun 14 Mar, 03:00–07:00"]
      and tab.is_visible("Ranked 8 of 165")
  })
}

test "an announcement that a lead's change overtakes is refused" with test_tabs {
  play(() => {
    crew = new_crew()
    tab = crew.manager.open_tab("/ranking")
    tab.click("Announce this window")
    tab.set_network(:late_request(2s))
    tab.click("Announce")
    rate(crew.merchants, :merchants, market_from(0))
    wait(5s)
    expect tab.has_text(css("dialog"), "Nothing was announced, because points changed")
    expect crew.manager.send(Server.notices.list()).is_empty() and tab.is_disabled("Announce")

    tab.click("See the new ranking")
    expect tab.has_text(css(".window"), "Merchants changed their points after you loaded")
    expect not tab.is_visible("Announce this window")
    tab.click("Use the new ranking")
    tab.click("Announce this window")
    expect tab.has_text(css("dialog"), "No points yet from: Cash agents, Bill payments.")
    tab.click("Announce")
    wait(5s)
    expect tab.texts(css(".notice h2")) == ["Mon 8 Mar, 10:00–14:00"]
  })
}

test "a page that hasn't heard of a change sends the revision that it showed" with test_tabs {
  play(() => {
    crew = new_crew()
    tab = crew.manager.open_tab("/ranking")
    tab.click("Announce this window")
    tab.set_network(:offline)
    rate(crew.merchants, :merchants, market_from(0))
    tab.click("Announce")
    tab.set_network(:ok)
    wait(20s)
    expect tab.has_text(css("dialog"), "Nothing was announced, because points changed")
    expect crew.manager.send(Server.notices.list()).is_empty()
  })
}

test "a manager has to accept the new ranking after several changes, or a new length"
    with test_tabs {
  play(() => {
    crew = new_crew()
    tab = crew.manager.open_tab("/ranking")
    tab.click("Announce this window")
    rate(crew.merchants, :merchants, market_from(0))
    rate(crew.bills, :bills, market_from(10))
    wait(5s)
    expect tab.is_disabled("Announce")
    tab.click("See the new ranking")
    tab.type("Hours to pause", "30")
    expect not tab.is_visible("Announce this window")

    for step in ["Use the new ranking", "Announce this window", "Announce"] { tab.click(step) }
    expect tab.texts(css(".notice h2")) == ["Mon 8 Mar, 20:00 – Wed 02:00"]
  })
}

test "a week that's too far ahead has a ranking, but no button to announce" with test_tabs {
  play(() => {
    tab = invited("ann", :manager).0.open_tab("/ranking?week=2027-03-15")
    expect tab.is_visible("Least painful of 165") and not tab.is_visible("Announce this window")
  })
}

test "a manager is told if the window begins, or another announces, while they type"
    with test_tabs {
  play(() => {
    (bo, _) = invited("bo", :manager)
    tab = invited("ann", :manager).0.open_tab("/ranking?week={this_week}")
    tab.click("Announce this window")
    refusal = each("already begun", "already been announced")
    if refusal == "already begun" { wait(61m) } else { announce_at(bo, 99, this_week) }

    tab.click("Announce")
    expect tab.has_text(css("dialog"), refusal)
  })
}

test "a lead or an admin sees the ranking, with no button to announce" with test_tabs {
  play(() => {
    for reader in [invited("ann", :agents_lead).0, signed_in("admin")] {
      tab = reader.open_tab("/ranking")
      expect tab.is_visible("Least painful of 165") and not tab.is_visible("Announce this window")
    }
  })
}

test "a manager calls a pause off, which stays on record, and announces another" with test_tabs {
  play(() => {
    crew = new_crew()
    announce_at(crew.manager, 22)
    (tab, leads_tab) =
      (crew.manager.open_tab("/announcements"), crew.bills.open_tab("/announcements"))
    expect not leads_tab.is_visible(role(:button, "Call off"))
    tab.click("Call off")
    tab.click("Call it off")
    expect tab.is_visible("Say why it's being called off.")
    tab.type("Why?", "Not ready.")
    tab.click("Call it off")

    for step in ["Ranking", "Announce this window", "Announce"] { tab.click(step) }
    wait(5s)
    expect leads_tab.texts(css(".notice h2"))
      == ["Mon 8 Mar, 00:00–04:00", "Mon 8 Mar, 22:00 – Tue 02:00"]
    expect leads_tab.is_visible("Called off by Wanjiru on 1 Mar 2027 at 12:00: Not ready.")
  })
}

test "another manager calls off a week's second pause, and both are named" with test_tabs {
  play(() => {
    (ann, _) = invited("Ann", :manager)
    announce_at(ann, 13, this_week)
    wait(5h)
    announce_at(ann, 99, this_week)
    tab = invited("Bo", :manager).0.open_tab("/announcements")
    tab.click("Call off")
    tab.type("Why?", "One was enough.")
    tab.click("Call it off")
    expect tab.texts(css(".stage")) == ["Called off", "Over"]
    expect tab.is_visible("Lasts 4 hours. Announced by Ann on 1 Mar 2027 at 17:00.")
    expect tab.is_visible("Called off by Bo on 1 Mar 2027 at 17:00: One was enough.")
  })
}

test "a manager's message is still there after a lead's change sends them back to the ranking"
    with test_tabs {
  play(() => {
    crew = new_crew()
    tab = crew.manager.open_tab("/ranking")
    tab.click("Announce this window")
    tab.type("Message for everyone (optional)", "Balances are safe.")
    rate(crew.merchants, :merchants, market_from(0))
    wait(5s)
    for step in ["See the new ranking", "Use the new ranking", "Announce this window"] {
      tab.click(step)
    }

    expect tab.value("Message for everyone (optional)") == "Balances are safe."
  })
}

test "whatever interrupts a manager, the pause that they go on to announce has their words"
    with test_tabs {
  set_time_limit(2m)
  play(() => {
    (crew, (bo, _)) = (new_crew(), invited("bo", :manager))
    tab = crew.manager.open_tab("/ranking?week={this_week}")
    tab.click(css("#hour-14"))
    tab.click("Announce this window")
    tab.type("Why not the least painful window?", "The bank isn't ready.")
    tab.type("Message for everyone (optional)", "Balances are safe.")
    match each("points change", "window begins", "another announces", "escape", "no window") {
      "points change" => {
        rate(crew.bills, :bills, market_from(140), this_week)
        wait(5s)
        for step in ["See the new ranking", "Use the new ranking"] { tab.click(step) }
      }
      "window begins" => {
        move_clock(2h)
        for step in ["Announce", "Cancel"] { tab.click(step) }
      }
      "another announces" => {
        announce_at(bo, 99, this_week)
        for step in ["Announce", "Cancel"] { tab.click(step) }
        bo.send(Server.announcing.call_off(this_week, 1, "Yours is better."))
      }
      "escape" => tab.press("escape")
      else => {
        tab.click("Cancel")
        for hours in ["160", "4"] { tab.type("Hours to pause", hours) }
      }
    }

    // The best window needs no reason, so it mustn't be given one that the manager can't see.
    wait(5s)
    is_best = each(false, true)
    tab.click(css(if is_best { "#hour-0" } else { "#hour-50" }))
    for step in ["Announce this window", "Announce"] { tab.click(step) }
    notice = bo.send(Server.notices.list())[0]
    expect notice.message == "Balances are safe."
    expect notice.grounds?.why_not_best == (if is_best { "" } else { "The bank isn't ready." })
  })
}

test "a manager's message is quoted to them after a reload" with test_tabs {
  play(() => {
    tab = invited("ann", :manager).0.open_tab("/ranking")
    tab.click("Announce this window")
    tab.type("Message for everyone (optional)", "Balances are safe.")
    wait(2s)
    tab.reload()
    expect tab.screen().contains("Balances are safe.")
  })
}

test "a length that has no windows doesn't accept a new ranking" with test_tabs {
  play(() => {
    crew = new_crew()
    tab = crew.manager.open_tab("/ranking?week={this_week}&hours=16")
    tab.type("Hours to pause", "160")
    rate(crew.merchants, :merchants, market_from(13), this_week)
    wait(5s)
    tab.type("Hours to pause", "16")
    expect tab.is_visible("Use the new ranking") and not tab.is_visible("Announce this window")
  })
}

type Browsing = enter_length | enter_too_long | enter_nonsense | pick | let_an_hour_pass

test "nothing that a manager does on a changed ranking accepts it, but the button" with test_tabs {
  set_time_limit(2m)
  play(() => {
    tab = invited("ann", :manager).0.open_tab("/ranking?week={this_week}")
    rate(invited("bo", :bills_lead).0, :bills, market_from(13), this_week)
    wait(1s)
    for step in [each(Browsing.all), each(Browsing.all)] {
      match step {
        :enter_length => tab.type("Hours to pause", "30")
        :enter_too_long => tab.type("Hours to pause", "168")
        :enter_nonsense => tab.type("Hours to pause", "0")
        :pick => if tab.count(css(".hour")) > 0 { tab.click(css("#hour-50")) }
        :let_an_hour_pass => move_clock(1h)
      }

      wait(3s)
    }

    tab.type("Hours to pause", "4")
    expect tab.is_visible("Use the new ranking") and not tab.is_visible("Announce this window")
  })
}

test "a manager is told of both teams that changed their points" with test_tabs {
  play(() => {
    crew = new_crew()
    tab = crew.manager.open_tab("/ranking")
    rate(crew.merchants, :merchants, market_from(0))
    rate(crew.bills, :bills, market_from(10))
    wait(5s)
    expect tab.has_text(css(".window .alert"), "Merchants and Bill payments changed their points")
  })
}

test "a manager has to accept the new ranking after carried-over points change" with test_tabs {
  play(() => {
    crew = new_crew()
    rate(crew.bills, :bills, market_from(100), this_week)
    tab = crew.manager.open_tab("/ranking?hours=24")
    tab.click("Announce this window")
    rate(crew.bills, :bills, market_from(14), this_week)
    wait(5s)
    expect tab.is_disabled("Announce")
    tab.click("See the new ranking")
    expect tab.has_text(css(".window .alert"), "Bill payments changed their points")
    for step in ["Use the new ranking", "Announce this window", "Announce"] { tab.click(step) }
    expect tab.texts(css(".notice h2")) == ["Tue 9 Mar, 00:00–24:00"]
  })
}

test "the warning names just the teams that have changed their points" with test_tabs {
  set_time_limit(2m)
  play(() => {
    crew = new_crew()
    leads = [crew.agents, crew.merchants, crew.bills]
    for team in Team.all { rate(leads[Int(team)], team, market_from(0)) }
    tab = crew.manager.open_tab("/ranking")

    // A team's second change puts its points back.
    change_counts = [each(0..3), each(0..3), each(0..3)]
    for i, team in Team.all {
      for change in 1..=change_counts[i] { rate(leads[i], team, market_from(change % 2)) }
    }

    wait(3s)
    warning = tab.texts(css(".window .alert")).join("")
    for i, team in Team.all {
      expect warning.contains(team.label) == (change_counts[i] > 0)
    }
  })
}

test "an announcement that's begun late on Sunday can be finished after midnight" with test_tabs {
  play(() => {
    manager = crew_that_has_rated().manager
    move_clock(155h + 55m)
    tab = manager.open_tab("/ranking")
    tab.click("Announce this window")
    tab.type("Message for everyone (optional)", "Balances are safe.")
    move_clock(10m)
    wait(5s)
    tab.click("Announce")
    expect tab.texts(css(".notice h2")) == ["Thu 11 Mar, 02:00–06:00"]
    expect tab.is_visible("Balances are safe.")
  })
}

test "the best window that fits is announced with no reason, but another needs one" with test_tabs {
  play(() => {
    manager = crew_in_vendor_week().manager
    set_limits(manager, night_crew())
    tab = manager.open_tab("/ranking")
    for step in ["Mon 8 Mar, 22:00 – Tue 02:00", "Announce this window", "Announce"] {
      tab.click(step)
    }

    expect tab.is_visible("Say why the least painful window won't do.")

    for step in ["Cancel", "Back to the best", "Announce this window"] { tab.click(step) }
    expect not tab.is_visible("Why not the least painful window?")
    tab.click("Announce")
    expect tab.texts(css(".notice h2")) == ["Tue 9 Mar, 22:00 – Wed 02:00"]
  })
}

test "there's no button to announce a window that doesn't fit" with test_tabs {
  play(() => {
    (manager, _) = invited("ann", :manager)
    set_limits(manager, night_crew(deadline: 25))
    tab = manager.open_tab("/ranking")
    expect not tab.is_visible("Announce this window")
    tab.type("Hours to pause", "3")
    expect tab.is_visible("Announce this window")
    tab.click(css("#hour-23"))
    expect not tab.is_visible("Announce this window")
  })
}

test "a window runs out of notice while it's being announced, and the screen suggests the next"
    with test_tabs {
  play(() => {
    manager = crew_in_vendor_week().manager
    set_limits(manager, limits_of([], notice: 48))
    move_clock(176h + 59m)  // to Monday 8 March, just before 21:00
    tab = manager.open_tab("/ranking?week=2027-03-08")
    expect tab.is_visible("1st of 96 that fit")
    expect tab.texts(css(".window h2")) == ["Wed 10 Mar, 21:00 – Thu 01:00"]
    if each(false, true) { tab.click(css("#hour-69")) }
    tab.click("Announce this window")

    wait(2m)
    expect tab.has_text(css(".window"), "1st of 95 that fit")
    tab.click("Announce")
    expect tab.has_text(css("dialog"), "That window gives too little notice.")
    for step in ["Cancel", "Announce this window", "Announce"] { tab.click(step) }
    expect tab.texts(css(".notice h2")) == ["Wed 10 Mar, 22:00 – Thu 02:00"]
  })
}

test "a manager has to accept the new ranking after another changes the limits and puts them back"
    with test_tabs {
  play(() => {
    (ann, (bo, _)) = (crew_in_vendor_week().manager, invited("bo", :manager))
    set_limits(bo, night_crew())
    tab = ann.open_tab("/ranking")
    tab.click("Announce this window")
    tab.set_network(:late_request(2s))
    tab.click("Announce")
    for wanted in [night_crew(deadline: 108), night_crew()] { set_limits(bo, wanted) }
    wait(5s)
    expect tab.has_text(css("dialog"), "Nothing was announced, because the limits changed")
    expect tab.is_disabled("Announce")

    tab.click("See the new ranking")
    expect tab.has_text(css(".window"), "The limits changed after you loaded this ranking")
    expect not tab.is_visible("Announce this window")
    for step in ["Use the new ranking", "Announce this window", "Announce"] { tab.click(step) }
    wait(5s)
    expect tab.texts(css(".notice h2")) == ["Tue 9 Mar, 22:00 – Wed 02:00"]
  })
}
