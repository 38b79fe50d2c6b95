// A manager announces a pause through the page.
import test_tabs { css }
import server/scenarios { wait }
import ./account { signed_in }
import ./announcing { announcement, loaded }
import ./main { play }
import ./notices
import ./people { invited }
import ./points { market_from, rate, this_week }
import ./sample_week { crew_that_has_rated, new_crew }

with scenarios

test "the best window is announced once, whatever the network does" with test_tabs {
  play(() => {
    tab = crew_that_has_rated().manager.open_tab("/ranking?hours=6")
    tab.click("Announce this window")
    expect not tab.is_visible("Why not the least painful window?")
    tab.type("Message for everyone (optional)", "Balances are safe.")
    tab.set_network(each(:ok, :lost_request(1), :lost_reply(1)))
    tab.click("Announce")
    wait(45s)
    expect tab.texts(css(".notice h2")) == ["Thu 11 Mar, 01:00–07:00"]
    expect tab.is_visible("Balances are safe.")
      and tab.texts(css(".pains strong")) == ["12", "6", "15"]

    tab.click("Ranking")
    expect tab.has_text(css(".planned"), "Thu 11 Mar, 01:00–07:00")
    expect not tab.is_visible("Announce this window")
    tab.click("Earlier week")
    expect tab.is_visible("Announce this window")
  })
}

test "a lower window is announced once the manager says why" with test_tabs {
  play(() => {
    tab = crew_that_has_rated().manager.open_tab("/ranking")
    tab.click("Sun 14 Mar, 03:00–07:00")
    tab.click("Announce this window")
    tab.click("Announce")
    expect tab.is_visible("Say why the least painful window won't do.")
    tab.type("Why not the least painful window?", "The bank is only ready on Sunday.")
    tab.click("Announce")
    expect tab.texts(css(".notice h2")) == ["Sun 14 Mar, 03:00–07:00"]
      and tab.is_visible("Ranked 8 of 165")
  })
}

test "an announcement that a lead's change overtakes is refused" with test_tabs {
  play(() => {
    crew = new_crew()
    tab = crew.manager.open_tab("/ranking")
    tab.click("Announce this window")
    tab.set_network(:late_request(2s))
    tab.click("Announce")
    rate(crew.merchants, :merchants, market_from(0))
    wait(5s)
    expect tab.has_text(css("dialog"), "Nothing was announced, because points changed")
    expect crew.manager.send(Server.notices.list()).is_empty() and tab.is_disabled("Announce")

    tab.click("See the new ranking")
    expect tab.has_text(css(".window"), "Merchants changed their points after you loaded")
    expect not tab.is_visible("Announce this window")
    tab.click("Use the new ranking")
    tab.click("Announce this window")
    expect tab.has_text(css("dialog"), "No points yet from: Cash agents, Bill payments.")
    tab.click("Announce")
    wait(5s)
    expect tab.texts(css(".notice h2")) == ["Mon 8 Mar, 10:00–14:00"]
  })
}

test "a manager is told if the window begins, or another announces, while they type"
    with test_tabs {
  play(() => {
    (bo, _) = invited("bo", :manager)
    tab = invited("ann", :manager).0.open_tab("/ranking?week={this_week}")
    tab.click("Announce this window")
    refusal = each("already begun", "already been announced")
    if refusal == "already begun" {
      wait(61m)
    } else {
      bo.send(announcement(loaded(bo, 99, this_week)))
    }

    tab.click("Announce")
    expect tab.has_text(css("dialog"), refusal)
  })
}

test "a lead or an admin sees the ranking, with no button to announce" with test_tabs {
  play(() => {
    for reader in [invited("ann", :agents_lead).0, signed_in("admin")] {
      tab = reader.open_tab("/ranking")
      expect tab.is_visible("Least painful of 165") and not tab.is_visible("Announce this window")
    }
  })
}
