// Every time that's shown is Nairobi's, wherever the reader is.
import test_tabs { BrowserTab, css, open_blank_tab }
import server/scenarios
import ./account { sign_in_by_form }
import ./announcing { announcement, loaded }
import ./main { play }
import ./points { market_from, rate }
import ./sample_week { new_crew }

with scenarios

fn device_in(zone: Str, name: Str) -> BrowserTab {
  tab = open_blank_tab(browser: "{name} in {zone}")
  tab.set_time_zone(zone)
  tab.visit("/announcements")
  sign_in_by_form(tab, name, "a-password")
  tab
}

test "a tooltip gives Nairobi's date and time" with test_tabs {
  play(() => {
    crew = new_crew()
    rate(crew.agents, :agents, market_from(128))
    crew.manager.send(announcement(loaded(crew.manager, 0)))
    tab = device_in(each("Europe/London", "America/Los_Angeles"), "achieng")
    expect tab.attribute(css(".stage time"), "title") == "8 Mar 2027 at 00:00"
    expect tab.texts(css(".stage")) == ["Starts in 6 days"]
    tab.click("Ranking")
    expect tab.attribute(css(".readiness time"), "title") == "1 Mar 2027 at 12:00"
    tab.click("Pain points")
    expect tab.attribute(css(".last-saved time"), "title") == "1 Mar 2027 at 12:00"
  })
}
