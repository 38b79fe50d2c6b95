// Every time that's shown is Nairobi's, wherever the reader is.
import test_tabs { BrowserTab, css, open_blank_tab }
import server/scenarios
import server/scenarios { move_clock, wait }
import ./account { sign_in_by_form }
import ./announcing { announce_at, call_off_pause }
import ./main { play }
import ./points { market_from, next_week, rate, this_week }
import ./sample_week { new_crew }

with scenarios

fn device_in(zone: Str, name: Str) -> BrowserTab {
  tab = open_blank_tab(browser: "{name} in {zone}")
  tab.set_time_zone(zone)
  tab.visit("/announcements")
  sign_in_by_form(tab, name, "a-password")
  tab
}

test "a tooltip gives Nairobi's date and time" with test_tabs {
  play(() => {
    crew = new_crew()
    rate(crew.agents, :agents, market_from(128))
    announce_at(crew.manager, 0)
    tab = device_in(each("Europe/London", "America/Los_Angeles"), "achieng")
    expect tab.attribute(css(".stage time"), "title") == "8 Mar 2027 at 00:00"
    expect tab.texts(css(".stage")) == ["Starts in 6 days"]
    tab.click("Ranking")
    expect tab.attribute(css(".readiness time"), "title") == "1 Mar 2027 at 12:00"
    tab.click("Pain points")
    expect tab.attribute(css(".last-saved time"), "title") == "1 Mar 2027 at 12:00"
  })
}

// All that a screen says, with the tooltip of each time on it.
fn reading(tab: BrowserTab) -> (Text, List<Text>) {
  holders: [Str] = [".stage", ".readiness", ".last-saved"]
  times = holders.map(holder => css("{holder} time")).filter(time => tab.count(time) > 0)
  expect times.size == tab.count(css("time"))
  (tab.screen(), times.map(time => tab.attribute(time, "title") else ""))
}

// At 13:30 on Monday in Nairobi, it's still Sunday, or already Tuesday, in these zones.
test "every screen reads the same in any zone as it does in Nairobi" with test_tabs {
  set_time_limit(2m)
  play(() => {
    crew = new_crew()
    rate(crew.agents, :agents, market_from(128))
    announce_at(crew.manager, 26)
    call_off_pause(crew.manager)
    announce_at(crew.manager, 0)
    (name, zone) = each(("achieng", "Pacific/Pago_Pago"), ("wanjiru", "Pacific/Kiritimati"))
    move_clock(90m)
    (here, away) = (device_in("Africa/Nairobi", name), device_in(zone, name))
    for screen in ["Announcements", "Ranking", "Pain points"] {
      for tab in [here, away] { tab.click(screen) }
      expect reading(away) == reading(here)
    }
  })
}

test "the words for a time keep up with the clock, and with a new save" with test_tabs {
  play(() => {
    crew = new_crew()
    rate(crew.agents, :agents, market_from(128))
    announce_at(crew.manager, 13, this_week)
    (points, notices) = (crew.agents.open_tab("/points"), crew.agents.open_tab("/announcements"))
    expect points.texts(css("time")) + notices.texts(css("time")) == ["now", "in 59 minutes"]
    wait(3m + 5s)
    expect points.texts(css("time")) + notices.texts(css("time"))
      == ["3 minutes ago", "in 56 minutes"]

    rate(crew.agents, :agents, market_from(8))
    wait(5s)
    expect points.texts(css("time")) == ["now"]
    expect points.attribute(css("time"), "title") == "1 Mar 2027 at 12:03"
  })
}
