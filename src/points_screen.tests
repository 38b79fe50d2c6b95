// Reading the teams' points through the page.
import test_tabs { css }
import server/scenarios { wait }
import ./account { signed_in }
import ./main { play }
import ./points { market_from, rate }
import ./sample_week { crew_that_has_rated }

with scenarios

test "at first, no team has rated the coming week" with test_tabs {
  play(() => {
    tab = signed_in("admin").open_tab("/points")
    expect tab.is_visible("Next week") and tab.is_visible("8 Mar – 14 Mar 2027")
    expect tab.has_text(css(".last-saved"), "Not rated yet.") and tab.count(css(".heat")) == 0
    expect tab.texts(css(".day small")) == ["8", "9", "10", "11", "12", "13", "14"]
    expect tab.is_disabled("Later week")
  })
}

test "a manager reads each team's hours and reasons, and sees them change" with test_tabs {
  play(() => {
    crew = crew_that_has_rated()
    tab = crew.manager.open_tab("/points")
    tab.click("Bill payments")
    expect tab.has_text(css(".last-saved"), "Saved by Halima")
    expect tab.texts(css(".reasons li")) == [
      "Rent day Wed 07:00–18:00 396",
      "Power tokens Daily 18:00–23:00 280",
      "Biller settlement Daily 00:00–04:00 164",
      "School fees Mon 08:00–16:00 160",
    ]
    expect tab.texts(css("#hour-55")) == ["36"]
    expect tab.attribute(css("#hour-55 .heat"), "style")?.contains("70%") == true
    expect tab.attribute(css("#hour-0 .heat"), "style")?.contains("21%") == true
    expect tab.name_of(css("#hour-54")) == "Wed 06:00: no points"

    tab.click("Wed 07:00: 36 points, Rent day")
    expect tab.count(css(".hour[aria-pressed=true]")) == 11
    rate(crew.bills, :bills, market_from(8))
    wait(5s)
    expect tab.texts(css(".reasons li")) == ["Market day Mon 08:00–18:00 1,000"]
  })
}

test "this week's hours are marked as they begin" with test_tabs {
  play(() => {
    tab = signed_in("admin").open_tab("/points")
    tab.click("Earlier week")
    expect tab.is_visible("This week") and tab.count(css(".hour.begun")) == 13
    wait(61m)
    expect tab.count(css(".hour.begun")) == 14
  })
}

test "the arrow keys move among the hours" with test_tabs {
  play(() => {
    tab = signed_in("admin").open_tab("/points")
    tab.press_in(css("#hour-0"), "up")
    for key in ["down", "right", "right", "left"] { tab.press(key) }
    expect tab.is_focused(css("#hour-25"))
  })
}

test "in a narrow window, the down arrow moves to the next hour" with test_tabs {
  play(() => {
    tab = signed_in("admin").open_tab("/points")
    tab.resize(700, 900)
    tab.press_in(css("#hour-0"), "down")
    expect tab.is_focused(css("#hour-1"))
  })
}

test "at any width, each arrow key moves the way that it points" with test_tabs {
  set_time_limit(2m)
  play(() => {
    tab = signed_in("admin").open_tab(each("/points", "/ranking"))
    for width in [390, 767, 768, 1280] {
      tab.resize(width, 900)
      for (key, right, down) in [("left", -1, 0), ("right", 1, 0), ("up", 0, -1), ("down", 0, 1)] {
        tab.press_in(css("#hour-33"), key)
        (from, to) = (tab.bounding_box(css("#hour-33")), tab.bounding_box(css(".hour:focus")))
        expect (direction(from.x, to.x), direction(from.y, to.y)) == (right, down)
      }
    }
  })
}

fn direction(from: F64, to: F64) -> Int { Int(to > from) - Int(to < from) }
