// A lead spreads their points through the page.
import test_tabs { BrowserTab, TabStorageArea, css, open_tab }
import server/scenarios { move_clock, wait }
import ../share/spreads { ratings_of }
import ./account { sign_in_by_form, signed_in }
import ./main { play }
import ./people { invited }
import ./points { market_from, rate, saved_ratings, this_week }

with scenarios

// Selects the hours between two corners.
fn select(tab: BrowserTab, first: Int, last: Int) {
  tab.click(css("#hour-{first}"))
  tab.key_down("shift")
  tab.click(css("#hour-{last}"))
  tab.key_up("shift")
}

fn paint(tab: BrowserTab, first: Int, last: Int, points: Int, reason: Str) {
  select(tab, first, last)
  tab.type("Points an hour", "{points}")
  tab.type("Reason", reason)
  tab.click("Set points")
}

fn clear(tab: BrowserTab, first: Int, last: Int) {
  select(tab, first, last)
  tab.click("Clear these hours")
}

fn meter(tab: BrowserTab) -> Text { tab.texts(css(".meter"))[0] }

test "a lead can save once their points add up to 1,000" with test_tabs {
  play(() => {
    (ann, _) = invited("ann", :bills_lead)
    tab = ann.open_tab("/")
    for day in ["Mon", "Wed"] { tab.click(day) }
    tab.type("From", "22:00")
    tab.type("Until", "02:00")
    tab.type("Points an hour", "50")
    tab.type("Reason", " Settlement ")
    expect tab.is_visible("8 hours × 50 = 400")
    tab.click("Set points")
    expect meter(tab) == "400 of 1,000 points 600 left to place" and tab.is_disabled("Save points")

    paint(tab, 104, 131, 100, "Rent day")
    expect meter(tab) == "1,200 of 1,000 points 200 too many" and tab.is_disabled("Save points")
    tab.type("From", "11:00")
    tab.click("Clear these hours")
    expect meter(tab) == "1,000 of 1,000 points Not saved yet"
    tab.click("Save points")
    expect meter(tab) == "1,000 of 1,000 points Saved"
    expect saved_ratings(ann, :bills) == ratings_of([
      (22, 4, 50, "Settlement"),
      (70, 4, 50, "Settlement"),
      (104, 3, 100, "Rent day"),
      (128, 3, 100, "Rent day"),
    ])
  })
}

test "dragging selects a block of hours, until the button is let go" with test_tabs {
  play(() => {
    tab = invited("ann", :agents_lead).0.open_tab("/points")
    tab.hover(css("#hour-8"))
    tab.pointer_down()
    tab.hover(css("#hour-34"))
    tab.pointer_up()
    tab.hover(css("#hour-100"))
    expect tab.count(css(".hour[aria-pressed=true]")) == 6 and tab.is_visible("6 hours × 10 = 60")
  })
}

test "rough points are scaled to fit" with test_tabs {
  play(() => {
    tab = invited("ann", :agents_lead).0.open_tab("/points")
    paint(tab, 8, 9, 30, "Payday")
    paint(tab, 32, 35, 5, "Market day")
    tab.click("Scale to 1,000")
    expect tab.texts(css(".reasons li"))
      == ["Payday Mon 08:00–10:00 750", "Market day Tue 08:00–12:00 250"]
    expect tab.is_enabled("Save points")
  })
}

test "a new week starts from the one before, and is saved though a reply is lost" with test_tabs {
  play(() => {
    (ann, _) = invited("ann", :merchants_lead)
    rate(ann, :merchants, market_from(128), this_week)
    tab = ann.open_tab("/points")
    expect meter(tab) == "1,000 of 1,000 points Carried over" and tab.is_disabled("Undo changes")
    tab.set_network(:lost_reply(1))
    tab.click("Save points")
    wait(45s)
    expect meter(tab) == "1,000 of 1,000 points Saved" and not tab.is_visible("Keep mine")
    expect saved_ratings(ann, :merchants) == market_from(128)
  })
}

test "a lead changes carried-over points, and can go back to them until they save" with test_tabs {
  play(() => {
    (ann, _) = invited("ann", :agents_lead)
    rate(ann, :agents, market_from(128), this_week)
    tab = ann.open_tab("/points")
    clear(tab, 128, 137)
    expect tab.is_disabled("Save points")
    tab.click(each("Undo changes", "Copy the week before"))
    expect meter(tab) == "1,000 of 1,000 points Carried over"

    paint(tab, 136, 137, 100, "Payday")
    expect meter(tab) == "1,000 of 1,000 points Not saved yet"
    tab.click("Save points")
    expect saved_ratings(ann, :agents)
      == ratings_of([(128, 8, 100, "Market day"), (136, 2, 100, "Payday")])
    expect saved_ratings(ann, :agents, this_week) == market_from(128)
  })
}

test "a lead who is back in mid-week can save what was carried over, but not move its past"
    with test_tabs {
  play(() => {
    (ann, _) = invited("ann", :agents_lead)
    rate(ann, :agents, market_from(13), this_week)
    move_clock(170h)
    tab = ann.open_tab("/points?week=2027-03-08")
    clear(tab, 13, 22)
    expect meter(tab) == "200 of 1,000 points 800 left to place"
    for step in ["Undo changes", "Save points"] { tab.click(step) }
    expect saved_ratings(ann, :agents) == market_from(13)
  })
}

test "points that were only carried over to the week before aren't offered" with test_tabs {
  play(() => {
    (ann, _) = invited("ann", :agents_lead)
    rate(ann, :agents, market_from(128), this_week)
    move_clock(168h)
    tab = ann.open_tab("/points")
    expect meter(tab) == "0 of 1,000 points 1,000 left to place"
    expect not tab.is_visible("Copy the week before")
  })
}

test "picking an hour fills the form with its rating" with test_tabs {
  play(() => {
    (ann, _) = invited("ann", :agents_lead)
    rate(ann, :agents, market_from(8))
    tab = ann.open_tab("/points")
    tab.click(css("#hour-9"))
    expect tab.value("Points an hour") == "100" and tab.value("Reason") == "Market day"
  })
}

test "points need a reason" with test_tabs {
  play(() => {
    tab = invited("ann", :agents_lead).0.open_tab("/points")
    paint(tab, 8, 9, 10, " ")
    expect tab.is_visible("Give a reason, such as market day or rent day.")
    expect tab.count(css(".heat")) == 0
  })
}

test "a lead can't edit another team, or a week that's over" with test_tabs {
  play(() => {
    (ann, _) = invited("ann", :agents_lead)
    tab = ann.open_tab(each("/points?team=bills", "/points?week=2027-02-22"))
    expect tab.is_visible("Reasons") and not tab.is_visible("Save points")
  })
}

test "unsaved points last through a reload, until they're discarded" with test_tabs {
  play(() => {
    tab = invited("ann", :agents_lead).0.open_tab("/points")
    paint(tab, 8, 9, 10, "Payday")
    wait(2s)
    tab.reload()
    expect tab.texts(css(".reasons li")) == ["Payday Mon 08:00–10:00 20"]
    tab.click("Undo changes")
    expect meter(tab) == "0 of 1,000 points 1,000 left to place"
  })
}

// A scene sees only what's stored for whoever is signed in.
fn has_stored(tab: BrowserTab, text: Str) -> Bool {
  TabStorageArea.all.any(area => {
    tab.stored_keys(area).any(key => tab.stored(area, key)?.contains(text) == true)
  })
}

test "unsaved points leave the browser with their lead" with test_tabs {
  play(() => {
    ((ann, id), _) = (invited("ann", :agents_lead), invited("mal", :colleague))
    rate(ann, :agents, ratings_of([(128, 10, 100, "Cash truck arrives")]))
    move_clock(168h)
    tab = open_tab("/points?week=2027-03-15")
    sign_in_by_form(tab, "ann", "a-password")
    clear(tab, 128, 128)
    wait(2s)
    tab.reload()
    expect meter(tab) == "900 of 1,000 points 100 left to place" and has_stored(tab, "Cash truck")

    ending = each("signs out", "signs out for a colleague", "session ends")
    if ending == "session ends" {
      admin = signed_in("admin")
      for is_disabled in [true, false] { admin.send(Server.people.set_disabled(id, is_disabled)) }
      wait(1m)
    } else {
      tab.click("Sign out")
    }

    if ending != "signs out" {
      sign_in_by_form(tab, "mal", "a-password")
      tab.click("Sign out")
    }

    sign_in_by_form(tab, "ann", "a-password")
    expect meter(tab) == "1,000 of 1,000 points Carried over" and not has_stored(tab, "Cash truck")
  })
}

test "an hour that begins during an edit goes back to what was saved" with test_tabs {
  play(() => {
    (ann, _) = invited("ann", :agents_lead)
    rate(ann, :agents, market_from(13), this_week)
    wait(59m)
    tab = ann.open_tab("/points?week={this_week}")
    paint(tab, 13, 14, 100, "Payday")
    wait(2m)
    tab.click(css("#hour-13"))
    expect tab.is_visible("Those hours have begun, so they can't be changed.")
    tab.click("Save points")
    expect saved_ratings(ann, :agents, this_week)
      == ratings_of([(13, 10, 100, "Market day"), (14, 1, 100, "Payday")])
  })
}

test "a lead is asked before they overwrite what their deputy has just saved" with test_tabs {
  play(() => {
    ((ann, _), (bo, _)) = (invited("ann", :agents_lead), invited("bo", :agents_lead))
    tab = ann.open_tab("/points")
    paint(tab, 8, 17, 100, "Market day")
    rate(bo, :agents, market_from(128))
    tab.click("Save points")
    expect saved_ratings(ann, :agents) == market_from(128)
    tab.click("Keep mine")
    tab.click("Save points")
    expect saved_ratings(ann, :agents) == market_from(8)
  })
}

test "points that a lead begins late on Sunday are saved to the week that they began"
    with test_tabs {
  set_time_limit(2m)
  play(() => {
    (ann, _) = invited("ann", :agents_lead)
    way = each("by hand", "copied", "offline", "reloaded", "hidden")
    payday = ratings_of([(32, 10, 100, "Payday")])
    rate(ann, :agents, if way == "copied" { market_from(32) } else { payday }, this_week)
    if way == "copied" { rate(ann, :agents, payday) }
    move_clock(155h + 55m)
    tab = ann.open_tab("/points")
    if way == "offline" { tab.set_network(:offline, optional: true) }
    if way == "copied" {
      clear(tab, 32, 41)
      tab.click("Copy the week before")
    } else {
      paint(tab, 32, 41, 100, "Market day")
    }

    wait(1m)
    if way == "reloaded" { tab.visit("/points") }
    if way == "hidden" { tab.hide() }

    move_clock(10m)
    wait(5s)
    if way == "hidden" { tab.show() }
    tab.set_network(:ok)
    wait(1m)
    expect tab.is_visible("This week") and meter(tab) == "1,000 of 1,000 points Not saved yet"
    tab.click("Save points")
    expect tab.is_visible("This week") and meter(tab) == "1,000 of 1,000 points Saved"
    expect saved_ratings(ann, :agents) == market_from(32)
    tab.click("Later week")
    expect tab.is_visible("15 Mar – 21 Mar 2027")
  })
}

test "a screen with no unsaved work moves on to the new coming week" with test_tabs {
  play(() => {
    (ann, _) = invited("ann", :agents_lead)
    tab = ann.open_tab("/points")
    paint(tab, 32, 41, 100, "Market day")
    tab.click(each("Save points", "Undo changes"))
    move_clock(168h)
    wait(5s)
    expect tab.is_visible("Next week") and tab.is_visible("15 Mar – 21 Mar 2027")
  })
}
