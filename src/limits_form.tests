// A manager changes a week's limits through the page.
import test_tabs { BrowserTab, css }
import server/scenarios { move_clock, wait }
import ../share/limits { Shift, limits_of, night_crew, weekend_crew }
import ./account { signed_in }
import ./limiting { saved_limits, set_limits }
import ./main { play }
import ./people { invited }
import ./points { market_from, rate }
import ./sample_week { crew_in_vendor_week, new_crew }

with scenarios

fn open_form(tab: BrowserTab) { tab.click(css(".limits-panel button")) }

fn save_with_reason(tab: BrowserTab) {
  tab.type("Reason for the limits", "Vendor on site.")
  tab.click("Save limits")
}

test "a manager saves the night crew, whatever the network does, and can announce at once"
    with test_tabs {
  play(() => {
    manager = crew_in_vendor_week().manager
    tab = manager.open_tab("/ranking")
    for step in ["Set limits", "Add a shift", "Shift 1 starts on Tue", "Shift 1 starts on Mon"] {
      tab.click(step)
    }

    expect tab.has_text(css("dialog"), "runs into the next day, but stops at the week's end")
    tab.set_network(each(:ok, :lost_request(1), :lost_reply(1)))
    save_with_reason(tab)
    wait(45s)
    expect saved_limits(manager) == night_crew() and tab.count(css("dialog")) == 0
    expect tab.texts(css(".limits dd")) == ["Mon, Tue 22:00–05:00 the next day", "Vendor on site."]
    expect tab.is_visible("1st of 8 that fit") and tab.is_visible("Announce this window")

    tab.click("Earlier week")
    expect tab.is_visible("Set limits") and tab.is_visible("Least painful of 152")
  })
}

test "a manager changes each limit, and then clears them all" with test_tabs {
  play(() => {
    (manager, _) = invited("ann", :manager)
    set_limits(manager, weekend_crew())
    tab = manager.open_tab("/ranking")
    for step in ["Change limits", "Remove shift 2", "End by a deadline"] { tab.click(step) }
    tab.type("Hours of notice", "336")
    tab.type("Deadline's day", "Tue")
    tab.type("Deadline's hour", "02:00")
    tab.type("Shift 2 from", "00:00")
    tab.type("Shift 2 until", "24:00")
    tab.click("Save limits")
    shifts: List<Shift> = [
      Shift { days: [5], from: 20, until: 23 },
      Shift { days: [6], from: 0, until: 24 },
    ]
    expect saved_limits(manager) == limits_of(shifts, notice: 336, deadline: 26)

    open_form(tab)
    tab.type("Hours of notice", "")
    tab.click("Save limits")
    expect saved_limits(manager) == limits_of(shifts, deadline: 26)

    for step in ["Change limits", "Clear limits"] { tab.click(step) }
    expect saved_limits(manager) is none
    expect tab.is_visible("Least painful of 165") and tab.is_visible("Announce this window")
  })
}

test "the form says what's wrong with limits that can't be saved" with test_tabs {
  play(() => {
    (manager, _) = invited("ann", :manager)
    tab = manager.open_tab("/ranking")
    open_form(tab)
    save_with_reason(tab)
    expect tab.is_visible("Set some notice, a deadline or a crew shift.")

    for step in ["Add a shift", "Save limits"] { tab.click(step) }
    expect tab.is_visible("Choose the days that this shift starts on.")
    tab.click("Shift 1 starts on Mon")

    for notice in ["337", "0"] {
      tab.type("Hours of notice", notice)
      tab.click("Save limits")
      expect tab.is_visible("Enter a whole number of hours, from 1 to 336.")
    }

    tab.type("Hours of notice", "1")
    for reason in [" ", "a".repeat(301)] {
      tab.type("Reason for the limits", reason)
      tab.click("Save limits")
      expect tab.is_visible("Give a reason of up to 300 characters.")
    }

    expect saved_limits(manager) is none
  })
}

test "the form offers no more than 20 shifts" with test_tabs {
  play(() => {
    (manager, _) = invited("ann", :manager)
    set_limits(manager, limits_of(List.filled(19, night_crew().shifts[0])))
    tab = manager.open_tab("/ranking")
    for step in ["Change limits", "Add a shift", "Shift 20 starts on Sun"] { tab.click(step) }
    expect tab.is_disabled("Add a shift")
    tab.click("Save limits")
    expect saved_limits(manager)?.shifts.size == 20
  })
}

test "a form that was opened before another manager's changes is refused, and keeps what was typed"
    with test_tabs {
  play(() => {
    ((ann, _), (bo, _)) = (invited("ann", :manager), invited("bo", :manager))
    set_limits(bo, night_crew())
    tab = ann.open_tab("/ranking")
    open_form(tab)
    tab.type("Hours of notice", "48")
    for wanted in [night_crew(deadline: 108), night_crew()] { set_limits(bo, wanted) }
    wait(5s)
    tab.click(each("Save limits", "Clear limits"))
    expect tab.has_text(css("dialog"), "Nothing was saved, because the limits changed")
    expect tab.value("Hours of notice") == "48" and saved_limits(bo) == night_crew()
    expect tab.has_text(css("dialog .alert"), "Mon, Tue 22:00–05:00")

    for step in ["Go on with what I typed", "Save limits"] { tab.click(step) }
    expect saved_limits(bo) == night_crew(notice: 48)
  })
}

test "limits that another manager clears hold up an open announcement and an open form"
    with test_tabs {
  play(() => {
    (ann, (bo, _)) = (crew_in_vendor_week().manager, invited("bo", :manager))
    set_limits(ann, night_crew())
    (announcing, limiting) = (ann.open_tab("/ranking"), ann.open_tab("/ranking"))
    announcing.click("Announce this window")
    open_form(limiting)
    limiting.type("Hours of notice", "48")
    expect announcing.is_enabled("Announce") and limiting.is_visible("Clear limits")

    set_limits(bo, none)
    wait(5s)
    expect announcing.texts(css("dialog .alert"))
      == ["The limits have just changed, so this ranking is out of date."]
    expect announcing.is_disabled("Announce")
    expect limiting.is_visible("The limits were cleared after you opened this form.")
    expect limiting.value("Hours of notice") == "48" and not limiting.is_visible("Clear limits")

    for step in ["Go on with what I typed", "Save limits"] { limiting.click(step) }
    expect saved_limits(bo) == night_crew(notice: 48)
  })
}

test "saving limits doesn't accept a lead's new points" with test_tabs {
  play(() => {
    crew = new_crew()
    tab = crew.manager.open_tab("/ranking")
    open_form(tab)
    tab.type("Hours of notice", "48")
    rate(crew.merchants, :merchants, market_from(0))
    wait(5s)
    save_with_reason(tab)
    expect tab.has_text(css(".window"), "Merchants changed their points after")
    set_limits(crew.manager, none)
    wait(5s)
    expect tab.has_text(
      css(".window"),
      "Merchants changed their points and the limits changed after",
    )
  })
}

test "limits that are begun late on Sunday are saved for the same week after midnight"
    with test_tabs {
  play(() => {
    (manager, _) = invited("ann", :manager)
    move_clock(155h + 59m)
    tab = manager.open_tab("/ranking")
    open_form(tab)
    tab.type("Hours of notice", "48")
    wait(2m)
    save_with_reason(tab)
    expect saved_limits(manager) == limits_of([], notice: 48)
  })
}

test "only a manager is offered the form, and only for this week and the next" with test_tabs {
  play(() => {
    for reader in [invited("bo", :agents_lead).0, signed_in("admin")] {
      expect reader.open_tab("/ranking").count(css(".limits-panel")) == 0
    }

    (manager, _) = invited("ann", :manager)
    for week in ["2027-02-22", "2027-03-15"] {
      expect not manager.open_tab("/ranking?week={week}").is_visible("Set limits")
    }
  })
}

test "on a phone, the form and a row of the ranking fit the screen" with test_tabs {
  set_time_limit(2m)
  play(() => {
    tab = crew_in_vendor_week().manager.open_tab("/ranking")
    tab.resize(360, 740)
    for step in ["Set limits", "Add a shift", "Shift 1 starts on Tue"] { tab.click(step) }
    remove = tab.bounding_box("Remove shift 1")
    expect remove.x + remove.width <= 360.0
    save_with_reason(tab)

    // The five figures are side by side.
    first = tab.bounding_box(css("tbody tr:first-child td:nth-child(4)"))
    last = tab.bounding_box(css("tbody tr:first-child td:nth-child(8)"))
    expect (first.y - last.y).abs() < 4.0 and last.x + last.width <= 360.0
  })
}
