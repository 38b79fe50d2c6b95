// Plays README.md's example in one browser, step for step. Change the two together.
import test_tabs { BrowserTab, css, open_tab }
import server/scenarios { checkpoint, wait }
import ./account { mailed_code, sign_in_by_form }
import ./mailboxes { subjects_to }
import ./main { play }

with scenarios

fn accept_and_sign_in(tab: BrowserTab, name: Str, code: Str) {
  tab.visit("/reset#{code}")
  tab.type("Password", "a-password")
  for step in ["Set password", "Sign in with it"] { tab.click(step) }
  sign_in_by_form(tab, name, "a-password")
}

test "the README's example goes as it says" with test_tabs {
  set_time_limit(2m)
  play(() => {
    (tab, since) = (open_tab("/"), checkpoint())
    sign_in_by_form(tab, "admin", "a-password")
    for (name, role) in [
      ("ann", "Cash agents lead"),
      ("bo", "Merchants lead"),
      ("cy", "Bill payments lead"),
      ("di", "Operations manager"),
    ] {
      tab.type("Their name", name)
      tab.type("Their email", "{name}@example.com")
      tab.type("Their role", role)
      tab.click("Invite")
    }

    for (name, days, from, until, points, reason) in [
      ("ann", "Mon Tue Wed Thu Fri", "08:00", "18:00", "20", "Cash in and out"),
      ("bo", "Sat Sun", "02:00", "22:00", "25", "Market day"),
      ("cy", "Mon Tue Wed Thu Fri", "00:00", "05:00", "40", "Settlement"),
    ] {
      accept_and_sign_in(tab, name, mailed_code(name, since))
      for day in days.split(' ') { tab.click(day) }
      tab.type("From", from)
      tab.type("Until", until)
      tab.type("Points an hour", points)
      tab.type("Reason", reason)
      for step in ["Set points", "Save points"] { tab.click(step) }
    }

    accept_and_sign_in(tab, "di", mailed_code("di", since))
    tab.type("Hours to pause", "12")
    expect tab.texts(css("tbody tr"))[..3] == [
      "1 Fri 12 Mar, 16:00 – Sat 04:00 40 50 0 50 90",
      "2 Fri 12 Mar, 15:00 – Sat 03:00 60 25 0 60 85",
      "3 Fri 12 Mar, 17:00 – Sat 05:00 20 75 0 75 95",
    ]

    announced = checkpoint()
    for step in ["Announce this window", "Announce"] { tab.click(step) }
    expect tab.texts(css(".notice h2")) == ["Fri 12 Mar, 16:00 – Sat 04:00"]
    expect tab.texts(css(".pains strong")) == ["40", "50", "0"]
    wait(20s)
    expect subjects_to("", announced).size == 3
  })
}
