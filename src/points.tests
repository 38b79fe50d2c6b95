import test_tabs { css }
import server/scenarios
import ./account { joined, signed_in }
import ./main { play }

test "at first, no team has rated the coming week" with scenarios, test_tabs {
  play(() => {
    tab = signed_in("admin").open_tab("/")
    expect tab.is_visible("The week of 2027-03-08")
    expect tab.count(css("li"), showing: "Not rated yet") == 3
  })
}

test "someone who has just joined is told why they can't see the points" with scenarios {
  play(() => {
    expect joined("mal").send(Server.points.of_week(none)) fails e
      and e.message.contains("Ask an admin for a role.")
  })
}
