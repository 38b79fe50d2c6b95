// These scenes call the server directly, as anyone could.
import calls { ExportCall }
import tasks
import server/scenarios { Call, TestClient, anonymous, kill, move_clock, start, stored_rows, wait }
import ../share/limits { limits_of, night_crew }
import ../share/spreads { ratings_of }
import ./account { new_colleague, signed_in }
import ./limiting { limits_revision, saved_limits, set_limits }
import ./main { play }
import ./people { invited }
import ./points { first_save, market_from, next_week, rate, saved_ratings, this_week }
import ./sample_week { Crew, crew_in_vendor_week, crew_that_has_rated, new_crew }
import ./notices { Grounds }

with scenarios

// Loads the ranking, and chooses four hours from it.
pub fn choose_window(reader: TestClient, hour: Hour, week: Week = next_week) -> Choice {
  Choice {
    week,
    revision: reader.send(Server.points.of_week(week)).revision,
    start: hour,
    length: 4,
  }
}

pub fn announcement(choice: Choice) -> ExportCall<()> {
  Server.announcing.announce(choice, "Database upgrade.", "The vendor is only free then.")
}

// Announces the four hours from `hour` on.
pub fn announce_at(manager: TestClient, hour: Hour, week: Week = next_week) {
  manager.send(announcement(choose_window(manager, hour, week)))
}

pub fn call_off_pause(manager: TestClient, week: Week = next_week, number: Int = 1) {
  manager.send(Server.announcing.call_off(week, number, "Not ready."))
}

// Loads next week's ranking with its limits, and chooses four hours from it.
pub fn within_limits(manager: TestClient, hour: Hour, why: Str = "") -> ExportCall<()> {
  Server.announcing.announce(
    choose_window(manager, hour),
    "Database upgrade.",
    why,
    limits_revision: limits_revision(manager),
  )
}

const stale = "Nothing was announced, because points changed after this ranking was loaded."

test "an announcement is refused after any change to the points, even across a restart" {
  play(() => {
    Crew { agents, bills, manager, .. } = new_crew()
    rate(agents, :agents, market_from(8))
    choice = choose_window(manager, 0)
    match each("first rating", "moved", "new reason", "put back") {
      "first rating" => rate(bills, :bills, market_from(100))
      "moved" => rate(agents, :agents, market_from(9))
      "new reason" => rate(agents, :agents, ratings_of([(8, 10, 100, "Payday")]))
      else => {
        for hour in [9, 8] { rate(agents, :agents, market_from(hour)) }
      }
    }

    kill()
    start([])
    expect manager.send(announcement(choice)) fails e and e.message == stale
    expect stored_rows("pauses").is_empty()
    announce_at(manager, 0)
  })
}

test "saving the same points, or another week's, doesn't refuse an announcement" {
  play(() => {
    Crew { agents, manager, .. } = new_crew()
    rate(agents, :agents, market_from(8))
    choice = choose_window(manager, 0)
    rate(agents, :agents, market_from(8))
    rate(agents, :agents, market_from(100), this_week)
    manager.send(announcement(choice))
  })
}

test "an announcement is refused after any change to the points that are carried over" {
  play(() => {
    Crew { agents, bills, manager, .. } = new_crew()
    rate(agents, :agents, market_from(100), this_week)
    choice = choose_window(manager, 0)
    match each("newly carried", "moved", "new reason", "saved as they are", "put back") {
      "newly carried" => rate(bills, :bills, market_from(100), this_week)
      "moved" => rate(agents, :agents, market_from(101), this_week)
      "new reason" => rate(agents, :agents, ratings_of([(100, 10, 100, "Payday")]), this_week)
      "saved as they are" => rate(agents, :agents, market_from(100))
      else => {
        for hour in [101, 100] { rate(agents, :agents, market_from(hour), this_week) }
      }
    }

    expect manager.send(announcement(choice)) fails e and e.message == stale
  })
}

test "an announcement is refused unless the manager was told whose points are carried over" {
  play(() => {
    Crew { bills, manager, .. } = new_crew()
    rate(bills, :bills, market_from(100), this_week)
    choice = choose_window(manager, 0)

    // The first is what a page from an earlier release sends.
    for call in [
      Server.announcing.announce(choice, "", ""),
      Server.announcing.announce(choice, "", "", carried: ByTeam { ..teams.no_team, agents: true }),
    ] {
      expect manager.send(call) fails e and e.message.contains("which points are carried over")
    }

    manager.send(Server.announcing.announce(choice, "", "", carried: ByTeam {
      ..teams.no_team,
      bills: true,
    }))
  })
}

test "of several reasons to refuse an announcement, the first is given" {
  play(() => {
    Crew { bills, manager, .. } = new_crew()
    stale_choice = choose_window(manager, 0)
    rate(bills, :bills, market_from(100), this_week)

    // Neither says that the bills' points are carried over, and the second isn't the best window.
    expect manager.send(announcement(stale_choice)) fails e and e.message == stale
    expect manager.send(Server.announcing.announce(choose_window(manager, 100), "", "")) fails e
      and e.message.contains("which points are carried over")

    carried = ByTeam { ..teams.no_team, bills: true }
    manager.send(Server.announcing.announce(choose_window(manager, 0), "", "", carried: carried))
    expect manager.send(announcement(stale_choice)) fails e
      and e.message.contains("already been announced")

    set_limits(manager, limits_of([], notice: 1))
    expect manager.send(announcement(stale_choice)) fails e
      and e.message.contains("the limits changed")
  })
}

test "nobody but a manager can announce" {
  play(() => {
    crew = new_crew()
    call = announcement(choose_window(crew.manager, 0))
    for other in [crew.bills, signed_in("admin"), new_colleague("mal")] {
      expect other.send(call) fails e and e.message.starts_with("Only an operations manager")
    }

    expect anonymous().send(call) fails e and e.kind is :signed_out
  })
}

test "any window but the best needs a reason" {
  play(() => {
    manager = crew_that_has_rated().manager
    expect manager.send(Server.announcing.announce(choose_window(manager, 75), "", " ")) fails e
      and e.message == "Say why the least painful window won't do."
    manager.send(Server.announcing.announce(choose_window(manager, 74), "", ""))
  })
}

test "a window can't be announced once it has begun, or too far ahead" {
  play(() => {
    (manager, _) = invited("ann", :manager)
    choice = choose_window(manager, 13, this_week)
    wait(1h)
    for late in [choice, choose_window(manager, 99, weeks.week_before(this_week))] {
      expect manager.send(announcement(late)) fails e and e.message.contains("already begun")
    }

    expect manager.send(
      announcement(choose_window(manager, 0, weeks.week_after(next_week)))
    ) fails e and e.message == "A pause can only be announced for this week or next week."
  })
}

test "a week can have a second pause once the first has ended" {
  play(() => {
    (manager, _) = invited("ann", :manager)
    announce_at(manager, 13, this_week)
    second = announcement(choose_window(manager, 99, this_week))
    wait(4h)
    expect manager.send(second) fails e and e.message.contains("already been announced")
    wait(1h)
    manager.send(second)
  })
}

test "a pause that's under way again, since the clock was set back, refuses another" {
  play(() => {
    (manager, _) = invited("ann", :manager)
    announce_at(manager, 13, this_week)
    wait(5h)
    later = announcement(choose_window(manager, 99, this_week))
    manager.send(later)
    call_off_pause(manager, this_week, number: 2)
    move_clock(-10m)
    expect manager.send(later) fails e and e.message.contains("already been announced")
  })
}

test "only a manager can call off a pause, once, and before it's over" {
  play(() => {
    Crew { bills, manager, .. } = new_crew()
    for week in [this_week, next_week] { announce_at(manager, 13, week) }

    calling_off = Server.announcing.call_off(next_week, 1, "Not ready.")
    for other in [bills, signed_in("admin"), new_colleague("mal")] {
      expect other.send(calling_off) fails e and e.kind is :forbidden
    }

    manager.send(calling_off)
    expect manager.send(calling_off) fails e
      and e.message == "That pause has already been called off."
    wait(5h)
    expect manager.send(Server.announcing.call_off(this_week, 1, "Not ready.")) fails e
      and e.message == "That pause is already over."
  })
}

test "of three managers who announce at once, one succeeds" {
  play(() => {
    managers = ["ann", "bo", "cy"].map(name => invited(name, :manager).0)
    choices = List.filled_by(3, i => choose_window(managers[i], i * 24))
    replies = simulate(
      only: [],
      () => tasks.map_index(3, i => managers[i].post_call(announcement(choices[i]))),
    )
    expect replies.count(reply => reply.status() == 200) == 1
    expect replies.count(reply => reply.contains("already been announced")) == 2
  })
}

// Sends an announcement and someone else's change at once, in either order. Returns what the
// announcement was based on, or none if it got this refusal.
fn race(manager: TestClient, announcing: ExportCall<()>, change: Call, refusal: Str) -> Grounds? {
  var racers = [manager.new_call(announcing), change]
  if each(false, true) { racers.reverse() }
  replies = simulate(only: [], () => tasks.map_index(2, i => racers[i].send()))

  recorded = manager.send(Server.notices.list())
  if replies.any(reply => reply.contains(refusal)) {
    expect recorded.is_empty()
    return none
  }

  expect recorded.size == 1
  recorded[0].grounds else panic("a manager sees them")
}

test "an announcement that races a save is refused, or has the figures that were loaded" {
  play(() => {
    ((manager, _), (lead, _)) = (invited("ann", :manager), invited("bo", :agents_lead))
    saving = lead.new_call(first_save(market_from(0)))
    if race(manager, announcement(choose_window(manager, 0)), saving, stale) is some(grounds) {
      expect grounds.assessment.window.pain.agents == 0
    }

    expect saved_ratings(lead, :agents) == market_from(0)
  })
}

test "an announcement that races a save for the week before is refused, or has what was loaded" {
  play(() => {
    ((manager, _), (lead, _)) = (invited("ann", :manager), invited("bo", :agents_lead))
    saving = lead.new_call(first_save(market_from(100), week: this_week))
    if race(manager, announcement(choose_window(manager, 100)), saving, stale) is some(grounds) {
      expect grounds.assessment.window.pain.agents == 0
      expect grounds.reassessment?.window.pain.agents == 400
    }

    expect saved_ratings(lead, :agents, this_week) == market_from(100)
  })
}

test "an announcement that races new limits is refused, or records those that were loaded" {
  play(() => {
    ((ann, _), (bo, _)) = (invited("ann", :manager), invited("bo", :manager))
    set_limits(bo, night_crew())
    limiting = bo.new_call(Server.limiting.set(next_week, 1, night_crew(deadline: 25)))
    if race(ann, within_limits(ann, 22), limiting, "ends after the deadline") is some(grounds) {
      expect grounds.fit?.limits == night_crew()
    }

    expect saved_limits(ann) == night_crew(deadline: 25)
  })
}

test "an announcement is recorded once, even if the server crashes or its disk fails" {
  play(() => {
    (manager, _) = invited("ann", :manager)
    call = announcement(choose_window(manager, 0))
    same_call = manager.with_header("idempotency-key", "first-announcement")
    _ = simulate(() => same_call.post_call(call))
    same_call.send(call)
    expect stored_rows("pauses").size == 1
  })
}

test "with limits, only the best window that fits needs no reason of its own" {
  play(() => {
    manager = crew_in_vendor_week().manager
    set_limits(manager, night_crew())
    expect manager.send(within_limits(manager, 22)) fails e
      and e.message == "Say why the least painful window won't do."
    manager.send(
      each(within_limits(manager, 46), within_limits(manager, 22, why: "It can't wait."))
    )
  })
}

test "a window that doesn't fit is refused whatever the reason, and the limit is named" {
  play(() => {
    manager = crew_in_vendor_week().manager
    for (wanted, hour, fault) in [
      (night_crew(), 69, "is outside the crew's shifts"),
      (night_crew(deadline: 25), 22, "ends after the deadline"),
      (night_crew(notice: 200), 22, "gives too little notice"),
    ] {
      set_limits(manager, wanted)

      // The second call comes from a ranking that was loaded before there were any limits.
      for call in [
        within_limits(manager, hour, why: "It's urgent."),
        announcement(choose_window(manager, hour)),
      ] {
        expect manager.send(call) fails e and e.message.starts_with("That window {fault}.")
      }
    }

    expect stored_rows("pauses").is_empty()
    set_limits(manager, none)
    manager.send(within_limits(manager, 69))
  })
}

test "notice is counted from the announcement, and not from when the ranking was loaded" {
  play(() => {
    manager = crew_in_vendor_week().manager
    set_limits(manager, limits_of([], notice: 48))
    (at_nine, at_ten) = (within_limits(manager, 69), within_limits(manager, 70))
    move_clock(176h + 59m)  // to Monday 8 March, just before 21:00
    expect manager.send(at_ten) fails e and e.message.starts_with("Say why")
    if each(false, true) { return manager.send(at_nine) }

    wait(2m)
    expect manager.send(at_nine) fails e and e.message.contains("too little notice")
    manager.send(at_ten)
  })
}

test "an announcement is refused after any change to its week's limits, but not another week's" {
  play(() => {
    ((ann, _), (bo, _)) = (invited("ann", :manager), invited("bo", :manager))
    set_limits(bo, night_crew())
    call = within_limits(ann, 22)
    match each("cleared", "new reason", "put back", "cleared and put back") {
      "cleared" => set_limits(bo, none)
      "new reason" => set_limits(bo, limits.Limits { ..night_crew(), reason: "Our own crew." })
      how => {
        set_limits(bo, if how == "put back" { night_crew(deadline: 108) } else { none })
        set_limits(bo, night_crew())
      }
    }

    kill()
    start([])
    expect ann.send(call) fails e
      and e.message
        == "Nothing was announced, because the limits changed after this ranking was loaded."
    fresh = within_limits(ann, 22, why: "It can't wait.")
    set_limits(bo, limits_of([], deadline: 0), this_week)
    ann.send(fresh)
  })
}
