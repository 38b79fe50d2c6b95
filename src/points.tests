// A scene starts on Monday 1 March 2027, just after noon in Nairobi.
import calls { ExportCall }
import tasks
import time
import server/scenarios { TestClient, anonymous, kill, move_clock, start, wait }
import ../share/spreads { ratings_of }
import ./account { new_colleague, signed_in }
import ./main { play }
import ./people { invited }

pub const this_week: Week = time.Date { year: 2027, month: 3, day: 1 }
pub const next_week: Week = time.Date { year: 2027, month: 3, day: 8 }

pub fn counted_points(reader: TestClient, team: Team, week: Week = next_week) -> SavedPoints? {
  reader.send(Server.points.of_week(week)).teams[Int(team)].saved
}

// The team's own ratings for the week, and not any that are carried over.
pub fn saved_ratings(reader: TestClient, team: Team, week: Week = next_week) -> Ratings {
  counted = counted_points(reader, team, week)
  if counted is some(own) and not own.is_carried { own.spread } else { spreads.unrated() }
}

// Saves these ratings over whatever the team has.
pub fn rate(lead: TestClient, team: Team, ratings: Ratings, week: Week = next_week) {
  saved = spreads.to_stretches(spreads.or_unrated(counted_points(lead, team, week)?.spread))
  _ = lead.send(Server.points.save(week, team, Edit.of(saved, spreads.to_stretches(ratings))))
}

// The call that the agents' lead makes to rate a week for the first time.
pub fn first_save(ratings: Ratings, week: Week = next_week) -> ExportCall<List<Stretch>> {
  Server.points.save(week, :agents, Edit.of(List<Stretch>(), spreads.to_stretches(ratings)))
}

// All the points, on ten hours in a row.
pub fn market_from(hour: Int) -> Ratings { ratings_of([(hour, 10, 100, "Market day")]) }

test "someone who has just joined is told why they can't see the points" with scenarios {
  play(() => {
    expect new_colleague("mal").send(Server.points.of_week(none)) fails e
      and e.message.contains("Ask an admin for a role.")
  })
}

test "a lead's points last through a restart, for just their team and that week" with scenarios {
  play(() => {
    (ann, _) = invited("ann", :agents_lead)
    rate(ann, :agents, market_from(128))
    kill()
    start([])
    expect saved_ratings(ann, :agents) == market_from(128)
    expect saved_ratings(ann, :merchants) == spreads.unrated()
    expect saved_ratings(ann, :agents, this_week) == spreads.unrated()
  })
}

test "nobody but its lead can save a team's points" with scenarios {
  play(() => {
    saving = first_save(market_from(8))
    others = [
      invited("bo", :merchants_lead).0,
      invited("cy", :manager).0,
      signed_in("admin"),
      new_colleague("mal"),
    ]
    for other in others {
      expect other.send(saving) fails e
        and e.message == "Only the Cash agents lead can change that team's points."
    }

    expect anonymous().send(saving) fails e and e.kind is :signed_out
  })
}

test "a lead can't spend a point more or less than the budget" with scenarios {
  play(() => {
    (ann, _) = invited("ann", :agents_lead)
    expect rate(ann, :agents, ratings_of([(8, 9, 111, "Market day")])) fails e
      and e.message == "Spread exactly 1,000 points. These add up to 999."
    expect rate(ann, :agents, ratings_of([(8, 7, 143, "Market day")])) fails e
      and e.message == "Spread exactly 1,000 points. These add up to 1,001."
  })
}

test "points on an hour that has begun can't be spent again" with scenarios {
  play(() => {
    (ann, _) = invited("ann", :agents_lead)
    expect rate(ann, :agents, market_from(12), this_week) fails e and e.message.contains("begun")
    rate(ann, :agents, market_from(13), this_week)
    wait(1h)
    expect rate(ann, :agents, market_from(14), this_week) fails e and e.message.contains("begun")
    rate(ann, :agents, ratings_of([(13, 1, 100, "Market day"), (99, 1, 900, "Payday")]), this_week)
  })
}

test "only this week and the next can be rated" with scenarios {
  play(() => {
    (ann, _) = invited("ann", :agents_lead)
    for monday in ["0000-01-03", "2027-02-22", "2027-03-15", "9999-12-27"] {
      week = Week.of(time.Date.parse(monday) else never) else never
      expect rate(ann, :agents, market_from(8), week) fails e
        and e.message == "Points can only be changed for this week and next week."
    }
  })
}

test "of a team's leads who save at once, one wins and the others are told" with scenarios {
  play(() => {
    leads = ["ann", "bo", "cy"].map(name => invited(name, :agents_lead).0)
    replies = tasks.map_index(leads.size, i => { leads[i].post_call(first_save(market_from(i))) })

    winner = replies.find_where(reply => reply.status() == 200) else panic("nobody won")
    expect replies.count(reply => reply.contains("changed_elsewhere")) == 2
    expect saved_ratings(leads[0], :agents) == market_from(winner)
  })
}

test "three teams that save at once all keep their points, and each change is counted"
    with scenarios {
  play(() => {
    saves = Team.all.map(team => {
      change = Edit.of(List<Stretch>(), spreads.to_stretches(market_from(Int(team))))
      invited(team.name, roles.lead_of(team)).0
        .new_call(Server.points.save(next_week, team, change))
    })

    replies = simulate(only: [], () => tasks.map_index(3, i => saves[i].send()))
    expect replies.all(reply => reply.status() == 200)
    admin = signed_in("admin")
    expect admin.send(Server.points.of_week(none)).revision == 3
    for team in Team.all { expect saved_ratings(admin, team) == market_from(Int(team)) }
  })
}

test "every hour can have its own reason, of the greatest length" with scenarios {
  play(() => {
    (ann, _) = invited("ann", :agents_lead)
    for letter in ["🌽", "🍅"] {
      var ratings = spreads.unrated()
      for hour in 0..168 {
        points = if hour < 160 { 6 } else { 5 }
        ratings[hour] = spreads.Rating { points, reason: "{hour.zero_pad(3)}{letter.repeat(57)}" }
      }

      rate(ann, :agents, ratings)
      expect saved_ratings(ann, :agents) == ratings
    }
  })
}

test "a hand-written request can't get round a rating's limits" with scenarios {
  play(() => {
    (ann, _) = invited("ann", :agents_lead)
    honest =
      ann.new_call(first_save(ratings_of([(8, 1, 400, "Rent day"), (166, 2, 300, "Payday")]))).body
    forgeries = [
      honest.replace("400", "-400").replace("300", "700"),
      honest.replace("Rent day", " "),
      honest.replace("166", "167"),
      honest.replace("2027-03-08", "2027-03-09"),
    ]
    for forged in forgeries {
      expect ann.post("/_calls/points/save", forged).status() == 400
    }

    expect ann.post("/_calls/points/save", honest).status() == 200
  })
}

test "carried-over points on an hour that has begun can be kept, but not spent again"
    with scenarios {
  play(() => {
    (ann, _) = invited("ann", :agents_lead)
    rate(ann, :agents, market_from(13), this_week)
    move_clock(169h)
    expect rate(ann, :agents, market_from(14)) fails e and e.message.contains("begun")
    wanted = each(market_from(13), ratings_of([(13, 1, 100, "Market day"), (99, 1, 900, "Payday")]))
    rate(ann, :agents, wanted)
    expect saved_ratings(ann, :agents) == wanted
    expect saved_ratings(ann, :agents, this_week) == market_from(13)
  })
}
