// Each account has one role, which is saved as its rank (`user.role`). A higher role doesn't
// include the lower ones, since whoever picks the window mustn't also set the points.
import ../share/teams { Team }

// A saved rank can't change its meaning, so there's a gap for roles that are added later.
pub table Role   | rank: Int | label: Str {
  colleague      | 0         | "Colleague"
  agents_lead    | 1         | "Cash agents lead"
  merchants_lead | 2         | "Merchants lead"
  bills_lead     | 3         | "Bill payments lead"
  manager        | 4         | "Operations manager"
  admin          | 10        | "Admin"
}

pub table with_rank(rank: Int) -> Role {
  1    => :agents_lead
  2    => :merchants_lead
  3    => :bills_lead
  4    => :manager
  10   => :admin
  else => :colleague
}

claim every role: Role { with_rank(role.rank) == role }

claim every rank: Int {
  with_rank(rank) == :colleague or with_rank(rank).rank == rank
}

pub table lead_of(team: Team) -> Role {
  :agents    => :agents_lead
  :merchants => :merchants_lead
  :bills     => :bills_lead
}

// The rules and the mutations both use `lead_of`, so only this would notice two rows swapped.
claim every team: Team { lead_of(team).name == "{team.name}_lead" }

// Nobody leads two teams, or leads one and also announces pauses or gives out roles.
claim every team: Team {
  every other: Team { team == other or lead_of(team) != lead_of(other) }
}

claim every team: Team { lead_of(team) is not (:colleague | :manager | :admin) }
