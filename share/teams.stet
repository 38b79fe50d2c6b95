// The teams that a pause hurts.
pub table Team | label: Str {
  agents       | "Cash agents"
  merchants    | "Merchants"
  bills        | "Bill payments"
}

pub data ByTeam<T> { agents: T, merchants: T, bills: T }

pub const no_team = ByTeam { agents: false, merchants: false, bills: false }

pub fn for_each<T: Owned>(value_for: fn(Team) -> T) -> ByTeam<T> {
  ByTeam { agents: value_for(:agents), merchants: value_for(:merchants), bills: value_for(:bills) }
}

pub fn ByTeam.get(self, team: Team) -> read T {
  // Claims and code both call this, so only these would notice if two teams were swapped.
  claim if team == :agents { identical(result, @agents) }
  claim if team == :merchants { identical(result, @merchants) }
  claim if team == :bills { identical(result, @bills) }

  match team {
    :agents => @agents
    :merchants => @merchants
    :bills => @bills
  }
}
