// Which of a team's sheets counts in a week: its own, or else the one that's carried over.
part of state

// The sheet that a team counts with in a week. Carried-over points are never copied into the week's
// own row, so they follow the week before, and can't be carried a second time.
pub fn counted_sheet(
  sheets: store.Table<(time.Date, Text), Private<Sheet>>,
  week: time.Date,
  team_name: Str,
) -> Private<Sheet>? {
  // The rules, the exports and their claims all call this, so only this claim would notice a slip.
  claim if sheets.row((week, team_name)) is not none {
    identical(result, sheets.row((week, team_name)))
  } else {
    every earlier: time.Date {
      if weeks.is_week_before(earlier, week) { identical(result, sheets.row((earlier, team_name))) }
    }
  }

  if sheets.get((week, team_name)) is some(own) { return own }
  sheets.get((try week.plus_days(-7), team_name))
}

// Whether each team counts with its points for the week before.
pub fn State.carried(self, week: time.Date) -> ByTeam<Bool> {
  claim every team: Team {
    result.get(team)
      == (@sheets.row((week, team.name)) is none and any earlier: time.Date {
        weeks.is_week_before(earlier, week) and @sheets.row((earlier, team.name)) is not none
      })
  }

  teams.for_each(team => {
    not @sheets.has((week, team.name)) and counted_sheet(@sheets, week, team.name) is not none
  })
}
