// What the server saves, and the rules that it follows. Rows are held in memory, and each change is
// synced to a log on disk before the reply is sent.
import time
import server/members
import server/private_rows { Private }
import server/saved_state
import server/store
import ../share/spreads { Ratings, Spread }
import ../share/teams { Team }
import ../share/weeks
import ./roles { Role }

// A form shows the message that follows each `where`.
pub type UserName = Text
  where not it.is_blank() and it.char_count() <= 100, "Enter a name of up to 100 characters."

// A team's points for one week, and who last saved them.
pub data Sheet { spread: Spread, saved_by: Text, saved_at: Moment }

pub type State {
  // By user id. Show these to others, and not email addresses.
  pub names: store.Table<Text, UserName> = store.Table(),

  // By the week and the team's name, which is also the row's owner.
  pub sheets: store.Table<(time.Date, Text), Private<Sheet>> = store.Table(),
}

pub State is store.Tables

pub const database = saved_state.Database<State>.new()

// Users sign in with an email address that they've shown is theirs. Their session is in a cookie.
pub const store_options: saved_state.Options = saved_state.Options {
  members: members.Options {
    token_transport: :cookie,
    names: :confirmed_emails,
    // So that an admin who leaves can be removed by another.
    top_role: Role.admin.rank,
  },
}

pub State is saved_state.Stored {
  keeps_members = true
  keeps_jobs = true
  staff_role = Role.admin.rank  // The lowest rank for an export that takes `Staff`.

  // This runs after every change, whichever mutation, job or sign-up made it. If a rule is broken,
  // nothing is saved.
  fn rules(before: State, after: State, edit tx: saved_state.Tx) {
    State { names, sheets } = after

    only_own_name = names.all_changes(before.names, (member_id, _, _) => member_id == tx.user_id)
    tx.guard_rule(
      "only an admin can set someone else's name",
      only_own_name or tx.role >= Role.admin.rank,
    )

    only_own_points = sheets.all_changes(before.sheets, (key, _, _) => {
      Team.all.any(team => team.name == key.1 and roles.lead_of(team).rank == tx.role)
    })

    kept_own_points = tx.keeps_rule("only a team's own lead changes its points", only_own_points)
    proved require kept_own_points

    past_is_fixed = sheets.all_changes(before.sheets, (key, old_sheet, new_sheet) => {
      begun = weeks.hours_begun(key.0, tx.now)
      spreads.agree_before(begun, ratings_in(old_sheet), ratings_in(new_sheet))
    })

    kept_past = tx.keeps_rule("an hour that has begun keeps its points", past_is_fixed)
    proved require kept_past
  }
}

// The claim in main.stet lets only the rules and access.stet call this.
pub fn ratings_in(sheet: Private<Sheet>?) -> Ratings {
  stored = sheet else return spreads.unrated()
  (stored.read(private_rows.read_as(stored.owner)) else never).spread
}
