// Proves that no reply to a colleague depends on the teams' points, and that only those to a
// manager depend on the saved limits. Nothing calls this code.
import calls { CallError, Edit }
import error
import server/backend { Now, Tx, User }
import ../share/limits { Limits }
import ../share/spreads { Stretch }
import ../share/teams { ByTeam, Team }
import ../share/weeks { Week }
import ./account { Me }
import ./announcing { Choice }
import ./limiting
import ./notices { Notice }
import ./points { WeekPoints }
import ./state { Note, Pause, State }

// Each export that's given the State and doesn't take `Staff`. Add a case for a new one.
pub type Call =
  | me
  | of_week(wanted: Week?)
  | list_notices
  | save(week: Week, team: Team, change: Edit<List<Stretch>>)
  | set_limits(week: Week, revision: Int, wanted: Limits?)
  | announce(
    choice: Choice,
    message: Note,
    why_not_best: Note,
    limits_revision: Int,
    carried: ByTeam<Bool>,
  )
  | call_off(week: Week, number: Int, reason: Note)

type Reply =
  | me(Me)
  | points(WeekPoints)
  | notices(List<Notice>)
  | saved(List<Stretch>)
  | revised(Int)
  | done
  | refused(CallError)
  | failed(error.Error)

// The two States may differ in every team's points and reasons, in how often those have changed,
// and in what each announcement was based on. `fails nothing` makes sure that refusals are
// compared.
pub fn colleague_cannot_tell(
  user: User,
  call: Call,
  edit first: State,
  edit second: State,
  edit first_tx: Tx,
  edit second_tx: Tx,
) -> ProofOnly<Bool> fails nothing {
  proved require identical(first.names, second.names) and have_same_notices(first, second)
  proved require first_tx.now == second_tx.now
  claim result

  // This is a colleague's rank. It doesn't ask access.stet, which is being judged.
  if user.role != 0 { return proof_only(true) }

  one = outcome_of(user, call, edit first, edit first_tx)
  other = outcome_of(user, call, edit second, edit second_tx)
  proof_only(identical(one, other))
}

// The two States may differ in every week's saved limits, and in how often those have changed.
pub fn only_a_manager_can_tell(
  user: User,
  call: Call,
  edit first: State,
  edit second: State,
  edit first_tx: Tx,
  edit second_tx: Tx,
) -> ProofOnly<Bool> fails nothing {
  proved require identical(first, State { ..second, limits: first.limits })
  proved require first_tx.now == second_tx.now
  claim result

  // This is a manager's rank.
  if user.role == 4 { return proof_only(true) }

  one = outcome_of(user, call, edit first, edit first_tx)
  other = outcome_of(user, call, edit second, edit second_tx)
  prove if call is :of_week(_) { identical(one, other) }
  prove if call is :list_notices { identical(one, other) }
  prove if call is :save(_, _, _) { identical(one, other) }
  proof_only(identical(one, other))
}

fn outcome_of(user: User, call: Call, edit db: State, edit tx: Tx) -> Reply {
  reply_to(user, call, edit db, edit tx) catch failure {
    match failure {
      CallError(refusal) => :refused(refusal)
      error.Error(cause) => :failed(cause)
    }
  }
}

fn reply_to(user: User, call: Call, edit db: State, edit tx: Tx) -> Reply {
  match call {
    :me => :me(account.me(user, db))
    :of_week(wanted) => :points(points.of_week(user, db, tx.now, wanted))
    :list_notices => :notices(notices.list(user, db, tx.now))
    :save(week, team, change) => :saved(points.save(user, edit db, edit tx, week, team, change))
    :set_limits(week, revision, wanted) =>
      :revised(limiting.set(user, edit db, edit tx, week, revision, wanted))
    :announce(choice, message, why_not_best, limits_revision, carried) => {
      announcing.announce(
        user,
        edit db,
        edit tx,
        choice,
        message,
        why_not_best,
        limits_revision: limits_revision,
        carried: carried,
      )
      :done
    }
    :call_off(week, number, reason) => {
      announcing.call_off(user, edit db, edit tx, week, number, reason)
      :done
    }
  }
}

spec fn have_same_notices(first: State, second: State) -> Bool {
  (ones, others) = (first.pauses.entries(), second.pauses.entries())
  ones.size == others.size and every i in 0..ones.size {
    ones[i].0 == others[i].0 and look_alike(ones[i].1, others[i].1)
  }
}

// This is all that a colleague may know about a pause.
spec fn look_alike(a: Pause, b: Pause) -> Bool {
  (a.start, a.length, a.announced_at) == (b.start, b.length, b.announced_at)
    and a.message == b.message
    and a.call_off?.at == b.call_off?.at
    and a.call_off?.reason == b.call_off?.reason
}
