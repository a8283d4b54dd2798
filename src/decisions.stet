// Confirming, rejecting, withdrawing and settling reports.
import calls { Seen }
import unicode
import server/backend { Tx }
import server/private_rows { Private }
import ../share/actions { Action }
import ./access
import ./game { Decision, Game, Reason, Report, Status }
import ./ledger
import ./roles { Role }
import ./state { State }
import ./warnings { Tick, covers_all_beside }

// What someone saw when they decided. A report is never edited, so only its status can be stale.
pub data Case { id: Text, status: Status }

export mutation decide(
  edit db: State,
  edit tx: Tx,
  seen: Seen<Case>,
  action: Action,
  reason: Reason = "",
  tick: Tick? = none,
) {
  // It changes just the game that they were looking at, and only if that's as they saw it.
  spec was = (old db).games.row(seen.value.id)
  claim if succeeds { was?.status == seen.value.status }
  claim if succeeds { db.games.differs_only_at(old db.games, seen.value.id) }
  claim if succeeds {
    db.games.row(seen.value.id) is some(decided) and is_as_asked(decided, action)
  }

  // The named opponent can always confirm an open report.
  claim if action is :confirm
      and was is some(open)
      and open.status == seen.value.status
      and open.status is :waiting | :rejected
      and open.report.opponent_id == old tx.user_id {
    succeeds
  }

  // Its reporter can withdraw a report at any age if nobody has rejected it, or one that it
  // corrects. Otherwise they can just while its game is at most 168 hours old, by each of the times
  // given.
  claim if action is :withdraw
      and was is some(own)
      and own.status == seen.value.status
      and own.status is :waiting | :rejected
      and own.report.reporter_id == old tx.user_id {
    succeeds == is_in_time_to_withdraw(own, old tx.now)
  }

  // An organizer who didn't play can always settle a rejected report, in any of the three ways,
  // once they've answered any warning.
  claim if action is :confirm | :overturn | :throw_out
      and was is some(rejected)
      and rejected.status is :rejected
      and seen.value.status is :rejected
      and old tx.role >= Role.organizer.rank()
      and not rejected.has_player(old tx.user_id)
      and not unicode.trim(reason).is_empty()
      and (action is :throw_out or covers_all_beside(tick, seen.value.id, old db)) {
    succeeds
  }

  // Nobody makes other people's report count beside another of theirs, unless their tick is for
  // this very report and lists that one, whatever the action and whatever its status was.
  claim if succeeds
      and was is some(theirs)
      and not theirs.has_player(old tx.user_id)
      and db.games.row(seen.value.id) is some(settled)
      and ledger.counts(settled) {
    covers_all_beside(tick, seen.value.id, old db)
  }

  id = seen.value.id
  saved = access.game_to_decide(db, tx, id, action)
  seen.check_unchanged(Case { id, status: saved.status })
  if action.needs_reason() and unicode.trim(reason).is_empty() {
    fail calls.invalid("Give a reason, so that the others know what happened.", field: "reason")
  }

  status = outcome(action)
  is_referee = access.part_in(saved, tx.user_id, tx.role) is :referee
  if is_referee and status.counts() { warnings.check_all_ticked(db, id, saved, tick) }

  db.games.put(id, Game { ..saved, status })
  decision = Decision { status, decider_id: tx.user_id, at: tx.now, reason }
  db.decisions.insert((id, tx.new_id()), Private(id, decision))
}

table outcome(action: Action) -> Status {
  :confirm   => :confirmed
  :reject    => :rejected
  :withdraw  => :withdrawn
  :overturn  => :overturned
  :throw_out => :thrown_out
}

// ## What a decision has to be

spec fn is_in_time_to_withdraw(game: Game, now: Moment) -> Bool {
  is_recent = now <= game.report.played_at + 168h
  match game.report.correction?.rejected_time {
    none => game.status is :waiting or is_recent
    some(rejected_time) => is_recent and now <= rejected_time + 168h
  }
}

spec fn is_as_asked(game: Game, action: Action) -> Bool {
  Report { reporter_id, opponent_id, reporter_won, .. } = game.report
  reported_winner = if reporter_won { reporter_id } else { opponent_id }
  match action {
    :confirm => ledger.has_won(game, reported_winner)
    :overturn => ledger.has_lost(game, reported_winner)
    :reject => game.status is :rejected
    :withdraw => game.status is :withdrawn
    :throw_out => game.status is :thrown_out
  }
}
