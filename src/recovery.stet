// Settles other people's changes, as their owners die or let go.
import io
import tasks
import ./change { Change }
import ./complaint
import ./deadline { Deadline }
import ./desk { Damaged, Desk }
import ./shell
import ./worker

// A dead owner's lock lasts until its commands have been killed, which takes a moment.
pub const shortest_wait = 500ms

const poll_interval = 25ms

// What to do about a change that turns out to be waiting for a phone call. That call may be under
// way, so `retry` is only for a change that the user has named.
pub type IfStuck = retry | check | leave

pub data Settlement {
  changes: List<Change>,
  had_trouble: Bool,  // One of them couldn't be worked on, as standard error has been told.
}

// Works once on each of these changes whose owner is gone within `wait`, and returns them all as
// they then stand. It watches them together, so that a slow owner doesn't hide a dead one.
pub fn settle(desk: Desk, changes: [Change], if_stuck: IfStuck, wait: Duration = 0s) -> Settlement {
  // Only a record that can't be read stops it. Whatever else goes wrong, every change gets its
  // turn.
  claim if fails { Desk.reread failed _ }
  claim if succeeds {
    every each in changes { each.is_settled() or had_its_turn(each) }
  }

  claim if succeeds { result.had_trouble == try_to_settle failed _ }

  // A step that's waiting for a call is only run or undone if the caller asks for that.
  claim before shell.run_step(_, now) { if_stuck == :retry or needed_no_call(now) }
  claim before shell.undo_step(_, now) { if_stuck == :retry or needed_no_call(now) }

  began = Clock.monotonic()
  var owned = changes.filter(each => not each.is_settled()), had_trouble = false
  loop {
    invariant every each in changes { each.is_settled() or owned.has(each) or had_its_turn(each) }

    var still_owned = List<Change>()
    for count, each in owned {
      invariant every earlier in owned[..count] { had_its_turn(earlier) }

      is_done = try_to_settle(desk, each, if_stuck) catch e {
        match e {
          Damaged(record) => fail record
          io.Error(failure) => complaint.print(failure.unquoted())
          shell.Unstoppable(command) => complaint.print(command.describe())
        }

        had_trouble = true
        continue
      }

      if not is_done { still_owned.push(each) }
    }

    owned = still_owned
    if owned.is_empty() or Clock.monotonic() - began >= max(wait, shortest_wait) { break }
    if tasks.sleep(poll_interval) is not :woke { break }
  }

  Settlement { changes: changes.map(each => desk.reread(each)), had_trouble }
}

// Settles these changes or waits for them, until each is settled or needs a call. One that finishes
// may be taken back before the last is done, and is then waited for again.
pub fn wait_for(desk: Desk, changes: [Change], wait: Duration) -> Settlement {
  claim if fails { Desk.reread failed _ }
  claim if succeeds {
    every each in changes { each.is_settled() or had_its_turn(each) }
  }

  claim if succeeds { result.had_trouble == try_to_settle failed _ }
  claim before shell.run_step(_, now) { needed_no_call(now) }
  claim before shell.undo_step(_, now) { needed_no_call(now) }

  deadline = Deadline.after(wait)
  var latest = settle(desk, changes, :check, wait)
  loop {
    invariant latest.had_trouble == try_to_settle failed _

    time_left = deadline.time_left()
    if time_left <= 0s or not latest.is_worth_waiting() { return latest }
    latest = settle(desk, latest.changes, :check, time_left)
  }
}

fn Settlement.is_worth_waiting(self) -> Bool {
  not @had_trouble
    and @changes.all(each => each.problem is none)
    and @changes.any(each => not each.is_settled())
}

spec fn had_its_turn(change: Change) -> Bool { Desk.take_over(seen: change) called }

// Returns false if somebody is still working on it.
fn try_to_settle(desk: Desk, seen: Change, if_stuck: IfStuck) -> Bool {
  // It goes by the record as it was after the takeover, since `seen` may be out of date.
  claim before worker.work_on(_, _, change, _) {
    any Desk.take_over(_, _) returned some((_, found)) { found == change }
  }

  claim before shell.run_step(_, now) { if_stuck == :retry or needed_no_call(now) }
  claim before shell.undo_step(_, now) { if_stuck == :retry or needed_no_call(now) }

  // If it's forgotten, whoever has the lock may be the owner of a new change with its id.
  (hold, found) = desk.take_over(seen) else return desk.has_forgotten(seen)
  if found.is_settled() or (found.problem is not none and if_stuck == :leave) { return true }

  Console.print("{found.plan.id}: taking over at {found.step().name}")
  var change = copy found
  worker.work_on(desk, hold, edit change, :successor, may_retry: if_stuck == :retry)
  true
}

// Whether the step that `now` is at wasn't waiting for a phone call when its record was read.
spec fn needed_no_call(now: Change) -> Bool {
  last Desk.read returned found and not found.is_awaiting_call(now.position())
}
