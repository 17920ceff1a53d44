// How `run` and `undo` wait for what's in their way, and what's said on giving up.
import ./change { Change }
import ./desk { Desk, Obstacle }
import ./outcome { Outcome, print_status }
import ./plan { Id, Plan }
import ./recovery

// Why the way still isn't clear after a wait.
pub type Holdup =
  | still_reserved      // A change that has some of the musicians is unsettled.
  | blocker_in_trouble  // One that had some of them couldn't be worked on.
  | lock_still_held

// Returns none if the obstacle has gone, so that it's worth trying again.
pub fn wait_out(desk: Desk, wanted: Plan, obstacle: Obstacle, wait: Duration) -> Holdup? {
  claim if succeeds {
    (result == :blocker_in_trouble) == recovery.try_to_settle failed _
  }

  match obstacle {
    :claims(blockers) => wait_for_musicians(desk, wanted, blockers, wait)
    :held_lock => {
      is_released = desk.wait_for_release(wanted.id, max(wait, recovery.shortest_wait))
      if is_released { none } else { :lock_still_held }
    }
  }
}

fn wait_for_musicians(desk: Desk, wanted: Plan, blockers: [Change], wait: Duration) -> Holdup? {
  for blocker in blockers {
    names = blocker.reserves(wanted.musicians).join(", ")
    Console.print("{wanted.id}: waiting for {blocker.plan.id}, which has reserved {names}")
  }

  settlement = recovery.wait_for(desk, blockers, wait)
  for each in settlement.changes { print_status(each) }
  if settlement.had_trouble { return :blocker_in_trouble }
  if settlement.changes.all(each => each.is_settled()) { none } else { :still_reserved }
}

pub fn give_up(id: Id, holdup: Holdup) -> Outcome {
  if holdup == :lock_still_held {
    Console.print("{id}: somebody is working on it, so nothing was recorded")
  } else {
    Console.print("{id}: not started, since its musicians are still reserved")
  }

  if holdup == :blocker_in_trouble { :broken } else { :reserved }
}
