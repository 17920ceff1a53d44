// The desk is the folder that the assistants share:
//
//   changes/ID.json     a change's record. Until it's settled, that's the claim on its musicians.
//   changes/ID.off      there once it's called off, since only its holder may write the record
//   forgotten/ID.N.json the record of change number N, once it's forgotten
//   owners/ID           locked by whoever is working on the change
//   owners/ID.command   locked by its latest command, and all that that has started
//   logs/ID.log         what its commands printed
//   lock                locked to list or save the records
//
// One record claims all of a group at once, so nobody holds some musicians while waiting for
// others. The kernel frees a dead process's locks, so no process id or clock has to say who's
// alive.
import io
import json
import ./change { Change }
import ./complaint { Refusal }
import ./plan { Id, Label, Plan, in_both }
import ./undoable

pub type Desk { folder: Path }

pub data Damaged { file: Text, reason: Text }

// The right to work on one change. It lasts until every copy of `lock` is closed.
pub type Hold {
  pub readonly lock: io.File,
  pub readonly folder: Path,
  pub readonly log: Path,
  record: Path,
  call_off: Path,
  command_lock: Path,
}

// What keeps a change from being started, or taken back, just now.
pub type Obstacle =
  | claims(List<Change>)  // These have claimed some of its musicians.
  | held_lock             // No unsettled change has its id, but somebody still has that id's lock.

pub type Admission =
  | admitted(Hold, Change)
  | known(Change)  // Its id is in use.
  | blocked(Obstacle)

pub type Reversal =
  | begun(Hold, Change)  // It has its musicians again, and has turned back.
  | called_off(Change)   // It's unsettled, and the request is on record.
  | undone(Change)
  | blocked(Plan, Obstacle)

// The folder has to exist, or a typing mistake would make a second desk, with nobody's claims in
// it.
pub fn Desk.open(folder: Path) -> Desk {
  if not io.exists(folder) { fail io.error(folder, :missing) }
  io.make_folders("{folder}/changes")
  io.make_folders("{folder}/owners", durable: false)
  io.make_folders("{folder}/logs", durable: false)
  Desk { folder }
}

// Every change, oldest first.
pub fn Desk.changes(self) -> List<Change> {
  claim before Desk.read_all(_) { Desk.lock(shared: false) returned _ }
  claim if succeeds { last Desk.read_all returned found and found == result }

  _lock = @lock(shared: false)
  @read_all()
}

// Claims the plan's musicians, if they're all free.
pub fn Desk.admit(self, plan: Plan) -> Admission {
  claim before Desk.read_all(_) { Desk.lock(shared: false) returned _ }

  // No musician enters a second change while the first is unsettled.
  claim before Hold.write(_, written, _) {
    written.plan == plan and last Desk.read_all returned others and every other in others {
      other.plan.id != plan.id
        and (other.is_settled() or in_both(other.plan.musicians, plan.musicians).is_empty())
    }
  }

  lock = @lock(shared: false)
  changes = @read_all()
  if changes.first_where(other => other.plan.id == plan.id) is some(known) { return :known(known) }
  blockers = claims_on(changes, plan.musicians)
  if not blockers.is_empty() { return :blocked(:claims(blockers)) }

  // The hold comes first, so that a record never seems abandoned while its owner lives. It may
  // still be had by a run that died just here, or by whoever worked on a forgotten change with this
  // id.
  hold = @hold(plan.id, wait: 0s) catch io.Error { reason: :busy, .. } {
    return :blocked(:held_lock)
  }

  change = Change.new(next_number(changes, @forgotten()), plan)
  hold.write(change, lock)
  :admitted(hold, change)
}

fn claims_on(changes: [Change], musicians: [Label]) -> List<Change> {
  changes.filter(other => not other.reserves(musicians).is_empty())
}

// Unlike an id, a number is never used again, or a change could seem to have begun before an
// `undo`.
fn next_number(changes: [Change], forgotten: [Change]) -> Int {
  var number = 1
  if changes.last() is some(newest) {
    number = number_after(newest, "changes/{newest.plan.id}.json")
  }

  for each in forgotten {
    number = max(number, number_after(each, "forgotten/{forgotten_name(each)}"))
  }

  number
}

fn number_after(change: Change, file: Str) -> Int {
  change.number.checked_add(1) else fail Damaged { file, reason: "its number is too large" }
}

// Turns a finished change back, which claims its musicians again, if they're all free. That's under
// the same lock as the look at what rests on it, so no change can slip in between. An unsettled
// change is only called off.
pub fn Desk.take_back(self, named: Change) -> Reversal {
  claim before Desk.read_all(_) { Desk.lock(shared: false) returned _ }

  // Nothing is taken back from under another change, nor while its musicians are in one.
  claim before Hold.write(_, written, _) {
    written.plan.id == named.plan.id
      and last Desk.read_all returned others
      and every other in others {
        not undoable.counts_on(other, written)
          and (other.is_settled()
            or in_both(other.plan.musicians, written.plan.musicians).is_empty())
      }
  }

  // It's on record as turned back, or as called off, before anyone is told so.
  claim if succeeds and result is :begun(_, turned) {
    turned.is_unwinding and last Hold.write(_, written, _) returned _ and written == turned
  }

  claim if succeeds and result is :undone(change) { change.is_undone() }

  // A change that's waiting for a call isn't turned back.
  claim if succeeds and result is :begun(_, _) {
    last Desk.read returned found and found.problem is none
  }

  claim if succeeds and result is :called_off(_) {
    last io.save(_, _, durable) returned _ and durable
  }

  lock = @lock(shared: false)
  changes = @read_all()
  seen = @find_again(changes, named)
  undoable.check(seen, changes)
  if seen.is_undone() { return :undone(seen) }
  if not seen.is_settled() {
    io.save(@call_off(seen.plan.id), "")
    return :called_off(seen)
  }

  blockers = claims_on(changes, seen.plan.musicians)
  if not blockers.is_empty() { return :blocked(seen.plan, :claims(blockers)) }

  (hold, found) = @take_over(seen) else return :blocked(seen.plan, :held_lock)
  if found != seen { return :blocked(seen.plan, :held_lock) }
  var change = copy found
  change.take_back(after: changes[changes.size - 1].number)
  hold.write(change, lock)
  :begun(hold, change)
}

// Like `reread`, but it looks among `changes`, which have just been read. So it too may return a
// forgotten change.
pub fn Desk.find_again(self, changes: [Change], seen: Change) -> Change {
  claim if succeeds and not result.is_undone() { result.plan.id == seen.plan.id }

  if changes.first_where(each => each.is_same_as(seen)) is some(now) { return now }
  @read_forgotten(forgotten_name(seen))
}

// Frees an undone change's id. That needs no hold, since such a record is never written again.
pub fn Desk.forget(self, id: Id) {
  claim before Desk.read_all(_) { Desk.lock(shared: false) returned _ }

  // No file is touched unless the change has turned back, and nothing that it made still stands.
  claim before io.make_folders(_, _) { was_read_as_undone(id) }
  claim before io.remove(_, _) { was_read_as_undone(id) }
  claim before io.rename(_, _, _) { was_read_as_undone(id) }
  claim never uses files except [Desk.lock, Desk.read_all, io.make_folders, io.remove, io.rename]

  // It doesn't succeed until the record's move is on the disk.
  claim if succeeds { last io.rename(_, _, durable) returned _ and durable }

  _lock = @lock(shared: false)
  changes = @read_all()
  change = changes.first_where(each => each.plan.id == id) else fail complaint.no_such_change(id)
  if not change.is_undone() {
    state = if change.is_settled() { "finished" } else { "unsettled" }
    fail Refusal { message: "{id} can't be forgotten: it's {state}" }
  }

  // The record goes last, or a crash could leave its call-off for the next change with this id.
  io.make_folders("{@folder}/forgotten")
  io.remove(@call_off(id))
  io.rename(@record(id), @forgotten_record(forgotten_name(change)))
}

spec fn was_read_as_undone(id: Id) -> Bool {
  last Desk.read_all returned changes and any change in changes {
    change.plan.id == id and change.is_unwinding and not change.passed.has(:made)
  }
}

// The changes that have been forgotten, in no order.
pub fn Desk.forgotten(self) -> List<Change> {
  names = io.list_names("{@folder}/forgotten") catch io.Error { reason: :missing, .. } { return [] }
  names.filter(name => name.ends_with(".json")).map(name => @read_forgotten(name))
}

// Returns false if somebody still has the change's lock after this long.
pub fn Desk.wait_for_release(self, id: Id, wait: Duration) -> Bool {
  _hold = @hold(id, wait) catch io.Error { reason: :busy, .. } { return false }
  true
}

// Takes over a change, unless its owner or one of its commands is alive. The record is read after
// that, since the last owner may have moved it on in the meantime.
pub fn Desk.take_over(self, seen: Change) -> (Hold, Change)? {
  claim before Desk.read(_, _) { Desk.hold(id: seen.plan.id) returned _ }
  claim if succeeds and result is some((_, found)) {
    (last Desk.read(_, id) returned latest and id == seen.plan.id and latest == found)
      or (last Desk.read_forgotten returned gone and gone == found and found.is_undone())
  }

  // Nobody is handed a later change with the same id to work on.
  claim if succeeds and result is some((_, found)) {
    found.number == seen.number or found.is_undone()
  }

  hold = @hold(seen.plan.id, wait: 0s) catch io.Error { reason: :busy, .. } { return none }
  (hold, @reread(seen))
}

// `seen` as it now stands, even if it has been forgotten, and its id has gone to another change.
pub fn Desk.reread(self, seen: Change) -> Change {
  now: Change? = @read(seen.plan.id) catch io.Error { reason: :missing, .. } { none }
  if now is some(change) and change.is_same_as(seen) { return change }
  @read_forgotten(forgotten_name(seen))
}

// The file alone doesn't tell, since an older rebook may have used its number again.
pub fn Desk.has_forgotten(self, seen: Change) -> Bool {
  io.exists(@forgotten_record(forgotten_name(seen))) and @reread(seen).is_undone()
}

pub fn Desk.save(self, hold: Hold, change: Change) {
  claim if succeeds {
    last Hold.write(_, written, _) returned _ and written == change
  }

  claim before Hold.write(_, _, _) { Desk.lock returned _ }

  // A save is a rename, and on some file systems a listing can miss a file that's being renamed.
  hold.write(change, @lock(shared: true))
}

pub fn Hold.is_called_off(self) -> Bool { io.exists(@call_off) }

// The lock for the next command, or none if something that the last one started still has it.
pub fn Hold.lock_for_command(self, wait: Duration) -> io.File? {
  file = io.open_to_write(@command_lock, durable: false)
  file.lock(wait) catch io.Error { reason: :busy, .. } { return none }
  file
}

// The log is only for people to read, so it isn't synced.
pub fn Hold.add_to_log(self, event: Str) {
  var log = io.open_appender(@log)
  log.add("--- {Clock.now()} {event}\n")
}

// It borrows the desk's lock, so that a caller can't let go of that too soon.
fn Hold.write(self, change: Change, _desk_lock: io.File) {
  // Every claim that something is saved comes down to this one.
  claim if succeeds {
    last io.save(_, saved, durable) returned _ and durable and saved == json.encode(change).bytes
  }

  io.save(@record, json.encode(change))
}

// Locks are on files that follow the umask. Those of `io.lock` would keep other users out.
fn Desk.lock(self, shared: Bool) -> io.File {
  file = io.open_to_write("{@folder}/lock", durable: false)
  file.lock(shared: shared)
  file
}

fn Desk.hold(self, id: Id, wait: Duration) -> Hold {
  claim if succeeds { io.File.lock(shared: false) returned _ }

  lock = io.open_to_write("{@folder}/owners/{id}", durable: false)
  lock.lock(wait)
  Hold {
    lock,
    folder: @folder,
    log: "{@folder}/logs/{id}.log",
    record: @record(id),
    call_off: @call_off(id),
    command_lock: "{@folder}/owners/{id}.command",
  }
}

fn Desk.record(self, id: Id) -> Path { "{@folder}/changes/{id}.json" }
fn Desk.call_off(self, id: Id) -> Path { "{@folder}/changes/{id}.off" }
fn Desk.forgotten_record(self, name: Str) -> Path { "{@folder}/forgotten/{name}" }

fn forgotten_name(change: Change) -> Text { "{change.plan.id}.{change.number}.json" }

// A damaged record is never skipped, since it may be a claim on anyone.
pub fn Desk.read(self, id: Id) -> Change {
  claim if succeeds { result.plan.id == id }

  file = "changes/{id}.json"
  change = decode(io.read(@record(id)), file)
  if change.plan.id != id { fail Damaged { file, reason: "it holds another change" } }
  change
}

fn Desk.read_forgotten(self, name: Str) -> Change {
  file = "forgotten/{name}"
  change = decode(io.read(@forgotten_record(name)), file)
  if forgotten_name(change) != name { fail Damaged { file, reason: "it holds another change" } }
  if not change.is_undone() { fail Damaged { file, reason: "its change isn't undone" } }
  change
}

fn decode(saved: [u8], file: Str) -> Change {
  json.decode_saved<Change>(saved) catch e { fail Damaged { file, reason: "{e}" } }
}

fn Desk.read_all(self) -> List<Change> {
  // Every record in the folder's listing is there.
  claim if succeeds {
    any io.list_names(_) returned names {
      every name in names {
        if id_of_record(name) is some(id) { result.any(change => change.plan.id == id) }
      }
    }
  }

  ids = io.list_names("{@folder}/changes").filter_map(name => id_of_record(name))
  var changes = ids.map(id => @read(id))
  changes.sort_by(change => change.number)
  changes
}

// It's none for any other file, such as a save's temporary one.
fn id_of_record(name: Str) -> Id? { Id.of(try name.strip_suffix(".json")) }
