// Damaged records, and changes that can't be worked on.
import json
import server/scenarios { CommandResult, read_file, start_command, wait, write_file }
import /src/main { abandon_at_coach, all_runs, deny, rebook, with_desk }
import /src/plan { Id, Label }
import /src/samples { sample_plan }
import /src/suppliers { FakeSuppliers, Suppliers }

with scenarios, Suppliers = FakeSuppliers {}

test "a damaged record stops every command that needs all of the claims" {
  with_desk(() => {
    expect rebook("run solo").exit_code == 0
    write_file("desk/changes/solo.json", "[]")
    ran = rebook(each("run tour", "undo solo", "forget tour", "settle", "report", "report --as-is"))
    expect ran.exit_code == 5 and ran.stdout == ""
    expect ran.stderr.starts_with("rebook: changes/solo.json is damaged")
    expect Suppliers.history == all_runs("solo")
  })
}

test "a record that's damaged while others are being settled still stops the rest" {
  with_desk(() => {
    for id in ["tour", "solo"] { abandon_at_coach(id) }
    Suppliers.troubles["undo tour/coach"] = :acts_and_hangs
    process = start_command("--desk desk {each("settle", "report")}")
    wait(10s)
    write_file("desk/changes/solo.json", "[]")
    expect process.wait_for_exit(1h) == 5 and process.stdout().ends_with("tour: coach: undone\n")
    expect process.stderr().starts_with("rebook: changes/solo.json is damaged")
  })
}

test "a log that can't be written hides neither a later change nor a phone call" {
  with_desk(() => {
    abandon_at_coach("tour")
    abandon_at_coach("solo")
    write_file("trio", json.encode(sample_plan("trio", ["Ed"])))
    Suppliers.troubles["run trio/meal"] = :refuses
    expect rebook("run trio").exit_code == 3
    write_file("duet", json.encode(sample_plan("duet", ["Ana", "Di"])))
    deny(["desk/logs/tour.log"])

    work = """
      tour: taking over at coach
      solo: taking over at coach
      solo: coach: done
      solo: turning back: its owner left it before the point of no return
      solo: coach: undone

      """
    statuses = """
      tour: unsettled (at coach)
      solo: undone (its owner left it before the point of no return)

      """
    command = each("report", "settle", "run duet")
    ran = rebook(command)
    shown = rebook("report --as-is").stdout
    stdout = match command {
      "report" => "{work}{statuses}{shown}"
      "settle" => "{work}trio: taking over at meal\n{statuses}"
        + "trio: needs a phone call (meal: its command exited with 1)\n"
      else => "duet: waiting for tour, which has reserved Ana\n"
        + "duet: waiting for solo, which has reserved Di\n{work}{statuses}"
        + "duet: not started, since its musicians are still reserved\n"
    }

    stderr = "rebook: desk/logs/tour.log: access is denied\n"
    expect ran == CommandResult { exit_code: 5, stdout, stderr }
    expect shown.contains("Ana (reserved by tour)") and shown.contains("trio, meal: call 555 0100")
    expect read_file("desk/changes/duet.json") is none
  })
}

test "a change that can't be worked on is left as it is, whoever names it" {
  with_desk(() => {
    abandon_at_coach("tour")
    deny(["desk/logs/tour.log"])
    expect rebook(each("run tour", "settle tour")) == CommandResult {
      exit_code: 5,
      stdout: "tour: taking over at coach\ntour: unsettled (at coach)\n",
      stderr: "rebook: desk/logs/tour.log: access is denied\n",
    }

    deny([])
    expect rebook("run gala").exit_code == 0 and not Suppliers.booked.has("tour/coach")
  })
}

// A change is abandoned or waiting for a call, and perhaps one of its own files can't be opened.
data Leftover { needs_call: Bool, unusable: OwnFile? }
type Leftovers = List<Leftover> where 1 <= it.size <= 4
type OwnFile = log | owners_lock | commands_lock
type Sweep = report | settle | run

fn OwnFile.path(self, id: Str) -> Text {
  match self {
    :log => "desk/logs/{id}.log"
    :owners_lock => "desk/owners/{id}"
    :commands_lock => "desk/owners/{id}.command"
  }
}

test "whichever changes can't be worked on, the rest are settled and every call is shown" (
  leftovers: Leftovers,
  sweep: Sweep,
) {
  with_desk(() => {
    var musicians = List<Label>(), denied = List<Text>(), records = List<Text?>()
    for at, leftover in leftovers {
      id: Id = "c{at}"
      musicians.push("m{at}")
      write_file(id, json.encode(sample_plan(id, ["m{at}"])))
      if leftover.needs_call {
        Suppliers.troubles["run {id}/meal"] = :refuses
        expect rebook("run {id}").exit_code == 3
      } else {
        abandon_at_coach(id)
      }

      if leftover.unusable is some(file) { denied.push(file.path(id)) }
      records.push(read_file("desk/changes/{id}.json"))
    }

    deny(denied)
    write_file("tutti", json.encode(sample_plan("tutti", musicians)))
    ran = rebook(if sweep == :run { "run tutti" } else { sweep.name })

    var complaints = ""
    for at, leftover in leftovers {
      id = "c{at}"
      if leftover.unusable is some(file) and not (leftover.needs_call and sweep == :report) {
        complaints.add("rebook: {file.path(id)}: access is denied\n")
      }

      is_left = leftover.needs_call or leftover.unusable is not none
      status = if leftover.needs_call {
        "needs a phone call"
      } else if is_left {
        "unsettled"
      } else {
        "undone"
      }

      expect ran.stdout.contains("{id}: {status} (")
      expect Suppliers.booked.has("{id}/coach") == is_left
      expect (read_file("desk/changes/{id}.json") == records[at]) == is_left
      if sweep == :report {
        expect ran.stdout.contains("m{at} (reserved by {id})") == is_left
        expect ran.stdout.contains("{id}, meal: call") == leftover.needs_call
      }
    }

    expected_code = match sweep {
      _ if not complaints.is_empty() => 5
      _ if not leftovers.any(leftover => leftover.needs_call) => 0
      :run => 4
      :report | :settle => 3
    }

    expect ran.stderr == complaints and ran.exit_code == expected_code
    expect (read_file("desk/changes/tutti.json") is not none)
      == (sweep == :run and expected_code == 0)
  })
}
