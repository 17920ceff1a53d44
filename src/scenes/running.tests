// `run`, for a change whose owner lives to the end.
import json
import tasks
import server/scenarios { CommandResult, run_command, write_file }
import /src/main { all_runs, expect_all_settled, rebook, there_and_back, with_desk }
import /src/plan { Label }
import /src/samples { sample_plan }
import /src/suppliers { FakeSuppliers, Suppliers }

with scenarios, Suppliers = FakeSuppliers {}

test "a change's steps are made in order" {
  with_desk(() => {
    expect rebook("run tour") == CommandResult {
      stdout: """
        tour: coach: done
        tour: hotel: done
        tour: freight: done
        tour: meal: done
        tour: finished

        """,
    }

    expect Suppliers.history == all_runs("tour")
  })
}

test "a change that fails at its irreversible step is undone in reverse" {
  with_desk(() => {
    Suppliers.troubles["run tour/freight"] = each(:refuses, :hangs)
    expect rebook("run tour").exit_code == 1
    expect Suppliers.history == there_and_back
  })
}

test "a change that fails past its irreversible step waits for a phone call" {
  with_desk(() => {
    Suppliers.troubles["run tour/meal"] = :refuses
    ran = rebook("run tour")
    expect ran.exit_code == 3
    expect ran.stdout.contains("tour: needs a phone call (meal: its command exited with 1)\n")
    expect Suppliers.booked.size == 3
    expect rebook("run gala").exit_code == 4
    expect rebook("run solo").exit_code == 0
  })
}

test "a command that failed is believed less than its check" {
  with_desk(() => {
    Suppliers.troubles["run tour/freight"] = each(:acts_and_fails, :acts_and_hangs)
    expect rebook("run tour").exit_code == 0
  })
}

test "a success that the check denies needs a phone call" {
  with_desk(() => {
    Suppliers.troubles["run tour/freight"] = :lies
    expect rebook("run tour").exit_code == 3
    expect Suppliers.booked.size == 2
  })
}

test "a booking that was there before is neither repeated nor undone" {
  with_desk(() => {
    Suppliers.booked = ["tour/hotel"]
    Suppliers.troubles["check tour/freight"] = :refuses
    expect rebook("run tour").exit_code == 1
    expect Suppliers.history == ["run tour/coach", "undo tour/coach"]
  })
}

test "a bad request does nothing" {
  with_desk(() => {
    expect rebook("run x")
      == CommandResult { exit_code: 2, stderr: "rebook: x: no such file or folder\n" }
    write_file("x", "[]")
    expect rebook("run x").exit_code == 2
    expect run_command("--desk dsek run tour").exit_code == 5
    expect Suppliers.history.is_empty()
  })
}

test "running a change again only says how it ended" {
  with_desk(() => {
    expect rebook("run tour").exit_code == 0
    Suppliers.booked = []
    expect rebook("run tour") == CommandResult { stdout: "tour: finished\n" }
    write_file("tour", json.encode(sample_plan("tour", ["Ed"])))
    expect rebook("run tour").exit_code == 2
  })
}

test "a reserved musician isn't let into a second change under another typing of the name" {
  with_desk(() => {
    names: (Label, Label) = each(
      ("J. S. Bach", "J.S. Bach"),
      ("山田 太郎", "山田太郎"),
      ("İlker Işık", "İLKER IŞIK"),
      ("Sean O'Brien", "Sean O’Brien"),
    )
    write_file("tour", json.encode(sample_plan("tour", [names.0])))
    write_file("gala", json.encode(sample_plan("gala", [names.1])))
    Suppliers.troubles["run tour/meal"] = :refuses
    expect rebook("run tour").exit_code == 3
    expect rebook("run gala").exit_code == 4
  })
}

test "assistants who run changes at once take turns with a musician" {
  with_desk(() => {
    ids: List<Text> = ["tour", "gala", "solo", "tour"]
    codes = simulate(only: [], () => tasks.map(ids, id => rebook("run {id}").exit_code))
    expect codes == [0, 0, 0, 0]
    expect_all_settled(ids)
  })
}
