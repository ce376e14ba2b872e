// These tests run the real main on a simulated machine.
import server/scenarios { CommandResult, run_command, write_file }
import ./fake_proc { FakeTask }

fn with_tool(scene: fn()) {
  scenarios.run(main, autostart: false, () => {
    for (path, text) in fake_proc.machine_files { write_file(path, text) }
    scene()
  })
}

fn put(task: FakeTask) {
  for (path, text) in task.files() { write_file(path, text) }
}

const north = `{"name":"north","pid":100,"due":"2027-03-01T10:00:00Z","records":900,"progress":"n"}`
const south = `{"name":"south","pid":200,"due":"2027-03-01T15:00:00Z","records":900,"progress":"s"}`

fn refusal(jobs_file: Str) -> Text {
  write_file("jobs.json", jobs_file)
  outcome = run_command("run jobs.json")
  expect outcome.exit_code == 2 and outcome.stdout == ""
  outcome.stderr
}

test "the jobs are read from their file" with scenarios {
  with_tool(() => {
    write_file("jobs.json", "[{north}]")
    put(FakeTask { pid: 100, ran: 3s })
    expect run_command("run jobs.json") == CommandResult { stdout: "north has used 3s\n" }
  })
}

test "a jobs file with a mistake is refused" with scenarios {
  with_tool(() => {
    expect refusal("[]") == "meter-batches: there are no jobs\n"
    expect refusal("[{north},{north}]").contains("two jobs are named north")
    expect refusal("[{north},{south.replace("200", "100")}]").contains("the same pid")
    expect refusal("[{north},{south.replace(`"s"`, `"n"`)}]").contains("the same progress file")
    expect refusal("[{north.replace("100", "1")}]").contains("must be above 1")
    expect refusal("[{north.replace("900", "0")}]").contains("must be at least 1")
    expect refusal("[{north.replace("north", " ")}]").contains("can't be blank")
    expect refusal("[{north.replace("00Z", "00")}]").contains("due")
    expect refusal("[{north.replace("records", "recrods")}]").contains("recrods")
    expect run_command("run absent.json").exit_code == 2
  })
}

test "a job can't include another job" with scenarios {
  with_tool(() => {
    put(FakeTask { pid: 100 })
    put(FakeTask { pid: 200, parent: 100 })
    expect refusal("[{south},{north}]") == "meter-batches: south is a part of north\n"
  })
}
