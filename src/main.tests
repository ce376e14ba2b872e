// These tests run the real main on a simulated machine.
import exec { Script }
import sim
import unix { Process }
import server/scenarios { CommandResult, HostProcess, run_command, start_command, wait, write_file }
import ./fake_proc { FakeTask }

fn with_tool(scene: fn()) {
  scenarios.run(main, autostart: false, () => {
    for (path, text) in fake_proc.machine_files { write_file(path, text) }
    scene()
  })
}

// A scenario has a disk of its own.
fn put(task: FakeTask) { task.write_files(write_file) }

const north = `{"name":"north","pid":100,"due":"2027-03-01T10:00:00Z","records":900,"progress":"n"}`
const south = `{"name":"south","pid":200,"due":"2027-03-01T15:00:00Z","records":900,"progress":"s"}`

fn refusal(jobs_file: Str) -> Text {
  write_file("jobs.json", jobs_file)
  outcome = run_command("run jobs.json")
  expect outcome.exit_code == 2 and outcome.stdout == ""
  outcome.stderr
}

test "a job is forecast, and followed until it ends" with scenarios {
  with_tool(() => {
    write_file("jobs.json", "[{north}]")
    write_file("n", "0\n")
    put(FakeTask { pid: 100 })
    controller = start_command("run jobs.json")
    wait(2s)
    for round in 1..=5 {
      put(FakeTask { pid: 100, ran: 2.5s * round, waited: 2.5s * round })
      write_file("n", "{10 * round}\n")
      wait(5s)
    }

    write_file("n", "900\n")
    put(FakeTask { pid: 100, state: "Z" })
    expect controller.wait_for_exit(1m) == 0
    expect controller.stdout() == """
      09:00:00 watching 1 job
      09:00:25 forecasts
        job    records  ms each  share  waits for   nice  paused  finish    due       outlook
        north   50/900  250.000   0.50  processors     0    0.0s  09:07:32  10:00:00  52m27s to spare
      09:00:30 north finished with 59m33s to spare

      """
  })
}

test "with --look-ahead, the table also has the outlook at this share" with scenarios {
  sim.set_max_delay(0ms)  // The jobs' times below leave no room for a look to take any.
  with_tool(() => {
    write_file("jobs.json", "[{north},{south}]")
    for (pid, file) in [(100, "n"), (200, "s")] {
      put(FakeTask { pid })
      write_file(file, "0\n")
    }

    controller = start_command("run jobs.json --look-ahead")
    wait(2s)
    for round in 1..=5 {
      for (pid, file, records) in [(100, "n", 50), (200, "s", 10)] {
        put(FakeTask { pid, ran: 2.5s * round, waited: 2.5s * round })
        write_file(file, "{records * round}\n")
      }

      wait(5s)
    }

    expect controller.stdout() == """
      09:00:00 watching 2 jobs
      09:00:25 forecasts
        job    records  ms each  share  waits for   nice  paused  finish    due       outlook          at this share
        north  250/900   50.000   0.50  processors     0    0.0s  09:01:30  10:00:00  58m29s to spare  58m29s to spare
        south   50/900  250.000   0.50  processors     0    0.0s  09:04:30  15:00:00  5h55m to spare   5h52m to spare

      """
    controller.signal(:term)
    expect controller.wait_for_exit(1s) == 143
  })
}

test "a job that has already ended is judged by its last report" with scenarios {
  with_tool(() => {
    write_file("jobs.json", "[{north}]")
    expect run_command("run jobs.json").stdout.contains("its count of records can't be read")
    write_file("n", "899")
    short = run_command("run jobs.json")
    expect short.exit_code == 1 and short.stdout.contains("has done only 899 of 900 records")
    write_file("n", "900")
    wait(2h)
    on_time = run_command("run jobs.json")
    expect on_time.exit_code == 0 and on_time.stdout.contains("north finished with 59m")
    write_file("n", "900")
    late = run_command("run jobs.json")
    expect late.exit_code == 1 and late.stdout.contains("warning: north finished 1h00m late")
  })
}

test "a relative progress path starts at the working folder, not the jobs file's" with scenarios {
  with_tool(() => {
    write_file("lists/jobs.json", "[{north.replace("900", "10").replace(`"n"`, `"done"`)}]")
    wait(500ms)
    write_file("done", "10")
    write_file("lists/done", "3")
    outcome = run_command("run lists/jobs.json --interval 1s --margin 2s")
    expect outcome.exit_code == 0 and outcome.stdout.contains("north finished with 59m59s to spare")
  })
}

test "a jobs file with a mistake is refused" with scenarios {
  with_tool(() => {
    expect refusal("[]") == "meter-batches: there are no jobs\n"
    expect refusal("[{north},{north}]").contains("two jobs are named north")
    expect refusal("[{north},{south.replace("200", "100")}]").contains("the same pid")
    expect refusal("[{north},{south.replace(`"s"`, `"n"`)}]").contains("the same progress file")
    expect refusal("[{north.replace("100", "1")}]").contains("must be above 1")
    expect refusal("[{north.replace("900", "0")}]").contains("must be at least 1")
    expect refusal("[{north.replace("north", " ")}]").contains("can't be blank")
    expect refusal("[{north.replace("00Z", "00")}]").contains("due")
    expect refusal("[{north.replace("records", "recrods")}]").contains("recrods")
    expect run_command("run absent.json").exit_code == 2
  })
}

test "two jobs can't share a progress file under different names" with scenarios {
  with_tool(() => {
    write_file("n", "1")
    write_file("counts/s", "1")
    other_name = each(`"./n"`, `"counts/../n"`)
    expect refusal("[{north},{south.replace(`"s"`, other_name)}]")
      == "meter-batches: north and south have the same progress file\n"
  })
}

test "a job can't include another job" with scenarios {
  with_tool(() => {
    put(FakeTask { pid: 100 })
    put(FakeTask { pid: 200, parent: 100 })
    expect refusal("[{south},{north}]") == "meter-batches: south is a part of north\n"
  })
}

test "a job that can't be measured is warned of" with scenarios {
  with_tool(() => {
    write_file("jobs.json", "[{north},{south}]")
    write_file("n", "lots")
    write_file("s", "")
    put(FakeTask { pid: 100 })
    put(FakeTask { pid: 200 })
    controller = start_command("run jobs.json")
    wait(52s)
    put(FakeTask { pid: 200, state: "T" })
    wait(1m)
    expect controller.stdout().lines().filter(line => line.contains("warning")) == [
      "09:00:00 warning: north has no forecast: n doesn't hold a count",
      "09:00:50 warning: south has reported too little progress for a forecast",
      "09:00:55 warning: someone else has stopped south",
    ]
    controller.signal(:term)
    expect controller.wait_for_exit(1s) == 143
  })
}

test "options that are out of range are refused" with scenarios {
  with_tool(() => {
    expect run_command("run jobs.json --pause 4s").stderr.contains("at most 3/4 of --interval")
    expect run_command("run jobs.json --interval 1ms").stderr.contains("at least 200ms")
    expect run_command("run jobs.json --floor 20").stderr.contains("must be from -20 to 19")
    expect run_command("run jobs.json --margin=-1s").exit_code == 2
  })
}

test "a job that hangs just after its first reports is warned of" with scenarios {
  with_tool(() => {
    write_file("jobs.json", "[{north}]")
    write_file("n", "0\n")
    put(FakeTask { pid: 100 })
    controller = start_command("run jobs.json")
    wait(2s)
    for round in 1..=2 {
      put(FakeTask { pid: 100, ran: 5s * round })
      write_file("n", "{10 * round}\n")
      wait(5s)
    }

    put(FakeTask { pid: 100, ran: 10s, state: "S" })
    for round in 1..=12 {
      write_file("/proc/stat", "cpu0 0 0 0 {500 * round} 0\n")
      wait(5s)
    }

    expect controller.stdout().lines().filter(line => line.contains("warning")) == [
      "09:00:35 warning: north has come to a halt, and is waiting on something other than processors",
    ]
    controller.signal(:term)
    expect controller.wait_for_exit(1s) == 143
  })
}

// Linux counts a process's start in hundredths of a second since the machine's.
fn starting_now(pid: Int) -> FakeTask {
  FakeTask { pid, start_time: Process.read_clock(:since_boot) / 10_000_000 }
}

// Returns the jobs file for north alone.
fn north_due_in(time: Duration) -> Text {
  "[{north.replace("2027-03-01T10:00:00Z", "{Clock.now() + time}")}]"
}

// It's written at 09:00:00 on March 1. The wait is because a disk's clock is a few ms behind.
fn write_full_count() {
  wait(500ms)
  write_file("n", "900\n")
}

fn start_with_last_nights_count() -> (FakeTask, HostProcess) {
  write_full_count()
  wait(20h)
  task = starting_now(100)
  put(task)
  write_file("jobs.json", north_due_in(1h))
  (task, start_command("run jobs.json --interval 1s --margin 2s"))
}

const old_count_warning = "warning: north isn't running, and is incomplete: "
  + "its count of 900 is an old one, written at 2027-03-01 09:00:00\n"

test "a job that dies with only last night's count is incomplete" with scenarios {
  with_tool(() => {
    (task, controller) = start_with_last_nights_count()
    wait(2.5s)
    put(FakeTask { ..task, state: "Z" })
    expect controller.wait_for_exit(1m) == 1
    expect controller.stdout() == "05:00:00 watching 1 job\n05:00:03 {old_count_warning}"
  })
}

test "one that hangs has no forecast, and is warned of after ten rounds" with scenarios {
  with_tool(() => {
    (task, controller) = start_with_last_nights_count()
    wait(15s)
    log = controller.stdout()
    expect log.lines().any(row => row.starts_with("  north  ") and row.ends_with("no forecast"))
    expect log.lines().filter(line => line.contains("warning"))
      == ["05:00:10 warning: north has reported too little progress for a forecast"]
    put(FakeTask { ..task, state: "Z" })
    expect controller.wait_for_exit(1m) == 1
  })
}

test "one that writes the same count again has finished" with scenarios {
  with_tool(() => {
    (task, controller) = start_with_last_nights_count()
    wait(14.5s)
    write_file("n", "900\n")
    put(FakeTask { ..task, state: "Z" })
    expect controller.wait_for_exit(1m) == 0
    expect controller.stdout().contains("north finished with 59m45s to spare")
  })
}

test "a job that has already ended isn't credited with a count from a day before its deadline"
    with scenarios {
  with_tool(() => {
    write_full_count()
    (age, exit_code, ending) =
      each((24h, 1, old_count_warning), (1h, 0, "north finished with 2h00m to spare\n"))
    wait(age)
    write_file("jobs.json", north_due_in(1h))
    outcome = run_command("run jobs.json")
    expect outcome.exit_code == exit_code and outcome.stdout.contains(ending)
  })
}

type Few = Int where 0 <= it <= 30
type Gap = halves_of_seconds(Few) | hours(Few)

// The quarter keeps clear of the limits, as the simulated clock also moves while a program runs.
fn Gap.length(self) -> Duration {
  250ms + match self {
    :halves_of_seconds(halves) => 500ms * halves
    :hours(hours) => 1h * hours
  }
}

type Rewrite = not_at_all | before_watched | while_watched

test "a job is credited with a count just if it could have written it" (
  is_full: Bool,
  until_started: Gap,
  until_watched: Gap,
  rewrite: Rewrite,
  due_in: Gap,
  has_ended_first: Bool,
) with scenarios {
  set_time_limit(120s)
  with_tool(() => {
    count = if is_full { "900" } else { "456" }
    write_file("n", count)
    var written = Clock.now()
    wait(until_started.length())
    (task, started) = (starting_now(100), Clock.now())
    wait(until_watched.length())
    if rewrite is :before_watched {
      write_file("n", count)
      written = Clock.now()
    }

    if not has_ended_first { put(task) }
    due = Clock.now() + due_in.length()
    write_file("jobs.json", north_due_in(due_in.length()))
    controller = start_command("run jobs.json --interval 1s")
    wait(2.5s)
    if rewrite is :while_watched and not has_ended_first {
      write_file("n", count)
      written = Clock.now()
    }

    wait(4s)
    put(FakeTask { ..task, state: "Z" })
    is_its_own = if has_ended_first { due - written < 24h } else { started - written <= 2s }
    is_on_time = is_its_own and is_full and written <= due
    expect controller.wait_for_exit(1m) == if is_on_time { 0 } else { 1 }
    log = controller.stdout()
    expect ["north finished", "only {count} of", "{count}/900"].any(words => log.contains(words))
      == is_its_own
    expect log.contains("is an old one") == not is_its_own
  })
}

test "a closed log is said once, and the exit code is 2 when the jobs have ended" with scenarios {
  with_tool(() => {
    write_file("jobs.json", "[{north}]")
    write_file("n", "0\n")
    put(FakeTask { pid: 100 })
    controller = start_command("run jobs.json --report 0s", has_piped_output: true)
    wait(1s)
    controller.close_output()
    wait(2m)
    expect controller.exit_code() is none
    write_file("n", each("899\n", "900\n"))
    put(FakeTask { pid: 100, state: "Z" })
    expect controller.wait_for_exit(1m) == 2
    expect controller.stderr().lines().size == 1
    expect controller.stderr().starts_with("meter-batches: the log can't be written")
  })
}

// Returns the warning that north's end will bring.
fn with_ended_job_and_page(name: Str = "north") -> Text {
  write_file("jobs.json", "[{north.replace("north", name).replace("900", "10")}]")
  write_file("n", "3\n")
  write_file("page", "#!/bin/sh\n")
  "09:00:00 warning: {name} isn't running, and has done only 3 of 10 records"
}

test "a warning is the alert's one argument, whatever is in it" with scenarios {
  with_tool(() => {
    Exec.register("./page", Script {})
    warning = with_ended_job_and_page("a $(touch x); b")
    outcome = run_command("run jobs.json --alert {each("./page", "page")}")
    expect outcome.exit_code == 1 and outcome.stdout.starts_with("{warning}\n")
    expect Exec.calls.last() == some(["./page", warning])
  })
}

test "the controller waits for the last run, and exits with 2 if that fails" with scenarios {
  with_tool(() => {
    (code, exit_code) = each((0, 1), (3, 2))
    Exec.register("./page", Script { code, steps: [:sleep(20s)] })
    _ = with_ended_job_and_page()
    controller = start_command("run jobs.json --alert ./page")
    wait(19s)
    expect controller.exit_code() is none
    expect controller.wait_for_exit(2s) == exit_code
    expect controller.stdout().contains("the alert failed: ./page exited with code 3")
      == (code == 3)
  })
}

test "an alert that can't be executed is refused before the night begins" with scenarios {
  with_tool(() => {
    _ = with_ended_job_and_page()
    write_file("bare", "echo $1\n")
    Exec.register("./bare", Script {})
    Exec.register("./page", Script { runnable: false })
    Exec.only_scripts = true
    name = each("missing", "page", "bare")
    outcome = run_command("run jobs.json --alert ./{name}")
    expect outcome.exit_code == 2 and outcome.stdout == ""
    expect outcome.stderr.starts_with("meter-batches: the alert ./{name} can't be executed: ")
  })
}

test "a signal ends a run at once, and that's logged as a failure" with scenarios {
  with_tool(() => {
    Exec.register("./page", Script { steps: [:sleep(20s)], ignores_signals: true })
    _ = with_ended_job_and_page()
    put(FakeTask { pid: 200 })
    write_file("s", "0\n")
    is_night_over = each(true, false)
    if not is_night_over { write_file("jobs.json", "[{north},{south}]") }
    controller = start_command("run jobs.json --alert ./page")
    wait(2s)
    controller.signal(:term)
    expect controller.wait_for_exit(100ms) == 143 and controller.stderr() == ""
    expect controller.stdout().lines().last()
      == "09:00:02 warning: the alert failed: ./page was ended along with the controller"
  })
}

test "a controller that has to give up first waits for its runs" with scenarios {
  with_tool(() => {
    Exec.register("./page", Script { code: 3, steps: [:sleep(20s)] })
    _ = with_ended_job_and_page()
    put(FakeTask { pid: 200 })
    write_file("s", "0\n")
    write_file("jobs.json", "[{north},{south}]")
    controller = start_command("run jobs.json --alert ./page")
    wait(2s)
    write_file("/proc/stat", "nonsense")
    wait(17s)
    expect controller.exit_code() is none
    expect controller.wait_for_exit(2s) == 2 and controller.stderr().contains("/proc/stat")
    expect controller.stdout().ends_with("the alert failed: ./page exited with code 3\n")
  })
}
