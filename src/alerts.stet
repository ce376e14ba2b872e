// Passes warnings to the operator's program. A run may take many rounds, so the night only queues
// each line, and collects the failures later.
import exec
import io
import queue { Queue, Request, Response }
import tasks

const time_limit = 30s

// These are the lines that are yet to be passed on, and the reason for each run that has failed.
pub shared port Unsent = Queue<Text> { handle }
pub shared port Failures = Queue<Text> { handle }

pub fn new_queue() -> Queue<Text> { Queue<Text>.new(Size.largest()) }

fn unsent(take request: Request<Text>) -> Response<Text> { Unsent.handle(request) }

fn failures(take request: Request<Text>) -> Response<Text> { Failures.handle(request) }

fn add(to: fn(take Request<Text>) -> Response<Text>, text: Str) {
  if not queue.try_put(to, text) { panic("the queue has no limit, and is closed last") }
}

pub fn pass_on(line: Str) { add(unsent, line) }

pub fn take_failures() -> List<Text> { queue.drain(failures) }

fn command_for(program: Path, line: Str) -> Command { "{program} {exec.any_argument(line)}" }

// Returns why `program` can't be run, if that can be told without paging anyone.
pub fn problem(program: Path) -> Text? {
  name = program.display()
  exec.check_exists(command_for(program, "")) catch e {
    return "the alert {name} can't be executed: {e}"
  }

  // A file may be executable though it can't be read.
  is_bare = is_bare_script(program) catch _ { false }
  if is_bare {
    "the alert {name} can't be executed: it doesn't begin with #!"
  } else {
    none
  }
}

// A shell would run such a file, so it passes a try by hand, but Linux won't. A binary has a NUL
// in its header.
fn is_bare_script(program: Path) -> Bool {
  var buffer = List.filled(64, u8(0))
  size = io.open(program).read_at(0, edit buffer)
  not buffer[..size].starts_with("#!") and not buffer[..size].has(0)
}

// Returns why it failed, if it did.
fn run_once(program: Path, line: Str) -> Text? {
  // It's tried once, and only an exit with 0 is a success.
  claim exec.run.calls.size == 1
  claim if result is none { last exec.run returned ran and ran.status is :exited(0) }

  quiet = exec.Start { input: :discard, output: :discard, error: :discard }
  at_once = exec.StopOptions { signal: :kill, grace: 0s, after_kill: 100ms }
  ran = exec.run(command_for(program, line), quiet, time_limit, stop: at_once) catch e {
    return reason_for(program, e.result.status)
  }

  if ran.status is :exited(0) { none } else { reason_for(program, ran.status) }
}

fn reason_for(program: Path, status: exec.ExitStatus) -> Text {
  how = match status {
    :exited(code) => "exited with code {code}"
    :killed(signal) => "was killed by signal {signal}"
    :timed_out => "took over {time_limit}, and was ended"
    :canceled => "was ended along with the controller"
    :needs_terminal => "tried to use the terminal, and was ended"
    :not_runnable => "can't be executed"
    :failed(reason) => "couldn't be run: {reason}"
    :too_large => panic("its output is discarded")
  }

  "{program.display()} {how}"
}

// Runs `program` for each line that `work` passes on, and returns once every run is over. If `work`
// fails, the runs still finish, and that failure is returned. A cancel ends them, as failures.
// It's inline so that a proof about `work` can use what the caller knows.
pub inline fn run_beside<E: Copy>(program: Path?, work: fn() fails E) -> E? {
  path = program else return failure_of(work)
  (failure, _) = tasks.all(
    () => {
      ending = failure_of(work)
      queue.close(unsent)
      ending
    },
    // The pool leaves the night enough file descriptors, however many runs hang.
    () => tasks.workers(
      () => queue.pop(unsent),
      line => {
        if run_once(path, line) is some(why) { add(failures, why) }
      },
    ),
  )

  for _ in queue.drain(unsent) {
    add(failures, "the controller was told to end before it began")
  }

  failure
}

inline fn failure_of<E: Copy>(work: fn() fails E) -> E? {
  work() catch e { return e }
  none
}
