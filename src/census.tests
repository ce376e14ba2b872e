import ./fake_proc { FakeTask }
import ./looks { Reading }
import ./proc { Times }
import ./processes { ProcessId }
import ./snapshot { Thread }

const north = 100
const south = 101
const stranger = 7

// One busy processor, and the times of the processes that have wanted it so far.
type Scene { now: MonotonicTime, times: Map<Int, Times>, states: Map<Int, Text> = Map() }

fn Scene.snapshot(self, pid: Int) -> Snapshot? {
  stat = FakeTask { pid }.stat()
  times = try @times.get(pid)
  thread = Thread { pid, id: pid, group: :top, stat, times, allowed: Set.of([0]) }
  Snapshot { processes: [ProcessId { pid, start_time: 7 }], threads: [thread], cpu: 0s }
}

fn Scene.look(self, others: [Int]) -> Look {
  stats = @times.map((pid, times) => {
    (pid, FakeTask { pid, ran: times.ran, state: @states.get(pid) else "R" }.stat())
  })

  Look {
    began: @now,
    took: 0s,
    idle: Map.of_pairs([(0, 0s)]),
    all: Table { stats: Map.of_pairs(stats) },
    readings: [north, south].map(pid => Reading { reported: :empty, snapshot: @snapshot(pid) }),
    others: Map.of_pairs(others.filter_map(pid => (pid, try @snapshot(pid)))),
  }
}

fn start(pids: [Int]) -> (Scene, Census) {
  times = Map.of(pids, pid => (pid, Times { ran: 0s, waited: 0s }))
  scene = Scene { now: Clock.monotonic(), times }
  (scene, Census.new([north, south], scene.look(pids)))
}

// These processes share the processor equally for that long.
fn Scene.run(edit self, pids: [Int], length: Duration) {
  @now += length
  for pid in pids {
    edit times = @times.get_or_insert(pid, Times { ran: 0s, waited: 0s })
    times.ran += length / pids.size
    times.waited += length - length / pids.size
  }
}

fn Scene.end_round(edit self, edit census: Census, pids: [Int], length: Duration) {
  earlier = @look([]).all
  @run(pids, length)
  census.add_round([north, south], @look(census.followed), earlier)
}

test "a job that's being helped is measured without the paused job's time" {
  var (scene, census) = start([north, south])
  scene.run([north], 3s)
  census.skip_to([north, south], scene.look([]))
  scene.end_round(edit census, [north, south], 1s)
  crowd = census.crowd([north, south])
  expect crowd.share(0) == 0.5 and crowd.share(1) == 0.5
}

test "a job that has ended is still a tenant for five rounds, with its last round guessed" {
  var (scene, census) = start([north, south])
  for _ in 0..5 { scene.end_round(edit census, [north, south], 4s) }
  scene.run([north, south], 2s)
  scene.times.swap_remove(north)
  scene.end_round(edit census, [south], 2s)
  expect census.tenants([south], 20s).map(each => (each.kind, each.share))
    == [(:job, 0.55), (:ended, 0.5)]
  for _ in 0..5 { scene.end_round(edit census, [south], 4s) }
  expect census.tenants([south], 20s).map(each => (each.kind, each.share)) == [(:job, 1.0)]
}

test "another program is followed while it runs or waits, and a job's process never is" {
  var (scene, census) = start([north, south])
  expect census.followed == []
  scene.states[stranger] = "S"
  for _ in 0..3 { scene.end_round(edit census, [north, stranger], 4s) }
  expect census.followed == [stranger]
  for _ in 0..2 { scene.end_round(edit census, [north, stranger], 4s) }
  expect census.tenants([north, south], 8s)[2]
    == Tenant { kind: :other, share: 0.5, wants: 1.0, allowed: Set.of([0]), groups: [] }

  if edit scene.times.get(stranger) is some(times) { times.waited += 4s }
  scene.end_round(edit census, [north], 4s)
  expect census.followed == [stranger]
  scene.end_round(edit census, [north], 4s)
  expect census.followed == []
}
