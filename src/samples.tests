// Jobs and machines for the tests of the decisions.
import ./capacity { Capacity }
import ./meter { Forecast }
import ./outlook { Outlook }
import ./usage { Pace, Placement }

// A job with one thread, which gets half of a processor.
pub fn job(name: Str, work: Duration, until_due: Duration, cpus: [Int] = [0]) -> Outlook {
  needs = work * 2
  Outlook {
    name,
    records: 1000,
    done: 10,
    until_due,
    pace: Pace { share: 0.5, demand: 1.0, bottleneck: :contention },
    latest_bottleneck: :contention,
    place: Placement { allowed: Set.of(cpus), current: Set.of(cpus), groups: Set.of([:top]) },
    forecast: Forecast {
      per_record: 1.0,
      work,
      needs,
      work_at_worst: work,
      needs_at_worst: needs,
      is_settled: true,
    },
  }
}

// Four processors, of which other programs leave this percentage.
pub fn machine(percent_free: Int = 100) -> Capacity {
  var free = Capacity.new(Map.of([0, 1, 2, 3], cpu => (cpu, 0s)))
  free.add_round(100s, Map.of([0, 1, 2, 3], cpu => (cpu, 1s * percent_free)), [])
  free
}
