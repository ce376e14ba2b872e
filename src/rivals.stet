// What lowering a job could cost it, beyond half of its speed. Linux evens out the weight on its
// processors, so a thread that's made lighter can have one more rival put beside it.
import ./meter
import ./outlook { Outlook }
import ./proc { Cpus, Nice }
import ./usage { Placement }

// `most_favored` has the priority of the most favored rival on each processor that threads can be
// moved to. That leaves out those where every job is pinned to that one alone.
pub type Rivals { most_favored: Map<Int, Nice> }

// `places` has each job's, and other programs take `taken_by_others` processors in all.
pub fn Rivals.new(places: [Placement], taken_by_others: F64) -> Rivals {
  // Other programs are taken to be at nice 0, and free to move.
  others: Nice = if taken_by_others >= 0.5 { 0 } else { 19 }
  var most_favored = Map<Int, Nice>(), open_to_moves = Cpus()
  for place in places {
    if place.allowed.size > 1 { open_to_moves.add_all(place.allowed) }
    for cpu in place.allowed {
      most_favored[cpu] = min(most_favored.get(cpu) else others, place.busy_nice)
    }
  }

  most_favored.retain((cpu, _) => open_to_moves.has(cpu))
  Rivals { most_favored }
}

// Returns the priority of the most favored thread that Linux could put beside one of this job's.
pub fn Rivals.nice_beside(self, place: Placement) -> Nice? {
  place.allowed.keys().filter_map(cpu => @most_favored.get(cpu)).min()
}

// Returns how much longer than at half its speed the job could take, with that rival beside it.
// Each level of niceness is a factor of 1.25 in weight, and half its speed allows for a rival of
// its own weight.
pub fn delay_if_moved(job: Outlook, lowered_to: Nice) -> Duration {
  claim result >= 0s

  rival_nice = job.rival_nice else return 0s
  work = job.forecast?.work_at_worst else return 0s
  outweighed_by = F64(1.25).powi(job.workers_at(lowered_to) - rival_nice)
  max(meter.time_for(work.float_seconds() * (outweighed_by - 1.0), job.pace.demand), 0s)
}
