// A model of how Linux shares out the processors, which says who gets the time that a job frees.
import ./proc { Cpus }

// A listed job, one that has `ended` since it was measured, or another program.
pub type Kind = job | ended | other

// It gets `share` processors, and ran or waited for as many as it `wants`.
pub data Tenant { kind: Kind, share: F64, wants: F64, allowed: Cpus }

// Time is counted in billionths of a processor, so that it adds up exactly.
const processor = 1_000_000_000

fn parts(processors: F64) -> Size {
  (processors * F64(processor)).ceil().to_int_clamped(0, 1 << 50)
}

// Processors are taken together, in a pool, if the same jobs may use them. `held` has the part of
// the member's `share` that was found in each pool, which is what it frees by ending.
data Member { share: Size, wants: Size, may_use: List<Bool>, held: List<Size> }

// There's a member for each tenant, at the same position. Those after them stand for the time in
// each pool that no tenant accounts for.
pub type Crowd { members: List<Member> }

fn pools_of(tenants: [Tenant], cpus: [Int]) -> List<Cpus> {
  jobs = tenants.filter(tenant => tenant.kind is not :other)
  var pools = Map<List<Bool>, Cpus>()
  for cpu in cpus {
    pools.get_or_insert(jobs.map(job => job.allowed.has(cpu)), Set()).add(cpu)
  }

  pools.values()
}

// Linux doesn't count a thread's time by processor. So this takes it from the busy time that's
// `unclaimed` in the pools that the member may use, in proportion.
fn Member.claim_time(edit self, edit unclaimed: List<Size>) {
  var found = 0
  for pool, time in unclaimed {
    if @may_use[pool] { found += time }
  }

  for pool, edit time in unclaimed {
    if not @may_use[pool] or time == 0 { continue }
    @held[pool] = time.mul_div(min(@share, found), found, :floor) else panic("it's a part of time")
    time -= @held[pool]
  }
}

// `busy` has the part of the time for which each processor wasn't idle.
pub fn Crowd.new(tenants: [Tenant], busy: Map<Int, F64>) -> Crowd {
  pools = pools_of(tenants, busy.keys())
  var members = tenants.map(tenant => Member {
    share: parts(tenant.share),
    wants: parts(min(tenant.wants, F64(tenant.allowed.size))),
    may_use: pools.map(cpus => cpus.has_any(tenant.allowed)),
    held: pools.map(_ => Size(0)),
  })

  // Those with the least choice claim first. An ended job's last round is a guess, so it waits.
  var unclaimed = pools.map(cpus => parts(cpus.keys().sum(cpu => busy.get(cpu) else 0.0)))
  in_turn = List
    .filled_by(tenants.size, at => at)
    .sorted_by(at => (tenants[at].allowed.size, tenants[at].kind is :ended))
  for at in in_turn { members[at].claim_time(edit unclaimed) }

  for pool, time in unclaimed {
    members.push(Member {
      share: time,
      wants: parts(F64(pools[pool].size)),
      may_use: List.filled_by(pools.size, at => at == pool),
      held: List.filled_by(pools.size, at => if at == pool { time } else { Size(0) }),
    })
  }

  Crowd { members }
}

// How many processors a tenant has now.
pub fn Crowd.share(self, at: Size) -> F64 { F64(@members[at].share) / F64(processor) }

// Ends a tenant, and gives its time to those that wait for the same processors.
pub fn Crowd.release(edit self, at: Size) {
  edit leaver = @members[at]
  freed = replace(edit leaver.held, leaver.held.map(_ => Size(0)))
  leaver.share = 0
  leaver.wants = 0
  for pool, time in freed { _ = @share_out(time, pool) }
}

fn Member.room(self) -> Size { max(@wants - @share, 0) }

// One that has been starved so far still takes what nobody else does.
fn Member.weight(self) -> F64 { F64(max(@share, 1)) }

// Returns the time that nobody could use.
fn Crowd.share_out(edit self, freed: Size, pool: Size) -> Size {
  var left = freed
  while left > 0 {
    takers = @takers(pool)
    weights = takers.map(at => @members[at].weight())

    // They all grow in step, until the time has gone or one has all that it wants.
    var growth = F64(left) / weights.sum()
    for turn, at in takers {
      growth = min(growth, F64(@members[at].room()) / weights[turn])
    }

    if takers.is_empty() { break }
    for turn, at in takers {
      left -= @give(at, pool, (growth * weights[turn]).ceil().to_int_clamped(0, left))
    }
  }

  left
}

fn Crowd.takers(self, pool: Size) -> List<Size> {
  var takers = List<Size>()
  for at, member in @members {
    if member.may_use[pool] and member.room() > 0 { takers.push(at) }
  }

  takers
}

// Returns how much of the offer it took.
fn Crowd.give(edit self, at: Size, pool: Size, offer: Size) -> Size {
  edit member = @members[at]
  taken = min(offer, member.room())
  member.share += taken
  member.held[pool] += taken
  taken
}
