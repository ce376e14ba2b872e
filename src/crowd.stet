// A model of how Linux shares out the processors, which says who gets the time that a job frees.
import ./proc { Cpus }
import ./scheduling { Group }

// A listed job, one that has `ended` since it was measured, or another program.
pub type Kind = job | ended | other

// It gets `share` processors, and ran or waited for as many as it `wants`. `groups` has the
// scheduling groups that it's in, outermost first, or none if its threads differ in that.
pub data Tenant { kind: Kind, share: F64, wants: F64, allowed: Cpus, groups: List<Group>? }

// Time is counted in trillionths of a processor, so that it adds up exactly.
const processor = 1_000_000_000_000

fn parts(processors: F64) -> Size {
  (processors * F64(processor)).ceil().to_int_clamped(0, 1 << 54)
}

// Processors are taken together, in a pool, if the same jobs may use them. `held` has the part of
// the member's `share` that was found in each pool, which is what it frees by ending. One with no
// `groups` could be in any. One that `is_faint` may be only the kernel's own work.
data Member {
  share: Size,
  wants: Size,
  is_pinned: Bool = false,
  may_use: List<Bool>,
  held: List<Size> = [],
  groups: List<Int>?,
  is_faint: Bool = false,
}

// There's a member for each tenant, at the same position. Those after them stand for the time in
// each pool that no tenant accounts for. Groups are numbered from 0 up to `group_count`.
// `ended` has the tenants that had already ended, whose time is there to be released.
pub type Crowd {
  members: List<Member>,
  group_count: Size,
  pub readonly ended: List<Size>,
  is_cautious: Bool = false,
}
  // None has more to free than its share.
  claim every member in @members { member.held.sum() <= member.share }

fn pools_of(tenants: [Tenant], cpus: [Int]) -> List<Cpus> {
  jobs = tenants.filter(tenant => tenant.kind is not :other)
  var pools = Map<List<Bool>, Cpus>()
  for cpu in cpus {
    pools.get_or_insert(jobs.map(job => job.allowed.has(cpu)), Set()).add(cpu)
  }

  pools.values()
}

// Linux doesn't count a thread's time by processor. So this takes it from the busy time that's
// `unclaimed` in the pools that the member may use, in proportion.
fn Member.claim_time(edit self, edit unclaimed: List<Size>) {
  claim @held.sum() <= @share

  @held = List.filled(unclaimed.size, Size(0))
  var found = 0
  for pool, time in unclaimed {
    if @may_use[pool] { found += time }
  }

  var left = Size(min(@share, found))
  for pool, edit time in unclaimed {
    invariant @held.sum() + left <= @share

    if not @may_use[pool] or time == 0 { continue }
    part: Size = time.mul_div(left, found, :floor) else panic("it's a part of time")
    @held[pool] += part
    left -= part
    found -= time
    time -= part
  }
}

// `busy` has the part of the time for which each processor wasn't idle.
pub fn Crowd.new(tenants: [Tenant], busy: Map<Int, F64>) -> Crowd {
  pools = pools_of(tenants, busy.keys())
  names = Set.of(tenants.flat_map(tenant => tenant.groups else [])).keys()
  var members = tenants.map(tenant => Member {
    share: parts(tenant.share),
    wants: parts(min(tenant.wants, F64(tenant.allowed.size))),
    is_pinned: tenant.allowed.size == 1,
    may_use: pools.map(cpus => cpus.has_any(tenant.allowed)),
    groups: tenant.groups.map(own => own.filter_map(name => names.find(name))),
  })

  // Those with the least choice claim first. An ended job's last round is a guess, so it waits.
  var unclaimed = pools.map(cpus => parts(cpus.keys().sum(cpu => busy.get(cpu) else 0.0)))
  in_turn = List
    .filled_by(tenants.size, at => Size(at))
    .sorted_by(at => (tenants[at].allowed.size, tenants[at].kind is :ended))
  for at in in_turn { members[at].claim_time(edit unclaimed) }

  for pool, time in unclaimed {
    if time == 0 { continue }
    wants = parts(F64(pools[pool].size))
    var held = List.filled(pools.size, Size(0))
    held[pool] = time
    members.push(Member {
      share: time,
      wants,
      may_use: List.filled_by(pools.size, at => at == pool),
      held,
      groups: none,
      is_faint: time < wants / 10,
    })
  }

  ended = in_turn.filter(at => tenants[at].kind is :ended)
  Crowd { members, group_count: names.size, ended }
}

// The same crowd, with no gain that depends on how Linux moves threads between processors.
pub fn Crowd.cautious(take self) -> Crowd { Crowd { ..self, is_cautious: true } }

// How many processors a tenant has now.
pub fn Crowd.share(self, at: Size) -> F64 { F64(@members[at].share) / F64(processor) }

// How many it can count on. Linux doesn't even out three threads on two processors, so two of them
// may stay on one for good. A tenth of a thread is allowed for errors in the measuring.
pub fn Crowd.sure_share(self, at: Size) -> F64 {
  member = @members[at]
  if not @is_cautious or member.is_pinned { return @share(at) }
  threads_each = F64(member.wants) / member.weight()
  @share(at) * min(threads_each / max((threads_each - 0.1).ceil(), 1.0), 1.0)
}

// If not, it's unclear what time the tenant would get.
pub fn Crowd.is_in_one_group(self, at: Size) -> Bool { @members[at].groups is not none }

spec fn Crowd.total(self) -> Int { @members.sum(member => member.share) }

spec fn Member.can_use(self, pool: Int) -> Bool { @may_use.get(pool) == true }

// It has only gained time, and no more than it wants.
spec fn Member.has_grown_from(self, had: Member) -> Bool {
  @wants == had.wants
    and @may_use == had.may_use
    and had.share <= @share <= max(had.share, had.wants)
}

// Ends a tenant. Its time goes to those in its own group that wait for the same processors, and
// what they can't use goes to the groups around that, in turn.
pub fn Crowd.release(edit self, at: Size) {
  // No time is given twice, so the others gain no more than the leaver had.
  claim @total() <= (old self).total()

  // Each gains only if it may use one of the leaver's processors, and only up to what it wants.
  claim @members.size == old @members.size and @ended == old @ended
  claim every other, had in old @members {
    @members[other].share <= max(had.share, had.wants)
      and (@members[other].share <= had.share
        or any pool, time in (old @members)[at].held { time > 0 and had.can_use(pool) })
  }

  edit leaver = @members[at]
  freed = replace(edit leaver.held, leaver.held.map(_ => Size(0)))
  leaver.share = 0
  leaver.wants = 0
  groups = copy leaver.groups else return
  for pool, time in freed {
    var left = time
    for depth in reverse 0..=groups.size { left = @share_out(left, pool, groups[..depth]) }
  }
}

fn Member.room(self) -> Size { max(@wants - @share, 0) }

// It's awake for most of the time, and would run over 5% faster alone.
fn Member.is_crowded_out(self) -> Bool { @wants > processor / 2 and @room() > @share / 20 }

// One that has been starved so far still takes what nobody else does.
fn Member.weight(self) -> F64 { F64(max(@share, 1)) }

// Shares time out `within` the last of those groups. Returns what nobody there could use.
fn Crowd.share_out(edit self, freed: Size, pool: Size, within: [Int]) -> Size {
  claim result <= freed and @total() + result <= (old self).total() + freed
  claim @members.size == old @members.size and @ended == old @ended
  claim every at, had in old @members {
    @members[at].has_grown_from(had)
      and (@members[at].share == had.share or (freed > 0 and had.can_use(pool)))
  }

  var left = freed
  while left > 0 {
    takers = @takers(pool, within)
    if takers.is_empty() { break }
    if @is_cautious and @differ_in_processors(takers) { return 0 }

    // They all grow in step, until the time has gone or one has all that it wants.
    weights = @weights(takers, pool, within.size)
    var growth = F64(left) / weights.sum()
    for turn, at in takers {
      growth = min(growth, F64(@members[at].room()) / weights[turn])
    }

    for turn, at in takers {
      left -= @give(at, pool, (growth * weights[turn]).ceil().to_int_clamped(0, left))
    }
  }

  left
}

// Faint time, which comes last, takes a part only beside a member that's crowded out.
fn Crowd.takers(self, pool: Size, within: [Int]) -> List<Size> {
  claim every at in result { at < @members.size and @members[at].can_use(pool) }

  var takers = List<Size>(), is_crowded = false
  for at, member in @members {
    if not member.may_use[pool] or member.room() == 0 { continue }
    if member.groups is some(own) and own.first_items(within.size) != within { continue }
    if member.is_faint and not is_crowded { continue }
    takers.push(at)
    if member.is_crowded_out() { is_crowded = true }
  }

  takers
}

// If they do, it's unclear which of them would be moved to take the time.
fn Crowd.differ_in_processors(self, takers: [Size]) -> Bool {
  rivals = takers.filter(at => @is_in_one_group(at) and @members[at].is_crowded_out())
  rivals.any(at => @members[at].may_use != @members[rivals[0]].may_use)
}

// A group below that `depth` takes a part for all its members' shares, even if only some of them
// wait. So those that do wait weigh that much more.
fn Crowd.weights(self, takers: [Size], pool: Size, depth: Size) -> List<F64> {
  var whole = List.filled(@group_count, 0.0), waiting = List.filled(@group_count, 0.0)
  for member in @members {
    if not member.may_use[pool] { continue }
    for group in member.groups_below(depth) { whole[group] += member.weight() }
  }

  for at in takers {
    var weight = @members[at].weight()
    for group in reverse @members[at].groups_below(depth) {
      was_waiting = waiting[group] > 0.0
      waiting[group] += weight
      if was_waiting { break }
      weight = whole[group]
    }
  }

  takers.map(at => {
    var weight = @members[at].weight()
    for group in @members[at].groups_below(depth) { weight *= whole[group] / waiting[group] }
    weight
  })
}

fn Member.groups_below(self, depth: Size) -> [Int] {
  groups = @groups else return []
  groups[min(depth, groups.size)..]
}

// Returns how much of the offer it took.
fn Crowd.give(edit self, at: Size, pool: Size, offer: Size) -> Size {
  edit member = @members[at]
  taken = min(offer, member.room())
  member.share += taken
  member.held[pool] += taken
  taken
}
