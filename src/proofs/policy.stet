// Why an order for one job never takes away the help that another has had.
part of policy

spec fn keeps_orders(earlier: [Order?], later: [Order?]) -> Bool {
  later.size == earlier.size
    and every at in 0..earlier.size { earlier[at] is none or later[at] is not none }
}

proof fn help_is_kept(
  job: Outlook,
  jobs: [Outlook],
  earlier: [Order?],
  later: [Order?],
  rules: Rules,
  room: F64,
) {
  require keeps_orders(earlier, later), is_helped(job, jobs, earlier, rules, room)
  claim is_helped(job, jobs, later, rules, room)

  prove demand_left(job, jobs, later) <= demand_left(job, jobs, earlier)
}

proof fn order_frees_demand(
  job: Outlook,
  jobs: [Outlook],
  orders: [Order?],
  at: Size,
  order: Order,
) {
  require at < orders.size, at < jobs.size, orders[at] is none, is_in_the_way(jobs[at], job)
  claim demand_left(job, jobs, orders.with_item_at(at, order))
    == demand_left(job, jobs, orders) - thousandths(jobs[at].pace.demand)
}
