// Why a search down from a process finds just those that lead back up to it.
part of processes

proof fn found_at_depth(all: Table, pid: Int, root: Int, depth: Depth) {
  require all.is_below(pid, root, depth.levels)
  claim all.is_in_family(pid, root)
}

proof fn child_is_in_family(all: Table, pid: Int, parent: Int, root: Int) {
  require all.is_child(pid, parent), all.is_in_family(parent, root)
  claim all.is_in_family(pid, root)

  prove every depth: Depth {
    if all.is_below(parent, root, depth.levels) { all.is_in_family(pid, root) }
  } by {
    found_at_depth(all, pid, root, Depth { levels: max(depth.levels, 0) + 1 })
  }
}

spec fn Table.has_all_children(self, family: [Pid]) -> Bool {
  every parent in family {
    every pid: Pid {
      if @is_child(pid, parent) { family.has(pid) }
    }
  }
}

proof fn none_is_missed(all: Table, family: [Pid], pid: Pid, root: Pid, levels: Int) {
  require family.has(root), all.has_all_children(family), all.is_below(pid, root, levels)
  claim family.has(pid)

  if levels > 0 and all.stats.get(pid) is some(stat) {
    none_is_missed(all, family, stat.parent, root, levels - 1)
  }
}
