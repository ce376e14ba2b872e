fn nesting(group: Group) -> List<Group> { group.nesting() }

test nesting {
  :top                        => []
  :session("")                => []
  :session("/autogroup-5")    => [:session("/autogroup-5")]
  :cgroup("/")                => []
  :cgroup("/batch")           => [:cgroup("/batch")]
  :cgroup("/batch/northern/") => [:cgroup("/batch"), :cgroup("/batch/northern")]
}
