// Linux shares out the processors among control groups first, or else usually among sessions,
// whatever their members' priorities. So a priority counts only within one of those groups.

// A session goes by the name of its autogroup.
pub type Group = top | session(name: Text) | cgroup(path: Text)

// Returns the group and those around it, outermost first. The top isn't one, since each process
// there is scheduled beside the groups. Nor is a session that Linux gives no name.
pub fn Group.nesting(self) -> List<Group> {
  match self {
    :top => []
    :session(name) => if name.starts_with("/") { [self] } else { [] }
    :cgroup(path) => {
      var groups = List<Group>(), so_far = ""
      for name in path.split('/') {
        if name.is_empty() { continue }
        so_far.add("/{name}")
        groups.push(:cgroup(so_far))
      }

      groups
    }
  }
}
