const after_name = "R 2057 2060 1418 0 -1 4194304 104 0 0 0 300 20 4 1 25 5 2 0 20325 3133440 418 "
  + "18446744073709551615 948010 948010 140731 0 0 0 0 0 0 0 0 0 17 3 0 0 0 0 0\n"

test "a stat file is read, whatever the program's name" {
  name = each("cat", "a b", "x) S 1 (y", "two\nlines")
  expect parse_stat("2075 ({name}) {after_name}") == Stat {
    state: :runnable,
    parent: 2057,
    group: 2060,
    session: 1418,
    foreground: -1,
    cpu: 3.25s,
    children_cpu: 50ms,
    nice: 5,
    threads: 2,
    start_time: 20325,
    processor: 3,
  }
}

test "a stat file that's cut short is refused" {
  expect parse_stat("") is none and parse_stat("2075 (cat) R 2057 2057") is none
}

test "a zombie has ended only once it has no other threads" {
  stat = parse_stat("1 (a) {after_name.replace("R", "Z")}") else panic("it's valid")
  expect not stat.has_ended() and Stat { ..stat, threads: 1 }.has_ended()
}

test parse_schedstat {
  "1500000000 36358 7\n" => Times { ran: 1.5s, waited: 36us }
  "12\n"                 => none
  "-1 2 3\n"             => none
}

test "the allowed processors leave out those that are offline" {
  online = Set.of([0, 1, 2, 3, 5])
  status = "Name:\tcat\nCpus_allowed:\tfd\nCpus_allowed_list:\t0,2-127\n"
  expect parse_allowed(status, online) == Set.of([0, 2, 3, 5])
  expect parse_allowed("Name:\tcat\n", online) is none
}

test "a processor is idle while its tasks wait for a disk" {
  text = "cpu  9 0 2 300 18 0\ncpu0 2 0 7 100 18 0\ncpu2 2 0 6 200 0 0\nintr 337 0 0 0 0 0 0\n"
  expect parse_idle(text) == Map.of_pairs([(0, 1.18s), (2, 2s)])
  expect parse_idle("") is none
}

test "a processor that has just come online has no idle time yet, and none goes back" {
  earlier = Map.of_pairs([(0, 5s), (1, 5s), (3, 5s)])
  expect idle_between(earlier, Map.of_pairs([(0, 7s), (1, 4s), (2, 9s)]))
    == Map.of_pairs([(0, 2s), (1, 0s)])
}

test "a descriptor's file and locks are read" {
  info = "pos:\t0\nflags:\t02\nmnt_id:\t32\nino:\t18446744073709551615\n"
  lock = "lock:\t1: POSIX  ADVISORY  WRITE 41 fe:00:9 0 EOF\n"
  file = OpenFile { mount: 32, inode: u64.max_value(), locks: [] }
  expect parse_fdinfo(info) == file and parse_fdinfo("pos:\t0\nmnt_id:\t32\n") is none
  expect parse_fdinfo(info + lock)?.locks == ["POSIX ADVISORY WRITE 41 fe:00:9 0 EOF"]
}

test "each mount's device is read" {
  text = "26 32 0:24 / /proc rw - proc proc rw\n32 1 254:0 / / rw - ext4 /dev/vda rw\n"
  expect parse_mountinfo(text) == Map.of_pairs([(26, "0:24"), (32, "254:0")])
}
