import system { FakeDisk }

with Fs, Disk, FileInfo, FileControl = FakeDisk.new()

fn read_back(contents: Str) -> Progress {
  Fs.write_file("count", contents)
  read("count", :started(Clock.now()))
}

test "a count may have whitespace around it" {
  expect read_back(each("42", "42\n", " 042\r\n")) is :count(42, _)
  expect read_back(each("", "\n")) is :empty
}

test "anything else is unreadable" {
  expect read_back(each("-1", "4 2", "1.5", "99999999999999999999")) is :unreadable(_)
  expect read_back("1{" ".repeat(max_bytes)}") is :unreadable(_)
  run = Run.started(Clock.now())
  expect read("absent", run) is :unreadable(_) and read("/tmp", run) is :unreadable(_)
}

test "a count is outdated over two seconds before a job's start, or a day before its deadline" {
  :count(_, written) = read_back("42") else panic("it's new")
  expect read("count", each(Run.started(written + 2s), :ended(written + 24h - 1us)))
    == :count(42, written)
  expect read("count", each(Run.started(written + 2s + 1us), :ended(written + 24h)))
    == :outdated(42, written)
}
