import system { FakeDisk }

with Fs, Disk, FileInfo, FileControl = FakeDisk.new()

fn read_back(contents: Str) -> Progress {
  Fs.write_file("count", contents)
  read("count")
}

test "a count may have whitespace around it" {
  expect read_back(each("42", "42\n", " 042\r\n")) is :count(42, _)
  expect read_back(each("", "\n")) is :empty
}

test "anything else is unreadable" {
  expect read_back(each("-1", "4 2", "1.5", "99999999999999999999")) is :unreadable(_)
  expect read_back("1{" ".repeat(max_bytes)}") is :unreadable(_)
  expect read("absent") is :unreadable(_) and read("/tmp") is :unreadable(_)
}
