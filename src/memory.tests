import system { FakeDisk }

with Fs, Disk, FileInfo, FileControl = FakeDisk.new()

test "it's the machine's memory, unless a container has less" {
  expect total() == assumed_total
  Fs.files["/proc/meminfo"] = "MemTotal:        8000000 kB\nMemFree:          100 kB\n".bytes
  expect total() == 8_192_000_000
  Fs.files["/sys/fs/cgroup/memory.max"] = each("max\n", "9000000000\n").bytes
  expect total() == 8_192_000_000
  Fs.files["/sys/fs/cgroup/memory.max"] = "500000000\n".bytes
  expect total() == 500_000_000
}

test "a size that can't be true is as good as none" {
  Fs.files["/proc/meminfo"] = "MemTotal:9223372036854775".bytes
  expect total() == assumed_total
}
