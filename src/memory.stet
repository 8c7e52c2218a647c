// Finds how much memory there is. unix.Machine would say, but it needs the runtime for tasks, and
// just starting that nearly doubles the time of every session.
import io

// This is for a system that has no /proc, such as a Mac.
const assumed_total = 4 << 30

// Returns the machine's bytes of memory, or its container's if that has fewer.
pub fn total() -> Int {
  kilobytes = number_in("/proc/meminfo", "MemTotal:")
  machine = kilobytes?.checked_mul(1024) else assumed_total
  min(machine, number_in("/sys/fs/cgroup/memory.max", "") else machine)
}

// Returns the number after the label that a file starts with, or none if this system doesn't say.
fn number_in(path: Path, label: Str) -> Int? {
  text = io.read_text(path) catch _ { return none }
  (try (try text.strip_prefix(label)).words().first()).parse_digits(10)
}
