// What this process has used so far.

import unix { Process }

// Unlike the clock, this doesn't count the time that other programs take.
pub fn processor_time() -> Duration {
  :ok(user, system, _) = Process.resource_usage() else panic("a process can ask what it has used")
  Duration.from_ms((user + system) / 1000)
}

// The most memory that it has held at once, in bytes.
pub fn peak_memory() -> Int {
  :ok(_, _, bytes) = Process.resource_usage() else panic("a process can ask what it has used")
  bytes
}
