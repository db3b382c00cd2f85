// Which files have write leases. Opening one would break the lease, and send its holder SIGIO.
import io
import system
import unix { Metadata }

// A lease is listed as in "lock: 1: LEASE ACTIVE WRITE 40 fe:00:12 0 EOF". One that's being broken
// shows only the kind that it will become.
pub fn may_be_write_lease(line: [u8]) -> Bool {
  line.contains(" LEASE ") and not (line.contains(" ACTIVE ") and line.contains(" READ "))
}

// These are on any disk, since a lock's device isn't always the one that `stat` gives.
fn read_inode_numbers() -> Set<Int> {
  locks = io.read("/proc/locks") catch io.Error { reason: :missing | :denied, .. } { [] }
  leases = locks.split('\n').filter(line => may_be_write_lease(line))
  Set.of(leases.filter_map(line => line.cut_last(':').1?.cut(' ').0.to_int()))
}

// The machine's write leases. They're read again from `stale_at` on, or never if that's none.
pub type Leases { inode_numbers: Set<Int> = Set(), stale_at: MonotonicTime? }

// This keeps up with a board that takes a lease at any time. Nothing is read until it's asked for,
// since that can take longer than a whole sample.
pub fn Leases.kept_fresh() -> Leases { Leases { stale_at: Clock.monotonic() } }

// This misses a lease that's taken later, but costs only one read, where keeping fresh can double
// the time of a job. It suits a short one that opens few files.
pub fn Leases.read_once() -> Leases {
  Leases { inode_numbers: read_inode_numbers(), stale_at: none }
}

const refresh_interval = 1ms

// Where there are thousands of locks, reading them is slow. It never takes over half of the time.
pub fn Leases.has(edit self, file: Metadata) -> Bool {
  asked = Clock.monotonic()
  if @stale_at is some(due) and asked >= due {
    @inode_numbers = read_inode_numbers()
    answered = Clock.monotonic()
    @stale_at = answered + max(refresh_interval, answered - asked)
  }

  @inode_numbers.has(file.inode)
}

// Call this just before opening the file.
pub fn Leases.fail_if_leased(edit self, path: Str, file: Metadata) {
  if @has(file) { fail io.error(system.any_path(path), :busy) }
}
