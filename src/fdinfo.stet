// What a file in /proc/PID/fdinfo says about its descriptor.
import io
import unix { Metadata }
import ./leases { may_be_write_lease }

pub type FdInfo { contents: List<u8> }

pub fn FdInfo.read(path: Path) -> FdInfo { FdInfo { contents: io.read(path) } }

fn FdInfo.field(self, label: Str) -> [u8]? {
  line = try @contents.split('\n').first_where(one => one.starts_with(label))
  line[label.size..].trim()
}

fn FdInfo.flags(self) -> Int? { (try @field("flags:")).parse_digits(8) }

// The low two bits of the flags are O_RDONLY, O_WRONLY or O_RDWR, or 3 for neither kind of access.
pub fn FdInfo.allows_writing(self) -> Bool? { (try @flags() & 3) is 1 | 2 }

// Linux gives the inode from 5.14 on. On a few kinds of disk, it's never the one that `stat` gives.
pub fn FdInfo.may_describe(self, target: Metadata) -> Bool {
  inode = @field("ino:") else return true
  inode.to_int() == target.inode
}

pub fn FdInfo.shows_write_lease(self) -> Bool {
  @contents.split('\n').any(line => may_be_write_lease(line))
}

// O_PATH, which gives no access either, whatever the low bits say.
const path_only_flag = 0o10000000

// A file with a write lease can be read or written only through the descriptor that took it and its
// copies, which all show it. Any other descriptor says nothing about leases.
pub fn FdInfo.would_show_lease_on(self, target: Metadata) -> Bool {
  is_targets = @field("ino:")?.to_int() == target.inode
  has_access = @flags() is some(flags) and (flags & 3) != 3 and (flags & path_only_flag) == 0
  is_targets and has_access
}
