// How one file is told from another.
import file_details
import io
import system
import unix { FileInfo, Metadata }

// Tells apart the files that exist at one moment, without opening them. It isn't enough over time,
// since a new file often gets the inode of one that was just removed.
pub data Inode { device: Int, number: Int }

pub fn Inode.of(details: Metadata) -> Inode {
  Inode { device: details.device, number: details.inode }
}

// A path that can't be examined doesn't count.
pub fn Inode.is_at(self, path: Str) -> Bool {
  there = file_details.metadata(system.any_path(path), true) catch _ { return false }
  there is some(details) and Inode.of(details) == self
}

// Tells files apart over time too, by when they were born, in nanoseconds since 1970. A file has no
// time of birth if its disk keeps none, or if the watch had to leave it unopened.
pub data FileId { device: Int, inode: Int, born: Int? = none }

// A time of birth can only be read from an open file.
pub fn FileId.of(file: io.File) -> FileId {
  details = file_details.metadata_of(file)
  born = match FileInfo.id_of(file.handle) {
    :ok(identity) => identity.created
    :unsupported => none
    :failed(reason) => fail file.error(reason)
  }

  FileId { device: details.device, inode: details.inode, born }
}

pub fn FileId.without_birth(inode: Inode) -> FileId {
  FileId { device: inode.device, inode: inode.number }
}

pub fn FileId.to_inode(self) -> Inode { Inode { device: @device, number: @inode } }
