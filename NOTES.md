# Notes

## Rules that must always hold
1. If a sample saw one of my data files in a message slot, the process's own or an inherited one, I'm told, whichever of the file's paths was seen first. That includes any file with a time of birth that's among my data now, and was never a declared log.
2. Log rotation and ordinary reuse never raise an alarm. A log replaced in its slot by a fresh file at the same path is rotation, and so is a declared log that a process replaces that way, in whichever slot the fresh one lands. But a file that's first sampled among the data is data, even if it then replaces a log.
3. Every finding gives the last sample with the old occupant and the first with the new.
4. Known text is reported wherever it is in an affected file or in one that a sweep covers, at its exact byte offset, and nowhere else. If such a file couldn't be searched, I'm told.
5. The board's files are never altered. A save never replaces a link, or puts a report in a `--data` or `--log` place.
6. What couldn't be seen is never passed off as closed, or as clean. So a slot is never called closed in a sample that didn't see it closed, and a sweep is never clean if a `--data` place is missing, or has a link to a folder that no place covers.
7. A file that's only closed and reopened is never called a different file.
8. A saved report is byte for byte what would have been printed. The file that `--output` names never holds part of one, even if the run is killed.
9. A watch never breaks a lease that was taken before the sample began. I accept the gap of microseconds that README.md gives as a limit.

## Other rules
- A message slot stays one for the rest of the process's life, even through exec. That errs toward a finding, and the search then shows whether any harm came of it.
- Only `--data` and `--log` say which files are data and which are logs. Nothing is guessed from a name.
- A child that was already running when the watch began inherits its parent's message slots as of the first sample that has it. In a history that was recorded without forks, no child inherits any.
- A data file in a message slot is reported even if it's open read-only, and is marked so.
- Where `--data` and `--log` both cover a path, the narrower decides, and data wins a tie.
- A place is followed through links, and also stands for the path as it's written, in case a link is newer than the watch. Links inside it are followed only to files. A folder that's linked in from elsewhere needs its own `--data`. Until a place covers the whole of it, `report` gives the link's full path, after its other "Not seen" lines about the data, as in `Not seen: "/bbs/messages/general" is a link to a folder that no --data or --log covers`. A link that can't be followed, as for its permissions, is "Not seen" too.
- A place that's neither on the disk nor in the history is refused, as a likely typo.
- A file's role comes from all the paths that the history has for it, earlier or later, in any slot or process, and the first that gives a role decides. `report` and `history` list them all, in the order seen.
- `report` and `history` look through the `--data` places at any depth, and use only the paths that count as data. A file there is a sampled one if its device, inode and time of birth all match. Unless it's still at one of its sampled data paths, it gains the first of those that were found, in byte order, as its last path. That's shown after `now`, it's searched there, and it makes no rotation. One that no sample named is shown as `unnamed file #12, now "…"`.
- That look opens only files that have the inode of a sampled file with a time of birth. It skips whatever is gone, and links that are broken or loop. A data folder that can't be listed is "Not seen" in a report. So is a file that may match and can't be examined, as when it has a write lease.
- A different file that only got the same inode shares no paths. A file with no time of birth is judged by each stay's own paths, and searched for only at those.
- A regular file in a message slot that isn't data counts as a log for rotation within that slot, declared or not. Only the paths that each file had by the time it left the slot are compared.
- In any slot, a stay is also a rotation if it's a declared log open for writing, no earlier sample has that process writing that file, and an earlier sample has it writing a different declared log at the same path. That's any path of the fresh log's that the old one had by the time it left its slot. A fresh log that's first seen in two slots at once is two rotations.
- Only regular files have roles. One in a message slot whose path was never seen is listed as "Not seen". So is a log there with no time of birth that then shows a data path, since a data file may have been given its inode. Naming the rotated log with `--log` settles that.
- Once a watch has ended, `report` has a "Not seen" line for each `--name` that no process had in any sample. They come first, once each, spelled and ordered as given. A history from before names were recorded gets none.
- If there's a `--log` and no `--slot`, and no sample has any declared log open for writing, `report` says so in a "Not seen" line, before all but those about names. Any `--slot` will do, even 1 or 2.
- A descriptor that couldn't be read is listed as "Not seen" only if it's ever a message slot. A process whose descriptors couldn't be listed always is, but one whose status could never be read isn't known to be the board's.
- A process is followed until it exits, through exec and the loss of its parent or its first thread. One that's orphaned before any sample sees it is found only by `--name`, which compares the 15 bytes that Linux keeps.
- `--pid` refuses the id of a thread other than a process's first.
- A watch with no `--name` ends when its last process has exited. SIGINT, SIGTERM and, except under nohup, SIGHUP end any watch after a whole sample, with exit code 0.
- A descriptor that's closed or reopened during a sample is recorded as closed, or with an occupant that it really had, whole, and nothing is printed. It's unreadable only after 24 tries. A missing path that a change could explain is believed once 8 tries in a row agree, or 16 for a regular file. But a named pipe of mode 600 that's swapped with something unnamed, and back, may be recorded without its path.
- Each sample briefly opens the board's regular files for reading, to learn their times of birth. Where the disk has no such times, a fresh file that gets its predecessor's inode looks like the same file.
- A file that has a write lease isn't opened, whoever holds it and however the board has it open, since that would send the holder SIGIO. A lease that's being taken just as a sample or a look through the data opens its file can still be refused or broken, and `search` or the search of a finding's file always breaks one.
- A file that the watch doesn't open, for its permissions or its lease, has no time of birth. So if that changes while it's in a slot, it looks like a fresh file at the same path.
- A history can be read while it's written, and after a kill. Its findings are then exact, but an occupant that's still in place may show an earlier last sample. It's synced only when the watch ends, and only its owner may read it.
- Known texts are matched byte for byte, without their line ends or a leading byte-order mark, and blank lines are skipped. Offsets count from 0, overlapping matches are all given, and the whole file is searched as it is now, so a message that quotes an error matches too.
- If an affected file is at none of its known paths, the report says so, and searches whatever is at those paths now.
- `search` stops with exit code 2 at the first file that it can't read. `report` says so, and goes on.
- A sweep leaves out a declared log by its device, inode and time of birth. One with no time of birth is left out only while it's still at one of its sampled paths. A file whose search for a finding failed is swept.
- A sweep lists the data first, and then searches whatever has each name when its turn comes. Inside a place, a name that has gone, and a link that's broken or loops, are skipped, and the file then goes by its next name.
- A missing `--data` is "Not seen" once, under the first of its spellings in byte order. One that goes during the sweep is listed after the last file, even if all of it had been searched by then.
- A file that a sweep can't read is "Not seen" once, as in `Not seen: "messages/1.msg" couldn't be examined: access is denied`. So is a folder that it can't list, unless the report has already said so. A file that fails partway keeps the offsets that were printed and their exit code, but is in none of the counts.
- A file that changes while it's swept can get `DAMAGED` after `OLD DAMAGE`, but never the other way round. A change is looked for after each piece that has known text, so text that was read just before it may count as fresh too. A change with no known text after it makes no difference.
- A sweep reads the list of leases again as it goes, about every millisecond. With thousands of locks on the machine, it does so less often.
- A sweep's counts have commas, as in `Swept 300,000 files`.
- For a vacant slot, a process's latest name is the one in its latest stay or unreadable descriptor, by first sample. An unfinished history's latest sample is the latest that any entry mentions, and an occupant that's still in place there counts as open until its slot first couldn't be read. Counting also stops at a sample that took the process to have exited, should it turn up again.
- `--output` refuses a path as the board's, whether or not it's free, if a `--data` or a `--log` covers it, if one of those or a name inside one leads to it or to a folder above it, or if a sample saw the board have that path open. It also refuses a sampled file, by its device, inode and time of birth.
- A saved report is a new file, which keeps nothing of the old one's owner or permissions. A link, a folder, a pipe or a device at FILE is refused, and a link is looked for again just before the rename.
- Once a report has taken FILE's name, the run doesn't exit with 2. If the disk then can't make that name durable, standard error says so.
