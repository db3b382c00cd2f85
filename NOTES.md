# Notes

## Rules that must always hold
1. If a sample saw one of my data files in a message slot, the process's own or an inherited one, I'm told, whichever of the file's paths was seen first. That includes any file with a time of birth that's among my data now, and was never a declared log.
2. Log rotation and ordinary reuse never raise an alarm. A log replaced in its slot by a fresh file at the same path is rotation, and so is a declared log that a process replaces that way, in whichever slot the fresh one lands. But a file that's first sampled among the data is data, even if it then replaces a log.
3. Every finding gives the last sample with the old occupant and the first with the new.
4. Known text is reported wherever it is in an affected file or in one that a sweep covers, at its exact byte offset, and nowhere else. If such a file couldn't be searched, I'm told.
5. The board's files are never altered. A save never replaces a link, or puts a report in a `--data` or `--log` place.
6. What couldn't be seen is never passed off as closed, or as clean. So a slot is never called closed in a sample that didn't see it closed, and a sweep is never clean if a `--data` place is missing, or has a link to a folder that no place covers.
7. A file that's only closed and reopened is never called a different file.
8. A saved report is byte for byte what would have been printed. The file that `--output` names never holds part of one, even if the run is killed.
9. A watch never breaks a lease that was taken before the sample began. I accept the gap of microseconds that README.md gives as a limit.

## Other rules
A *place* is a `--data` or a `--log`.

### Watching
- A process is followed until it exits, through exec and the loss of its parent or its first thread. `--name` compares the 15 bytes that Linux keeps.
- `--pid` refuses the id of a thread other than a process's first.
- HISTORY has to be a new file. A watch with no `--name` ends when its last process has exited. SIGINT, SIGTERM and, except under nohup, SIGHUP end any watch after a whole sample, with exit code 0.
- A descriptor that's closed or reopened during a sample is recorded as closed, or with an occupant that it really had, whole, and nothing is printed. It's unreadable only after 24 tries. A missing path that a change could explain is believed once 8 tries in a row agree, or 16 for a regular file. But a named pipe of mode 600 that's swapped with something unnamed, and back, may be recorded without its path.
- A watch opens no file that has a write lease, whoever holds it.
- A history can be read while it's written, and after a kill. Its findings are then exact, but an occupant that's still in place may show an earlier last sample. It's synced only when the watch ends, and only its owner may read it.

### Slots, roles and rotation
- A message slot stays one for the rest of the process's life, even through exec. That errs toward a finding, and the search then shows whether any harm came of it.
- A child that was already running when the watch began inherits as a new one does. In a history that was recorded without forks, no child inherits any slots.
- A data file in a message slot is reported even if it's open read-only, and is marked so.
- Only regular files have roles, and only places give them. Nothing is guessed from a name.
- A place is followed through links, and also stands for the path as it's written, in case a link is newer than the watch. One that's neither on the disk nor in the history is refused, as a likely typo.
- A file with a time of birth has all the paths that the history has for it, earlier or later, in any slot or process, and `report` and `history` list them in the order seen. One with none is judged by each stay's own paths, and searched for only at those.
- A rotation within a slot compares only the paths that each file had by the time it left the slot. One into another slot compares all the fresh log's sampled paths with those that the old one had by then. A fresh log that's first seen in two slots at once is two rotations.

### The look through the data
- It uses only the paths that count as data, and opens only files that have the inode of a sampled file with a time of birth. It skips whatever is gone, and links that are broken or loop.
- Unless a file is still at one of its sampled data paths, it gains the first of those that were found, in byte order, as its last path. That path makes no rotation. A file that no sample named is shown as `unnamed file #12, now "…"`.
- A file that may match and has a write lease is "Not seen", and so is a link that can't be followed, as for its permissions.

### "Not seen" lines
- Those about a `--name` come first, once each, spelled and ordered as given, and only once the watch has ended. A history from before names were recorded gets none.
- The one that asks for a `--slot` comes next. Any `--slot` will do, even 1 or 2.
- A link to a folder is given by its full path, after the other lines about the data, until a place covers the whole of that folder.
- The one about a log with no time of birth that showed a data path is settled by naming the rotated log with `--log`.

### Searching
- Known texts lose their line ends and any leading byte-order mark, and blank lines are skipped. Overlapping matches are all given, and the whole file is searched as it is now.
- If an affected file is at none of its known paths, the report says so, and searches whatever is at those paths now.
- `search` stops with exit code 2 at the first file that it can't read. `report` says so, and goes on.

### Sweeping
- A sweep lists the data first, and then searches whatever has each name when its turn comes. A file goes by the first of its names in byte order. Inside a place, a name that has gone, and a link that's broken or loops, are skipped, and the file then goes by its next name. Slashes after a file's name in `--data` are ignored.
- A declared log is left out by its device, inode and time of birth. One with no time of birth is left out only while it's still at one of its sampled paths. A file whose search for a finding failed is swept.
- A missing `--data` is "Not seen" once, under the first of its spellings in byte order. One that goes during the sweep is listed after the last file, even if all of it had been searched by then.
- A file that can't be read is "Not seen" once. So is a folder that can't be listed, unless the report has already said so. A file that fails partway keeps the offsets that were printed and their exit code, but is in none of the counts.
- If a file changes while it's swept, the text that's read after that goes under `DAMAGED`, even after an `OLD DAMAGE` heading, and the file counts once, as damaged. It's never the other way round. A change is looked for after each piece that has known text, so text that was read just before it may count as fresh too, and a change with no known text after it makes no difference.
- With thousands of locks on the machine, a sweep reads the list of leases less often than every millisecond.
- A sweep's counts have commas, as in `Swept 300,000 files`.
- A vacant slot is counted from the first to the last sample that shows any of its process's descriptors open, but only once it's a message slot. An unfinished history's latest sample is the latest that any entry mentions, and an occupant that's still in place there counts as open until its slot first couldn't be read. Counting also stops at a sample that took the process to have exited, should it turn up again.
- Processes of one name share a `VACANT` line, which shows the one with the most samples. A process goes by the name in its latest stay or unreadable descriptor, by first sample.

### Saving
- `--output` also refuses a hard link to a file in a place, and a sampled file under any name, by its device, inode and time of birth. A refusal changes nothing.
- A saved report is a new file, which keeps nothing of the old one's owner or permissions.
- Once a report has taken FILE's name, the run doesn't exit with 2. If the disk then can't make that name durable, standard error says so.
