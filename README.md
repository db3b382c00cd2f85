# Who Took Descriptor Two
`fdtwo` finds out why error messages turn up inside a bulletin board's message files, and shows where they are.

A program writes to a file through a *descriptor*, a numbered slot, and by custom it writes its errors to descriptor 2. Linux gives each newly opened file the lowest number that's free. So if the board closes descriptor 2 and then opens a message file, that file becomes descriptor 2, and any forgotten code that reports an error writes it into the message.

`fdtwo` samples the board's processes, and keeps a history of what each slot has held. It tells log rotation and ordinary reuse from a data file that lands in a *message slot*, which is one that's used for errors or logging. It then searches that file for the error texts that you give it, and changes nothing in it.

## Watch a board, and get a report
It runs on Linux, as the board's user or as root. Build it with `stet release -o out/fdtwo`, and put out/ on your PATH.

This little board rotates its log, and then lets a message file take descriptor 2. `watch` records it in the new file `seen`, until it exits. `report` reads that history, and searches for each line of the file `texts`.
```sh
mkdir -p /tmp/demo/messages && cd /tmp/demo
echo 'Welcome!' > messages/1.msg
echo 'modem: no carrier' > texts
sh -c 'sleep 1; mv error.log error.log.1; exec 2>error.log; sleep 1
       exec 2>>messages/1.msg; echo "modem: no carrier" >&2; sleep 1' 2>error.log &
sleep 0.2
fdtwo watch seen --pid $!
fdtwo report seen texts --data messages
```
Your pids, sample numbers and times will differ.
```text
DANGEROUS: a data file took descriptor 2 of "sh" (pid 6903)
  old: file "/tmp/demo/error.log", last in sample 19 at 2027-01-08T04:26:05.012865Z
  new: file "/tmp/demo/messages/1.msg", first in sample 20 at 2027-01-08T04:26:05.112865Z
SUSPECT: a data file is in descriptor 2 of "sleep" (pid 6909)
  old: in no sample
  new: file "/tmp/demo/messages/1.msg", first in sample 20 at 2027-01-08T04:26:05.112865Z
In "/tmp/demo/messages/1.msg"
  byte 9: "modem: no carrier"
1 dangerous change, 1 suspect, 1 rotation, 0 ordinary reuses
```
There are two *findings* here. A `DANGEROUS` one gives the last sample with the slot's old occupant, and the first with the data file. A `SUSPECT` is a data file that was the first occupant seen in its slot, as when `sleep` inherited this one. Offsets count from 0. In names and texts, bytes outside plain ASCII are printed as in `\xc3\xa9`, which is "é".

For a real board, name its data with `--data` and its logs with `--log`. Each takes a file or a folder, and can be repeated.
- **If a log is kept inside a data folder, name it with `--log`,** or it counts as data.
- **Give a folder that's linked into the data its own `--data`.** Until you do, the report says that it wasn't seen.
- **Add `--sweep` if the board opens its files only briefly,** since a sample can miss those.

### Exit codes
| Code | What it means |
|-|-|
| 0 | The command did its job. `report` or `search` found nothing, or a sweep found only `OLD DAMAGE` or `VACANT` slots. |
| 1 | `report` has a finding or a `DAMAGED` file, or `search` found a known text. |
| 2 | The command couldn't do its job, or couldn't write its output. Standard error says why. |
| 3 | `report` found nothing, but couldn't see everything. Its "Not seen" lines say what it missed. |
| 141 | The reader of the output left, as `head` does, and the command ended quietly. |

## What's proved, and what's only tested
The proofs cover two stretches of the work: from the samples to the history's entries, and from a loaded history to the report's exit code. They're about runs that don't panic.

**What comes before, between and after is only tested.** That's acting on the command line, finding the board's processes, reading /proc, writing the history file and reading it back, and leaving the board's leases alone. It's also the wording, order and closing counts of a report, and all that `history` prints.

These are proved, except where they say otherwise.
- **Every data file in a message slot is a finding, and nothing else is.** Each is paired with the slot's previous occupant, if there's one, and is passed on to be printed. The message slots are exactly those under "How a report decides". Noticing a fork is only tested.
- **The history is true to the samples.** Each new occupant, path and ending gets an entry, with the right first and last samples, and so does anything unreadable, the first time. A sample that couldn't read a slot never ends an occupant's stay. In a loaded history, a slot's stays are in order, and don't overlap. That loading a whole file loses no entry is only tested.
- **The narrowest `--data` or `--log` that covers a path decides its role,** and data wins a tie. A file gets the role of its first path that has one, and keeps it throughout the history if it has a time of birth. Resolving those options, and keeping a file's paths in the order seen, are only tested.
- **A file that was sampled in a message slot, and is then found among the data, is a finding,** unless a sample saw it as a declared log. Finding the file is only tested.
- **A log that's replaced in its slot by a fresh file at its path is a rotation,** unless that file is data in a message slot. In a message slot, the log needn't be declared. A declared log that a process starts to write, at a path where it has written another, is a rotation in any slot. Nothing else is. Which paths a file had by the time it left a slot is only tested.
- **Without `--sweep`, a report that can do its job exits with 1 exactly when there's a finding.** Otherwise it exits with 3 if any of these is so, and with 0 if none is. Noticing the last two, and giving each its "Not seen" line, are only tested.
  - The history has no descriptors, or is unfinished.
  - A process or a message slot couldn't be read.
  - A file in a message slot never had a path, or was a log with no time of birth that showed a data path.
  - There's a `--log` and no `--slot`, and no declared log was seen open for writing.
  - A `--name` matched nothing.
  - Some data couldn't be examined, or has a link to a folder that no `--data` or `--log` covers.
- **Each text that a search prints is at that offset** in the bytes that were searched. That's checked on every match as the program runs, and a false one would stop it. Finding the affected files, searching all of their bytes in order, missing or repeating no match, and the exit code of `search` are only tested.
- **In a sweep, a `DAMAGED` file makes the exit code 1.** Otherwise a "Not seen" line turns 0 into 3, and nothing else changes the code. Each listed name is searched or is "Not seen", unless it's left out or has gone. Listing the names, noticing a missing `--data`, choosing what to leave out, and calling a file damaged when it has known text are only tested.
- **A file's times count as old exactly when both are over two seconds before a given time,** from 1970 on. That this is the first sample's time, and that text that's read after a change is fresh, are only tested.
- **A slot is never counted as vacant while it had an occupant,** in a history that a watch could have written. Nor is it counted from the first sample that couldn't read it, or from the latest of an unfinished history. The rest of the count is only tested.
- **No output is lost in silence.** A command fails if what it printed couldn't be written, and a saved report takes its name only once every line is written. A run that exits with 2 hasn't replaced the old report, unless the disk carried out a rename and said that it had failed. That the saved report is the one that would have been printed is only tested. So are what a kill or a power cut leaves, removing drafts, and who may read the file.
- **Only `watch` and `report --output` write to files,** and `watch` writes only to one that it has just created. Each save is checked first, for a link and for a path that a `--data` or `--log` covers or that the history has. That it never replaces or adds to the board's files is only tested, since nothing proves that it works out the full path, or knows the file by another name. So is refusing to replace the history or the texts.

`stet prove --thorough` checks the proofs, and `stet test --thorough --scripts` runs the tests. Those in src/ compare the program with plain models on drawn inputs, and make its calls to the disk fail in turn. Those in src/commands/ run whole commands on a simulated machine, with kills and power cuts. The scripts in test/ use real processes, files and leases.

## Commands
| Command | What it does |
|-|-|
| `watch HISTORY --pid PID --name NAME` | Samples those processes and their descendants into a new file of JSON lines. Give either option, as often as you like. It samples `--every 100ms`, until Ctrl-C or `--samples N`. |
| `report HISTORY [TEXTS] --data PATH` | Shows the findings, and searches their files for each line of the file TEXTS. It also takes `--log`, `--slot`, `--sweep` and `--output`. |
| `history HISTORY` | Shows what each slot has held, with a verdict on each change. It takes `--data`, `--log` and `--slot` too. |
| `search TEXTS FILE...` | Does that search in any files, such as those damaged before the watch. |

## How a report decides
**Message slots** are 1, 2, any `--slot N`, and any slot in which the process has had a `--log` open for writing. A forked child starts with all that its parent has as of the child's first sample, and passes them on in the same way. What either opens later doesn't affect the other.

**Rotation** raises no alarm. A `--log` that a process replaces by a fresh file at the same path is a rotation, in whichever slot the fresh one lands. The old slot remains a message slot, since forgotten code may still use it.

**Files that have moved** are still found. `report` and `history` look through the data, at any depth, for the files that the samples saw. They follow links to files, but not to folders, and know a file by its device, inode and time of birth. One that has been renamed or linked in is shown as in `file "/bbs/draft", now "/bbs/messages/3.msg"`, and is searched there. So a draft that's moved among the data counts as data from the start, while a log that's rotated in among them stays a log.

## Sweep for what the samples missed
This board leaves descriptor 2 closed, and has a message open for too short a time to be sampled. Run it in the same folder as the first example. A sweep needs TEXTS.
```sh
sleep 3
sh -c 'sleep 1; echo "modem: no carrier" >>messages/2.msg; sleep 1' 2>&- &
sleep 0.2
fdtwo watch later --pid $!
fdtwo report later texts --data messages --sweep
```
```text
0 dangerous changes, 0 suspects, 0 rotations, 0 ordinary reuses
VACANT: descriptor 2 of "sh" (pid 8111) was closed in 19 samples, first in sample 1 at 2027-01-08T14:05:01.488180Z
VACANT: descriptor 2 of "sleep" (pid 8114) was closed in 10 samples, first in sample 10 at 2027-01-08T14:05:02.388180Z, and in 1 other process
OLD DAMAGE: "messages/1.msg"
  byte 9: "modem: no carrier"
DAMAGED: "messages/2.msg"
  byte 0: "modem: no carrier"
Swept 2 files: 1 damaged, 1 with old damage
```
A *vacant* slot is a message slot that was closed, and so a trap for the next open. The sweep then searches each regular file among the data once. It leaves out HISTORY, TEXTS, files that the history knows as declared logs, and those already searched for a finding. A file that can't be read, or has a write lease, is "Not seen". So is a `--data` that has gone or is a broken link, as to a disk that isn't mounted.

Damage is *old* if the file's contents and its status both last changed more than two seconds before the first sample.

## Save a report
```sh
fdtwo report later texts --data messages --sweep --output nightly.txt
```
With `--output FILE`, a report goes to FILE in place of standard output, with the same exit code. It replaces FILE in one step, once it's whole, and only its owner may read it. A run that exits with 2, or is killed before that step, leaves FILE as it was. So a mistyped path or a full disk doesn't cost you the last good report.

**Keep FILE outside the data and the logs.** A path of the board's is refused with exit code 2, even if it's free. That's one that a `--data` or a `--log` covers, one that a link in those leads to, one at any depth in a folder that's linked into them, or one that a sample saw open. HISTORY, TEXTS, anything but a regular file, and a link such as /dev/stdout are refused too.

## Limits
The first four groups can hide damage.

### What a watch can miss
- A file that's opened and closed between two samples isn't seen, so use `--sweep` or a shorter `--every`.
- A child inherits no message slots if it's first seen under another name than its parent's, or if its parent isn't in that sample. So one that starts another program inherits them only if a sample falls between its fork and its exec, and its finding can come and go from one watch to the next. To cover such children, name the log's descriptor with `--slot`.
- `--pid` loses a process that's orphaned between two samples, so watch a board that turns itself into a daemon by `--name`. A process whose status can never be read, as where /proc has `hidepid`, isn't watched either. Neither is listed as "Not seen", unless that leaves a `--name` with no match.
- A thread that has descriptors of its own, from `unshare(CLONE_FILES)`, isn't sampled, and isn't listed as "Not seen". Only a sweep finds its damage.
- If the board has a container, run `fdtwo` inside it, or the files' paths won't resolve.
- Only `report` lists what wasn't seen. In `history`, a process whose descriptors could never be read is just absent, and nothing is said of data that couldn't be examined, or of links to folders.

### Logs that hide damage
- **A file that's known as a log is neither a finding nor swept, even among the data,** and nothing says so. That hides the damage to a draft that starts in a `--log` folder and is then renamed to a message, so keep drafts out of those. It also hides a message that a `--log` has become a link to.
- A log that was renamed or removed before the watch isn't known by its old path, so name its descriptor with `--slot`. `report` asks for that only if there's no `--slot` and no sample has any `--log` open for writing, so one log that's seen can hide another that isn't. A slot that held a log only while it couldn't be read isn't known as a message slot either.
- A `--log` that's a link is known only by where it leads now. If it's rotated by pointing it at a new file, name the earlier ones with `--log` too, or their folder. Otherwise their slots aren't known as message slots, and any that are among the data raise an alarm.

### Files that move
- Name each `--data` as it was during the watch, if you can, and always name each `--log` that way.
- A draft that no sample saw among the data is missed if it has since been removed or replaced by a copy, or if it has no time of birth.
- A file has no time of birth if the watch may not read it, the board has a write lease on it, or its disk keeps no such times. A fresh file that gets its inode then looks like the same file. If its permissions or its lease change during a watch, it looks like a fresh file at the same path, which can count as a rotation.
- A file that's moved while the data is being looked through or swept can be missed. One whose path is over 4,095 bytes is found, but can't be searched, and a sweep lists it as "Not seen".

### Text that a search can miss
- TEXTS is matched as bytes, and its lines end in LF or CR LF. If it's in UTF-16, or has CR alone, its texts are missed without a warning.
- A sweep reads each file once, as far as the size that it had when its turn came. Text that's written behind the search, or added to the end, waits for the next sweep.
- A write through a memory mapping may not change the file's times at once, so its text can be called old.

### Effects on the board
- `search`, and the search of a finding's file, break the board's write lease on it, which sends the board SIGIO.
- A sample briefly opens the board's regular files for reading, to learn their times of birth. It leaves a lease alone, and so does a look through the data, unless the lease is taken while they look. So does a sweep, unless it's taken in the millisecond or so before that file is opened.
- A watch can still break an older lease if the leased file is renamed over an open file, or takes the descriptor of one that has no path, in the microseconds before that file is opened. And for a descriptor that can neither read nor write, such as one with `O_PATH`, it knows only the leases that /proc/locks shows, which leaves out those held outside its container.
- A sweep or a search reads the messages, and so may update their times of access. That matters if the board uses those to tell read mail from new.

### Saving
- `--output` doesn't follow further links inside a folder that's linked into the data or the logs. Give that folder its own `--data` or `--log` to protect what they lead to.
- It also can't tell that FILE is the board's if it's outside the data and the logs, and is only linked from a folder that can't be listed or a path of over 4,095 bytes, or is a sampled file with no time of birth that has since been renamed.
- It checks before the report is written, so it misses a link that's made among the data meanwhile, and one that's made at FILE in the microseconds before the rename.
- A killed run may leave a hidden draft beside FILE, whose name ends in `.saving~`, and the next save to the same FILE usually removes it. But a draft stays if it was begun while another save was running, if its FILE is never used again, or if the disk fails to remove it. Remove those by hand.

### False alarms and misleading times
- A healthy board that rotates its log into another slot gets findings when a data file takes the old number. The search shows whether any known text got in.
- A fresh log that's sampled among the data, say as messages/error.new, is data even after it's renamed over the declared log, and raises an alarm. Prepare it elsewhere, or name it with `--log` too.
- A log with no time of birth that's moved among the data, where no sample saw it, is swept like a message.
- A file that has changed since just before the watch is `DAMAGED`, even if its text is older, or only quoted. A rename or a `chmod` is such a change too.
- A sweep that's sent into the data with `>` finds its own output, and calls it `DAMAGED`. Use `--output`, which refuses such a path.
- A `--name` whose program just never ran is listed as "Not seen".
- A sample's time is when it began. With thousands of descriptors, it can take a good part of a second, so a change may have come after both of its finding's times.

### Time and memory
- A sample took about 2 ms here, plus 50 µs for each descriptor. Reading /proc/locks adds about 8 ms to one that has a descriptor such as `O_PATH` on a regular file, and to every sample before Linux 5.14.
- A sweep of 300,000 cached files took 7 s and 52 MB, or about a minute from the disk. A file of 30 GB took 13 s and 13 MB. Saving a report of 920 MB took 3 s and under 35 MB.
- TEXTS takes about 200 times its size in memory, so don't give it a whole error log. One of 10 MB took 2 GB, and one of 31 MB was refused with exit code 2.
- Memory grows with the square of the number of names that one file has had. A file that's opened under 4,000 names takes a report 0.9 GB.
