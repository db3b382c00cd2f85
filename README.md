# Who Took Descriptor Two
`fdtwo` follows what each numbered descriptor holds over a process's life, and catches a data file landing in a slot that's still used for messages. It then shows where known message text sits in the affected files.

It runs on Linux, as the board's user or as root. Build it with `stet release -o out/fdtwo`, and put out/ on your PATH.

## Try it
This little board rotates its log, and then lets a message file take descriptor 2.
```sh
mkdir -p /tmp/demo/messages && cd /tmp/demo
echo 'Welcome!' > messages/1.msg
echo 'modem: no carrier' > texts
sh -c 'exec 2>error.log; sleep 1
       mv error.log error.log.1; exec 2>error.log; sleep 1
       exec 2>>messages/1.msg; echo "modem: no carrier" >&2; sleep 1' &
fdtwo watch seen --pid $!
fdtwo report seen texts --data messages
```
```text
DANGEROUS: a data file took descriptor 2 of "sh" (pid 6903)
  old: file "/tmp/demo/error.log", last in sample 21 at 2027-01-08T04:26:05.012865Z
  new: file "/tmp/demo/messages/1.msg", first in sample 22 at 2027-01-08T04:26:05.112865Z
SUSPECT: a data file is in descriptor 2 of "sleep" (pid 6909)
  old: in no sample
  new: file "/tmp/demo/messages/1.msg", first in sample 22 at 2027-01-08T04:26:05.112865Z
In "/tmp/demo/messages/1.msg"
  byte 9: "modem: no carrier"
1 dangerous change, 1 suspect, 1 rotation, 0 ordinary reuses
```
A *suspect* is the first occupant that was seen in its slot. Here `sleep` inherited the file.

## Sweep for what the samples missed
This board leaves descriptor 2 closed, and has a message open for too short a time to be sampled. Run it a few seconds after the first.
```sh
sh -c 'exec 2>&-; sleep 1; echo "modem: no carrier" >>messages/2.msg; sleep 1' &
fdtwo watch later --pid $!
fdtwo report later texts --data messages --sweep
```
```text
0 dangerous changes, 0 suspects, 0 rotations, 0 ordinary reuses
VACANT: descriptor 2 of "sh" (pid 8111) was closed in 21 samples, first in sample 1 at 2027-01-08T14:05:01.488180Z
VACANT: descriptor 2 of "sleep" (pid 8113) was closed in 10 samples, first in sample 1 at 2027-01-08T14:05:01.488180Z, and in 1 other process
OLD DAMAGE: "messages/1.msg"
  byte 9: "modem: no carrier"
DAMAGED: "messages/2.msg"
  byte 0: "modem: no carrier"
Swept 2 files: 1 damaged, 1 with old damage
```
A *vacant* slot is a message slot that was closed, and so a trap for the next open. It's counted from the first to the last sample that shows any of its process's descriptors open, but only once it's a message slot, and only until it first couldn't be read. Processes of one name share a line, which shows the one with the most samples. Vacancy never changes the exit code.

The sweep then searches each regular file among the data once, under the first of its names in byte order. It leaves out HISTORY, TEXTS, files that the history knows as declared logs, and those already searched for a finding. One that can't be read, or has a write lease, is "Not seen". So is a `--data` that has gone or is a broken link, as to a disk that isn't mounted. Slashes after a file's name are ignored.

Damage is *old* if the file's contents and its status both last changed more than two seconds before the first sample. **A file that has changed since counts as fresh, even if its text is older, or only quoted.** A rename or a `chmod` is such a change too. If a file changes while it's being swept, the text that's read after that goes under `DAMAGED`, even if it already has an `OLD DAMAGE` heading, and the file counts once, as damaged. `DAMAGED` gives exit code 1, and old damage alone gives 0.

A sweep of 300,000 cached files took 7 s and 52 MB here, or about a minute from the disk. A file of 30 GB took 13 s and 13 MB.

## Save a report
```sh
fdtwo report later texts --data messages --sweep --output nightly.txt
```
With `--output FILE`, a report goes to FILE in place of standard output, with the same exit code. It replaces FILE in one step, once it's whole, and only its owner may read it. A run that exits with 2 leaves FILE as it was, so a mistyped path or a full disk doesn't cost you the last good report. So does a run that's killed before that step, though it may leave a hidden draft beside FILE, whose name ends in `.saving~`. The next save to the same FILE usually removes that. But one that was begun while another save was running stays, and so does one for a FILE that's never used again, so remove those by hand.

**Keep FILE outside the `--data` and `--log` places.** A path of the board's is refused, even if it's free. That covers any path in those places, any that a link in them leads to, any at any depth in a folder that's linked into them, and any that a sample saw the board have open. **Further links inside such a linked folder aren't followed,** so give it its own `--data` or `--log` to protect what they lead to. HISTORY, TEXTS, anything but a regular file, and a FILE that's itself a link, such as /dev/stdout, are refused too. A refusal exits with 2 and changes nothing.

Saving a report of 920 MB took 3 s and under 35 MB of memory here.

## Commands
| Command | What it does |
|-|-|
| `watch HISTORY --pid PID --name NAME` | Samples those processes and their descendants into a new file of JSON lines. Give either option, as often as you like. It samples `--every 100ms`, until Ctrl-C or `--samples N`. |
| `history HISTORY` | Shows what each slot has held, with a verdict on each change. |
| `report HISTORY [TEXTS] --data PATH` | Shows the findings, and searches their files for each line of the file TEXTS. With `--sweep`, which needs TEXTS, it also lists vacant slots and searches the rest of the data. With `--output FILE`, it saves the report there. |
| `search TEXTS FILE...` | Does that search in any files, such as those damaged before the watch. |

`history` and `report` take `--data PATH` and `--log PATH`, each a file or a folder, as often as needed. The message slots are 1, 2, any `--slot N`, and any slot in which the process has had a `--log` open for writing. **If a log is kept inside a data folder, name it with `--log`,** or it counts as data.

Both commands also look through the data, at any depth, for the files that the samples saw. They follow links to files, but not to folders, and know a file by its device, inode and time of birth. One that has been renamed or linked in is shown as in `file "/bbs/draft", now "/bbs/messages/3.msg"`, and is searched there. A log that's rotated in among the data stays a log.

**Give a folder that's linked into the data its own `--data`.** `report` has a "Not seen" line for each link to a folder that no `--data` or `--log` covers.

A forked child starts with all the message slots that its parent has as of the child's first sample, and passes them on in the same way. What either opens later doesn't affect the other. **A child inherits nothing if it's first seen under another name than its parent's, or if its parent isn't in that sample.** To cover such children, name the log's descriptor with `--slot`.

A `--log` that a process replaces by a fresh file at the same path is a rotation, in whichever slot the fresh one lands. The old slot remains a message slot, since forgotten code may still use it. **So a healthy board that rotates into another slot gets findings** when a data file takes the old number. The search shows whether any known text got in.

`report` and `search` exit with 1 if they found something, and otherwise 0. But `report` exits with 3 if it found nothing and couldn't see everything, as its "Not seen" lines explain. Those include a `--name` that matched no process, and data that couldn't be examined. Any command exits with 2 if it couldn't do its job or write its output, and quietly with 141 if its reader leaves, as `head` does.

## What a sample can miss
A file that's opened and closed between two samples isn't seen, so use `--sweep` or a shorter `--every` for a board that opens files briefly. A sample took about 2 ms here, plus 50 µs for each descriptor. Run it in the board's own container, if it has one, or the files' paths won't resolve.

A draft that's moved among the data counts as data from the start, if any sample sees it there or it's there now. **One that no sample saw there, and that has since been removed or replaced by a copy, is missed.** So is one with no time of birth.

A log that was renamed or removed before the watch isn't known by its old path, so name its descriptor with `--slot`. `report` asks for that only if there's no `--slot` and no sample has any `--log` open for writing. So one log that's seen can hide another that isn't, and a slot that held a log only while it couldn't be read isn't known as a message slot either. Name each place as it was during the watch, if you can, and always each `--log`.

**A child that starts another program inherits message slots only if a sample falls between its fork and its exec,** so such a finding can come and go from one watch to the next.

Watch a board that turns itself into a daemon by `--name`, since `--pid` loses one that's orphaned between two samples. A process whose status can never be read, as where /proc has `hidepid`, isn't watched either. Neither is listed as "Not seen", unless that leaves a `--name` with no match. A `--name` whose program just never ran is listed too.

A thread that has descriptors of its own, from `unshare(CLONE_FILES)`, isn't sampled, and isn't listed as "Not seen". Only a sweep finds its damage.

A sample's time is when it began. With thousands of descriptors, it can take a good part of a second, so a change may have come after both of its finding's times.

## Other limits
- **A file that's known as a log is neither a finding nor swept, even among the data,** and nothing says so. That hides the damage to a draft that starts in a `--log` folder and is then renamed to a message, so keep drafts out of those. It also hides a message that a `--log` has become a link to.
- A `--log` that's a link is known only by where it leads now. If it's rotated by pointing it at a new file, name the earlier ones with `--log` too, or their folder. Otherwise their slots aren't known as message slots, and any that are among the data raise an alarm.
- TEXTS is matched as bytes, and its lines end in LF or CR LF. If it's in UTF-16, or has CR alone, its texts are missed without a warning.
- TEXTS takes about 200 times its size in memory, so don't give it a whole error log. One of 10 MB took 2 GB, and one of 31 MB was refused with exit code 2.
- A sweep or a search reads the messages, and so may update their times of access. That matters if the board uses those to tell read mail from new.
- A sweep that's sent into the data with `>` finds its own output, and calls it `DAMAGED`. Use `--output`, which refuses such a path.
- A fresh log that's sampled among the data, say as messages/error.new, is data even after it's renamed over the declared log, and raises an alarm. Prepare it elsewhere, or name it with `--log` too.
- A time of birth is read from an open file. So a file has none if the watch may not read it, the board has a write lease on it, or its disk keeps no such times. If its permissions or its lease change during a watch, it looks like a fresh file at the same path, which can count as a rotation.
- `search`, and the search of a finding's file, break the board's write lease on it, which sends the board SIGIO. A watch and a look through the data leave a lease alone, unless it's taken while they look. So does a sweep, unless it's taken in the millisecond or so before that file is opened.
- A watch can still break an older lease if the leased file is renamed over an open file, or takes the descriptor of one that has no path, in the microseconds before that file is opened. And for a descriptor that can neither read nor write, such as one with `O_PATH`, it knows only the leases that /proc/locks shows, which leaves out those held outside its container. Reading that list adds about 8 ms to a sample that has such a descriptor on a regular file, and to every sample before Linux 5.14.
- Only `report` lists what wasn't seen. In `history`, a process whose descriptors could never be read is just absent, and nothing is said of data that couldn't be examined, or of links to folders.
- A file that's moved while the data is being looked through or swept can be missed. One whose path is over 4,095 bytes is found, but can't be searched, and a sweep lists it as "Not seen".
- A sweep reads each file once, as far as the size that it had when its turn came. Text that's written behind the search, or added to the end, waits for the next sweep. A write through a memory mapping may not change the file's times at once, so its text can be called old.
- A log with no time of birth that's moved among the data, where no sample saw it, is swept like a message.
- `--output` can't tell that FILE is the board's if it's outside the places, and is only linked from a folder that can't be listed or a path of over 4,095 bytes, or is a sampled file with no time of birth that has since been renamed. It checks before the report is written, so it misses a link that's made among the data meanwhile, and one that's made at FILE in the microseconds before the rename. A draft also stays if the disk fails to remove it.
- Memory grows with the square of the number of names that one file has had. A file that's opened under 4,000 names takes a report 0.9 GB.

## What's proved
The proofs cover two stretches: from the samples to the history's entries, and from a loaded history to the report's exit code. They're about runs that don't panic. A *stay* is one occupant's time in one slot.

**What comes before, between and after is only tested.** That's acting on the command line, finding the board's processes, reading /proc, writing the history file and reading it back, and leaving the board's leases alone. It's also the wording, order and closing counts of a report, and all that `history` prints.

- **Stays.** Each entry has the first sample of its stay, and the latest so far. Only a sample that could read the slot ends a stay. Each new occupant, path and ending gets an entry, and so does anything unreadable, the first time.
- **Loading.** In a loaded history, each slot's stays are in order, and don't overlap. That loading loses no entry is proved for single steps, but only tested for the whole file.
- **Roles.** The narrowest place that covers a path decides, and data wins a tie. A file gets the role of its first path that has one. If it has a time of birth, it has that role in all of its stays. Resolving `--data` and `--log` to places, and keeping a file's paths in the order seen, are only tested.
- **Moved files.** If a file was sampled in a message slot and is then found among the data, there's a finding, unless a sample saw it as a declared log. The new path goes after the file's others, and nothing else in its stays changes. Finding the file is only tested.
- **Message slots.** They're exactly 1, 2, each `--slot`, those that have had a log open for writing, and those passed down through the history's forks. Noticing a fork is only tested.
- **Findings.** Every data file in a message slot, anywhere in the history, is a finding, and nothing else is. Each is paired with the stay just before it in that slot, if there's one, and is passed on to be printed.
- **Rotation.** A log that's replaced in its slot by a fresh file at its path is rotation, unless that file is data in a message slot. In a message slot, the log needn't be declared. A declared log that a process starts to write, at a path where it has written another, is rotation in any slot. Nothing else is. Which paths a file had by the time it left a slot is only tested.
- **The exit code.** Without `--sweep`, a `report` that can do its job exits with 1 exactly when there's a finding. Otherwise it exits with 3 if any of these is so, and with 0 if none is. That each gets its own "Not seen" line is only tested.
  - The history has no stays, or is unfinished.
  - A process or a message slot couldn't be read.
  - A file in a message slot never had a path, or was a log with no time of birth that showed a data path.
  - The history says that a `--name` matched nothing. Which names matched is only tested.
  - The look through the data says that it couldn't examine something, or met a link to a folder that no place covers. Noticing those is only tested.
  - There's a `--log` and no `--slot`, and no stay has a declared log open for writing.
- **Lost output.** A command fails if what it printed to standard output couldn't be written. That `report --output` prints nothing there is only tested.
- **Offsets.** Each text that a search prints is at that offset in the bytes that were searched. That's checked on every match as the program runs, and a false one would stop it. Finding the affected files, searching all of their bytes in order, missing or repeating no match, and the exit code of `search` are only tested.
- **Sweeps.** A file that's called `DAMAGED` makes the exit code 1. Otherwise a "Not seen" line from the sweep turns 0 into 3, and nothing else changes the code. Each name that the sweep lists is searched or is "Not seen", unless it's left out or has gone. Listing the names, noticing a missing place, choosing which to leave out, and **calling a file damaged when it has known text** are only tested.
- **Old damage.** A file's times count as old exactly when both are over two seconds before a given time, from 1970 on. That this is the time of the first sample, and that text that's read after a change is fresh, are only tested.
- **Vacant slots.** In a history that a watch could have written, a slot is never counted as vacant while it had an occupant. Nor is it counted from the first sample that couldn't read it, or from the latest of an unfinished history. That it was a message slot, that its process was there, and that no vacant sample is left out are only tested.
- **Saved reports.** The exit code follows the same rules with `--output`. The draft takes FILE's name only once every line that it was given has been written. A run that exits with 2 hasn't replaced FILE, unless the disk carried out a rename and said that it had failed. **That the saved report is the one that would have been printed is only tested.** So are what a kill or a power cut leaves, removing drafts, and who may read FILE.
- **No changes.** Only `watch` and `report --output` write to files, and `watch` writes only to one that it has just created. Before each save, FILE is checked, and the check never allows a path that a place covers or that the history has, free or not. The draft is renamed only after a look at FILE has found no link. **That a save never replaces or adds to the board's files is only tested,** since nothing proves that it works out FILE's full path, or knows it by another name, as through a link. So is refusing HISTORY and TEXTS.

## How it's tested
`stet prove --thorough` checks the proofs, and `stet test --thorough --scripts` runs the tests. Drawn samples go through a saved history to the findings and the exit code, and are compared with a plain model. They have forks, unreadable descriptors and processes, files with no time of birth, and histories that are cut short. Rotation, searching, vacant slots and unmatched names have models too, and each call of a sample, a look through the data, a sweep or a save is made to fail in turn. A save also meets simulated kills, power cuts and a second run. Before each call in turn, a place is removed, a swept file is written to, or FILE is made a link. The scripts in test/ watch real processes. One changes descriptors at random as they're read, and another moves and links real files at random and compares the findings and a sweep with models. A third draws trees of links, and compares what isn't seen and what `--output` refuses with models. Others hold a leased file through each kind of descriptor, change files and take leases in the middle of a sweep, kill a report as it's saved, and sweep 300,000 files.
