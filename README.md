# Who Took Descriptor Two
`fdtwo` follows what each numbered descriptor holds over a process's life, and catches a data file landing in a slot that's still used for messages. It then shows where known message text sits in the affected files.

It runs on Linux, as the board's user or as root. Build it with `stet release -o out/fdtwo`, and put out/ on your PATH.

## Try it
This little board rotates its log, and then lets a message file take descriptor 2.
```sh
mkdir -p /tmp/demo/messages && cd /tmp/demo
echo 'Welcome!' > messages/1.msg
echo 'modem: no carrier' > texts
sh -c 'exec 2>error.log; sleep 1
       mv error.log error.log.1; exec 2>error.log; sleep 1
       exec 2>>messages/1.msg; echo "modem: no carrier" >&2; sleep 1' &
fdtwo watch seen --pid $!
fdtwo report seen texts --data messages
```
```text
DANGEROUS: a data file took descriptor 2 of "sh" (pid 6903)
  old: file "/tmp/demo/error.log", last in sample 21 at 2027-01-08T04:26:05.012865Z
  new: file "/tmp/demo/messages/1.msg", first in sample 22 at 2027-01-08T04:26:05.112865Z
SUSPECT: a data file is in descriptor 2 of "sleep" (pid 6909)
  old: in no sample
  new: file "/tmp/demo/messages/1.msg", first in sample 22 at 2027-01-08T04:26:05.112865Z
In "/tmp/demo/messages/1.msg"
  byte 9: "modem: no carrier"
1 dangerous change, 1 suspect, 1 rotation, 0 ordinary reuses
```
A *suspect* is the first occupant that was seen in its slot. Here `sleep` inherited the file.

## Commands
| Command | What it does |
|-|-|
| `watch HISTORY --pid PID --name NAME` | Samples those processes and their descendants into a new file of JSON lines. Give either option, as often as you like. It samples `--every 100ms`, until Ctrl-C or `--samples N`. |
| `history HISTORY` | Shows what each slot has held, with a verdict on each change. |
| `report HISTORY [TEXTS] --data PATH` | Shows the findings, and searches their files for each line of the file TEXTS. |
| `search TEXTS FILE...` | Does that search in any files, such as those damaged before the watch. |

`history` and `report` take `--data PATH` and `--log PATH`, each a file or a folder, as often as needed. The message slots are 1, 2, any `--slot N`, and any slot in which the process has had a `--log` open for writing. **If a log is kept inside a data folder, name it with `--log`,** or it counts as data.

A forked child starts with all the message slots that its parent has as of the child's first sample, and passes them on in the same way. What either opens later doesn't affect the other. **A child inherits nothing if it's first seen under another name than its parent's, or if its parent isn't in that sample.** To cover such children, name the log's descriptor with `--slot`.

A `--log` that a process replaces by a fresh file at the same path is a rotation, in whichever slot the fresh one lands. The old slot remains a message slot, since forgotten code may still use it. **So a healthy board that rotates into another slot gets findings** when a data file takes the old number. The search shows whether any known text got in.

`report` and `search` exit with 1 if they found something, and otherwise 0. But `report` exits with 3 if it found nothing and couldn't see everything, as its "Not seen" lines explain. Any command exits with 2 if it couldn't do its job or write its output, and quietly with 141 if its reader leaves, as `head` does.

## What a sample can miss
A file that's opened and closed between two samples isn't seen, so use a shorter `--every` for a board that opens files briefly. A sample took about 2 ms here, plus 50 µs for each descriptor. Run it in the board's own container, if it has one, or the files' paths won't resolve.

A draft that's moved among the data counts as data from the start, if any sample sees it there. **A draft that's never sampled under a data path is missed,** unless its own place is named with `--data`.

A log that was renamed or removed before the watch isn't known by its old path, so name its descriptor with `--slot`. Name each place as it was during the watch. Watch a board that turns itself into a daemon by `--name`, since `--pid` can lose it.

## What's proved
The proofs go from the samples to the history's entries, and from a loaded history to the report's exit code. They're about runs that don't panic. A *stay* is one occupant's time in one slot.

- **Stays.** Over a whole watch, each entry has the first sample of its stay and the latest so far. Only a sample that could read the slot ends a stay. Each new occupant, path and ending gets an entry, and so does anything unreadable, the first time. Writing the entries in order and parsing them again are only tested.
- **Loading.** Each entry that's parsed goes into the history, or else is refused. A slot's stays are in order, and only a later entry of the same stay replaces one.
- **Roles.** The narrowest place that covers a path decides, and data wins a tie. A file gets the role of its first path that has one. If it has a time of birth, it has that role in all of its stays. Resolving `--data` and `--log` to places, and keeping a file's paths in the order seen, are only tested.
- **Message slots.** They're exactly 1, 2, each `--slot`, those that have had a log open for writing, and those passed down through the history's forks. Noticing a fork is only tested.
- **Findings.** Every data file in a message slot, anywhere in the history, is a finding, and nothing else is. Each is paired with the stay just before it in that slot, if there's one. Every finding and "Not seen" line is passed on to be printed, but their wording and the closing counts are only tested.
- **Rotation.** A log that's replaced in its slot by a fresh file at its path is rotation, unless that file is data in a message slot. In a message slot, the log needn't be declared. A declared log that a process starts to write, at a path where it has written another, is rotation in any slot. Nothing else is. Which paths a file had by the time it left a slot is only tested.
- **The exit code.** A `report` that can do its job exits with 1 exactly when there's a finding. Otherwise it exits with 3 if the history has no stays or is unfinished, a process or a message slot couldn't be read, or a file in a message slot never had a path or was a log with no time of birth that showed a data path, and with 0 if none of those is so. A command has done its job only if all that it printed was written.
- **Offsets.** Each text that a search prints is at that offset in the bytes that it was handed, however they came in pieces. That rests on a check at run time: the search library isn't proved, so each of its matches is compared with the bytes, and a false one would stop the program. That no match is missed or repeated, finding the affected files, handing over all of their bytes in order, and the exit code of `search` are only tested.
- **No changes.** No command changes a file, except that `watch` adds to one that it has just created. That a watch leaves the board's leases alone is only tested.

Finding the board's processes, reading /proc and what `history` prints are only tested too.

## How it's tested
`stet prove --thorough` checks the proofs, and `stet test --thorough --scripts` runs the tests. Drawn samples go through a saved history to the findings and the exit code, and are compared with a plain model. They have forks, unreadable descriptors and processes, files with no time of birth, and histories that are cut short. Rotation and searching have models too, each call of a sample is made to fail in turn, and the scripts in test/ watch real processes.
