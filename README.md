# Who Took Descriptor Two
`fdtwo` follows what each numbered descriptor holds over a process's life, and catches a data file landing in a slot that's still used for messages. It then shows where known message text sits in the affected files.

It runs on Linux, as the board's user or as root. Build it with `stet release -o out/fdtwo`, and put out/ on your PATH.

## Try it
This little board rotates its log, and then lets a message file take descriptor 2.
```sh
mkdir -p /tmp/demo/messages && cd /tmp/demo
echo 'Welcome!' > messages/1.msg
echo 'modem: no carrier' > texts
sh -c 'exec 2>error.log; sleep 1
       mv error.log error.log.1; exec 2>error.log; sleep 1
       exec 2>>messages/1.msg; echo "modem: no carrier" >&2; sleep 1' &
fdtwo watch seen --pid $!
fdtwo report seen texts --data messages
```
```text
DANGEROUS: a data file took descriptor 2 of "sh" (pid 6903)
  old: file "/tmp/demo/error.log", last in sample 21 at 2027-01-08T04:26:05.012865Z
  new: file "/tmp/demo/messages/1.msg", first in sample 22 at 2027-01-08T04:26:05.112865Z
SUSPECT: a data file is in descriptor 2 of "sleep" (pid 6909)
  old: in no sample
  new: file "/tmp/demo/messages/1.msg", first in sample 22 at 2027-01-08T04:26:05.112865Z
In "/tmp/demo/messages/1.msg"
  byte 9: "modem: no carrier"
1 dangerous change, 1 suspect, 1 rotation, 0 ordinary reuses
```
A *suspect* is the first occupant that was seen in its slot. Here `sleep` inherited the file.

## Commands
| Command | What it does |
|-|-|
| `watch HISTORY --pid PID --name NAME` | Samples those processes and their descendants into a new file of JSON lines. Give either option, as often as you like. It samples `--every 100ms`, until Ctrl-C or `--samples N`. |
| `history HISTORY` | Shows what each slot has held, with a verdict on each change. |
| `report HISTORY [TEXTS] --data PATH` | Shows the findings, and searches their files for each line of the file TEXTS. |
| `search TEXTS FILE...` | Does that search in any files, such as those damaged before the watch. |

`history` and `report` take `--data PATH` and `--log PATH`, each a file or a folder, as often as needed. The message slots are 1, 2, any `--slot N`, and any slot in which the process has had a `--log` open for writing. **If a log is kept inside a data folder, name it with `--log`,** or it counts as data.

A forked child starts with all the message slots that its parent has as of the child's first sample, and passes them on in the same way. What either opens later doesn't affect the other. **A child inherits nothing if it's first seen under another name than its parent's, or if its parent isn't in that sample.** To cover such children, name the log's descriptor with `--slot`.

A `--log` that a process replaces by a fresh file at the same path is a rotation, in whichever slot the fresh one lands. The old slot remains a message slot, since forgotten code may still use it. **So a healthy board that rotates into another slot gets findings** when a data file takes the old number. The search shows whether any known text got in.

`report` and `search` exit with 1 if they found something, and otherwise 0. But `report` exits with 3 if it found nothing and couldn't see everything, as its "Not seen" lines explain. Any command exits with 2 if it couldn't do its job.

## What a sample can miss
A file that's opened and closed between two samples isn't seen, so use a shorter `--every` for a board that opens files briefly. A sample took about 2 ms here, plus 50 µs for each descriptor. Run it in the board's own container, if it has one, or the files' paths won't resolve.

A draft that's moved among the data counts as data from the start, if any sample sees it there. **A draft that's never sampled under a data path is missed,** unless its own place is named with `--data`.

## What's proved
- Given a slot's history, each file's role and the slots that the process inherited, every data file in a message slot raises an alarm, and nothing else does. A declared log that's replaced in its own slot by a fresh one at its path is rotation.
- Each of a slot's alarms becomes a finding that's paired with the occupant just before it.
- When an occupant is compared with a sample's reading of its slot, its last sample moves only if the reading has that occupant. Its first sample never moves, and a reading that failed doesn't count as a close.
- No command changes a file, except that `watch` adds to one that it has just created.

The rest is only tested: reading /proc, working out roles from paths and inherited slots from forks, recognizing a rotation into another slot, assembling, saving and loading the history, noticing what wasn't seen, the search and its offsets, and what's printed. Tracking, inheritance, roles, rotation and searching are compared with plain models, and the scripts in test/ watch real processes.
