# Reviews

## 2027-01-08, at 8d856fa
I ran the built program against real boards on ext4. I tried odd bytes in the names of files, places and processes, 19 kinds of occupant in descriptor 2, fast reuse of inodes, closed and full output, and piped HISTORY and TEXTS. For `--output`, I tried odd paths, links, denied folders, four saves at once and kills. I also reported on made-up histories of 300,000 stays and of 150,000 forks (under 2 s each), and gave 20,000 `--data` places. I didn't try a disk with no times of birth, a container, write leases or a power cut.

I found two bugs, both in `--output`, and both need an unusual setup. In the examples, `seen` is any finished history, and `texts` has the line `modem: no carrier`.

### Bugs
**1. `--output` replaces a message in a folder that's linked into the data.**
```sh
mkdir messages disk2; ln -s ../disk2 messages/general; echo precious > disk2/1.msg
fdtwo report seen --data messages --output disk2/1.msg
```
- Right: exit code 2, and the message is kept. The board's files are never altered (rule 5). README.md promises that for "any file in those places or linked into them", and this isn't among the exceptions that it gives for `--output`. The same file is refused as "one of the board's files" when it's spelled `messages/general/1.msg`.
- Seen: exit code 0, no warning, and messages/general/1.msg now holds the report. The message is lost.
- NOTES.md does say that a linked folder needs its own `--data`, and with that the file is refused. But a user who goes by README.md's promise wouldn't know to add it.

**2. The draft of a killed save stays, if another save was running when it began.**
```sh
mkdir out; yes 'modem: no carrier' | head -5000000 > messages/big
save='fdtwo report seen texts --data messages --sweep --output out/n.txt'
$save & sleep 0.1; timeout -s KILL 0.3 $save; wait
rm messages/big; $save; $save; $save; ls -A out
```
- Right: only n.txt. README.md says that a killed run may leave a hidden draft, "which the next save removes".
- Seen: `.n.txt.adde179011b4f537-2.saving~`, of 69 MB, is still there after three more saves. n.txt itself is right.
- A lone killed run's draft also stays if the next save in that folder has another name, as with a date in each night's FILE.

### For the owner to decide
Each of these follows from a rule or a limit in README.md or NOTES.md. I saw each one happen.

A damaged board gets exit code 0 and no "Not seen" line, **even with `--sweep`**:
- **The log has become a link to a message.** A board logs to error.log, which is then replaced by a link to messages/1.msg and reopened in descriptor 2. With `--data messages` it's `DANGEROUS`. Adding `--log error.log` makes the message a declared log, so it's an "ordinary reuse", and isn't swept. Should a `--log` that leads into the data get a warning?
- **A draft starts in a `--log` folder.** With `--log . --data messages`, a draft takes descriptor 2, gets an error, and is renamed to messages/1.msg. It stays a log, and isn't swept. Rule 1 says "whichever of the file's paths was seen first". Should the sweep at least name the logs that it left out of the data?
- **A message folder is a link,** as in bug 1. A sample sees messages/general/1.msg in descriptor 2, but it's an "ordinary reuse", and 0 files are swept. Should a link to a folder that no place covers be "Not seen"?

A damaged board gets exit code 0 without `--sweep`:
- A board that's watched by `--pid` turns itself into a daemon between two samples.
- A draft that was seen in descriptor 2 is copied among the data, and removed.
- A thread has descriptors of its own, from `unshare(CLONE_FILES)`. This one isn't in README.md.

Others:
- **A nightly report among the logs goes stale.** `--log logs --output logs/nightly.txt` works once, and then exits with 2 every night. The ticket wants one name to serve every night. This is the first open question in NOTES.md.
- **A broken link among the data can come to lead to the report.** If messages/1.msg is a link to out/n.txt, which is absent, `--output out/n.txt` is saved, and the board then has the report as a message.
- **A sweep that's sent into the data with `>` calls its own output `DAMAGED`.** With only old damage, that turns exit code 0 into 1.
- **A whole error log is costly as TEXTS.** One of 1 MB took 0.2 GB of memory, and one of 10 MB took 2 GB. One of 31 MB was refused with exit code 2. README.md gives no such limit.
- **A sweep updates the messages' times of access.** That matters if the board uses them to tell read mail from new.
