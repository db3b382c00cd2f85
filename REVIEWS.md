# Reviews

## 2027-01-08, at 8d856fa
I ran the built program against real boards on ext4. I tried odd bytes in the names of files, places and processes, 19 kinds of occupant in descriptor 2, fast reuse of inodes, closed and full output, and piped HISTORY and TEXTS. For `--output`, I tried odd paths, links, denied folders, four saves at once and kills. I also reported on made-up histories of 300,000 stays and of 150,000 forks (under 2 s each), and gave 20,000 `--data` places. I didn't try a disk with no times of birth, a container, write leases or a power cut.

I found two bugs, both in `--output`, and both need an unusual setup. In the examples, `seen` is any finished history, and `texts` has the line `modem: no carrier`.

### Bugs
**1. `--output` replaces a message in a folder that's linked into the data.**
```sh
mkdir messages disk2; ln -s ../disk2 messages/general; echo precious > disk2/1.msg
fdtwo report seen --data messages --output disk2/1.msg
```
- Right: exit code 2, and the message is kept. The board's files are never altered (rule 5). README.md promises that for "any file in those places or linked into them", and this isn't among the exceptions that it gives for `--output`. The same file is refused as "one of the board's files" when it's spelled `messages/general/1.msg`.
- Seen: exit code 0, no warning, and messages/general/1.msg now holds the report. The message is lost.
- NOTES.md does say that a linked folder needs its own `--data`, and with that the file is refused. But a user who goes by README.md's promise wouldn't know to add it.

**2. The draft of a killed save stays, if another save was running when it began.**
```sh
mkdir out; yes 'modem: no carrier' | head -5000000 > messages/big
save='fdtwo report seen texts --data messages --sweep --output out/n.txt'
$save & sleep 0.1; timeout -s KILL 0.3 $save; wait
rm messages/big; $save; $save; $save; ls -A out
```
- Right: only n.txt. README.md says that a killed run may leave a hidden draft, "which the next save removes".
- Seen: `.n.txt.adde179011b4f537-2.saving~`, of 69 MB, is still there after three more saves. n.txt itself is right.
- A lone killed run's draft also stays if the next save in that folder has another name, as with a date in each night's FILE.

### For the owner to decide
Each of these follows from a rule or a limit in README.md or NOTES.md. I saw each one happen.

A damaged board gets exit code 0 and no "Not seen" line, **even with `--sweep`**:
- **The log has become a link to a message.** A board logs to error.log, which is then replaced by a link to messages/1.msg and reopened in descriptor 2. With `--data messages` it's `DANGEROUS`. Adding `--log error.log` makes the message a declared log, so it's an "ordinary reuse", and isn't swept. Should a `--log` that leads into the data get a warning?
- **A draft starts in a `--log` folder.** With `--log . --data messages`, a draft takes descriptor 2, gets an error, and is renamed to messages/1.msg. It stays a log, and isn't swept. Rule 1 says "whichever of the file's paths was seen first". Should the sweep at least name the logs that it left out of the data?
- **A message folder is a link,** as in bug 1. A sample sees messages/general/1.msg in descriptor 2, but it's an "ordinary reuse", and 0 files are swept. Should a link to a folder that no place covers be "Not seen"?

A damaged board gets exit code 0 without `--sweep`:
- A board that's watched by `--pid` turns itself into a daemon between two samples.
- A draft that was seen in descriptor 2 is copied among the data, and removed.
- A thread has descriptors of its own, from `unshare(CLONE_FILES)`. This one isn't in README.md.

Others:
- **A nightly report among the logs goes stale.** `--log logs --output logs/nightly.txt` works once, and then exits with 2 every night. The ticket wants one name to serve every night. This is the first open question in NOTES.md.
- **A broken link among the data can come to lead to the report.** If messages/1.msg is a link to out/n.txt, which is absent, `--output out/n.txt` is saved, and the board then has the report as a message.
- **A sweep that's sent into the data with `>` calls its own output `DAMAGED`.** With only old damage, that turns exit code 0 into 1.
- **A whole error log is costly as TEXTS.** One of 1 MB took 0.2 GB of memory, and one of 10 MB took 2 GB. One of 31 MB was refused with exit code 2. README.md gives no such limit.
- **A sweep updates the messages' times of access.** That matters if the board uses them to tell read mail from new.

## 2027-01-08, again, at fb6d5a3
I looked where the review above didn't, mostly at `watch`, the sweep and the search. The code hasn't changed since, so its two bugs stand.

These went well:
- 400 drawn searches, with up to 5,000 overlapping texts and 607,000 matches in all, agreed with a plain search.
- 1,500 histories that were cut short or corrupted caused no panic.
- A watch of 16,000 descriptors worked, and 40 s of a forking board at `--every 1us` leaked nothing.
- So did a history that was removed or hit a size limit mid-watch, a sweep 1,500 folders deep, extreme times on tmpfs, odd bytes in the names of HISTORY and TEXTS, and a search of the program's own growing output.

I didn't try a disk with no times of birth, a container, another user or a power cut.

I found three bugs, and each needs an unusual board, moment or spelling. `seen` and `texts` are as above, and messages/ starts empty.

### Bugs
**1. `watch` kills a board that has both a write lease and an `O_PATH` descriptor on one file.**
```sh
touch messages/1.msg
python3 -c 'import fcntl, os, time
os.open("messages/1.msg", os.O_PATH)
fcntl.fcntl(os.open("messages/1.msg", os.O_RDWR), fcntl.F_SETLEASE, fcntl.F_WRLCK)
time.sleep(5)' & sleep 1
fdtwo watch leased --pid $!; wait $!
```
- Right: the board runs on with its lease, as it does without the `O_PATH` line. README.md says that a watch leaves a lease alone "unless it's taken while they look", and this one was taken a second before.
- Seen: the board dies of SIGIO at the first sample, and `watch` exits with 0 and says nothing. If the board ignores SIGIO, the watch stalls for 45 s, and the write lease is cut down to a read lease.

**2. Damage that's done while a file is being swept is called old, with exit code 0.**
```sh
truncate -s 4G messages/base; sleep 3
sleep 1 & fdtwo watch later --pid $!
fdtwo report later texts --data messages --sweep & sleep 0.3
dd if=texts of=messages/base bs=1 seek=4000000000 conv=notrunc; wait $!
```
- Right: `DAMAGED` and exit code 1. README.md says that damage is old only if the file last changed over two seconds before the first sample. This text was written after the watch.
- Seen: `OLD DAMAGE: "messages/base"`, at byte 4000000000, and exit code 0. The same command, run again, says `DAMAGED`.
- It takes a file that was unchanged until its search began, and a write ahead of that search, as in a large message base that's updated in place.

**3. A `--data` file with a slash after its name is accepted, but isn't swept.**
```sh
cp texts messages/1.msg
fdtwo report seen texts --data messages/1.msg/ --sweep
```
- Right: either `DAMAGED` and exit code 1, as without the slash, or a refusal with 2, as for other mistyped places (rules 6 and 9).
- Seen: `Swept 0 files: 0 damaged, 0 with old damage`, no "Not seen" line, and exit code 0.

### For the owner to decide
Each of these follows from a rule or a limit in README.md or NOTES.md, or is left open there. I saw each one happen. The first two are likelier in real use than the bugs.

- **A sweep whose whole `--data` has gone passes as clean.** If messages/ is renamed after a sample saw a file in it, or if `--data` is a broken link, as to a disk that isn't mounted, the sweep says `Swept 0 files` and exits with 0. With `--output`, that replaced a report that had listed damage. NOTES.md skips what has gone, but rule 6 says that what couldn't be seen is never clean. Should such a place be "Not seen"?
- **A log that's rotated by repointing a link is known only by its latest target.** A board opens error.log, a link to day1.log, in descriptor 5. The link is moved to day2.log and reopened in 6, and a message then takes 5 and is damaged. With `--log error.log`, the report has an "ordinary reuse" and exit code 0. Adding `--log day1.log` gives `DANGEROUS`. And if such logs are kept among the data, a healthy board gets a `SUSPECT` for day1.log. Should README.md say to name the targets, or their folder?
- **`--output` replaces a link to standard output, if that's going to a file.** I tried it on my own link to /proc/self/fd/1. The link became a regular file, standard output got nothing, and the exit code was 0. I didn't try /dev/stdout itself, but it's such a link, and root could lose it that way.
- **A finding's time can be before the change.** It's the time at which the sample began. With 10,000 descriptors on the board, "first in sample 2 at …53.467" was given for a file that was opened at 53.894. So the change needn't lie between a finding's two times, which matters when they're compared with a log.
- **TEXTS in UTF-16, or with CR alone as its line end, misses its texts without a warning.** `search` said "no known text" of a damaged file, and exited with 0.
