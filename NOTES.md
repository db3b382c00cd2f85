# Notes

## Open questions
- **Which slots are "still used for messages"?** A sample can't show what forgotten code believes. We take descriptors 1 and 2, and any slot that has held a log for writing, for the rest of that process's life. That errs toward a finding: a program that really is done with its log's number is reported too, and the search then shows whether any harm came of it.
- **Which files are data, and which are logs?** The operator says, by `--data` and `--log`. Nothing is guessed from a name.
- **What if a data file is already in the slot when we first look?** No sample has the old occupant, so it can't be a finding as the spec words one. It's reported as a *suspect*, and searched in the same way.

## Rules that must always hold
1. If a sample saw one of my data files in a slot that's used for messages, I'm told.
2. Log rotation and ordinary reuse never raise an alarm. A log replaced by a fresh file at the same path is rotation.
3. Every finding gives the last sample with the old occupant and the first with the new.
4. Known text is reported wherever it is in an affected file, at its exact byte offset, and nowhere else.
5. The board's files are never altered.
6. What couldn't be seen is never passed off as closed, or as clean.
