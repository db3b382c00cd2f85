# Who Took Descriptor Two
`fdtwo` follows what each numbered descriptor holds over a process's life, and catches a data file landing in a slot that's still used for messages. It runs on Linux.
