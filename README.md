# Ring Completion Auditor

Finds ordering bugs in the recorded submissions and completions of an I/O ring.
