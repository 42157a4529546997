# Notes

## Open questions about the spec
- **Which trace format?** SPEC.md names none. The program reads what `strace -f` writes on Linux,
  since that's the trace that splits calls across lines.
- **What makes a leak proven?** Here, the trace has to show both the file being opened and its last
  holder exiting without closing it. A file that's still open when the trace stops, or whose holder
  was killed, might yet have been closed, so it's only a possible leak.

## Rules that must always hold
1. A file stays open until its last copy closes, in whichever process that is, and no longer.
2. A reused handle number never joins two lifetimes.
3. A handle that was opened before the trace began is never reported as a proven leak.
4. A child starts with exactly its parent's handles, and a new program loses exactly those that are
   marked close-on-exec.
5. A call that's split across lines counts once, just as if it had been on one line.
6. Every leak is reported once, under the place where it was opened.
7. Nobody is blamed for keeping a pipe from ending unless they held its other end.
