# Reviews

## 2027-01-07, at bc71b75

I ran the built tool against local servers. On 570 random logs, with late records, restarts, growth and dropped files, I made about 3,400 runs with changing windows, and killed 432 more while a second run shared the folder. Every complete clip matched a separate model, and no saved line was lost. I also tried odd options, ids and times, a replacement at each call of a search, failing and cut-off downloads, links, damaged folders, 640,000 tied records, a clip fed back as a log, and each of README.md's limits.

Unless a case says otherwise, robot r started at 2027-01-01T00:00:00Z, its log is `[0.000] go`, `[1.000] go` and so on to `[2999.000] go`, incident A is its stop at uptime 1000, and the folder begins empty. A plain run has only `--out`.

### Bugs, worst first

**1. After a change of window, a message that quotes a clip's line gets the wrong verdict, either way.** Such a line doesn't begin with `[`, so README.md makes it part of the record above it.

a. After `[1000.000] go`, the log has these lines. Make a plain run. Replace the file, under a new version, with one that lacks the last of them, and run with `--before 5m`.

    [1000.500] report:
    2027-01-01T00:00:05Z [5.000] map loaded
      cause: battery

- Right: "332 records, partial, as the log has lost records that an earlier clip has" and exit 1, since the log has lost a line that a clip of another window has. That's the answer if the middle line is just `map loaded`.
- Got: "332 records, complete; set aside its old clips, as the window has changed" and exit 0, and A.log lacks the cause. The old clip is set aside even if the log doesn't change, though it has no record outside the new window.

b. After `[1010.000] go`, the log has these lines, and it never changes. Make a plain run, and then one with `--before 5m --after 0s`.

    [1010.500] fault report, last event:
    2027-01-01T00:16:39Z [999.000] left wheel stalled

- Right: 301 records, complete, and exit 0, as in an empty folder. Nothing was lost.
- Got: "301 records, partial, as the log has lost records that an earlier clip has", exit 1 and no A.log, and the same on a repeat. If the second run has `--after 5s` instead, it says "kept its clip of another window, as the log doesn't cover this one", though the log does.

**2. Putting a set-aside clip back makes the next run delete the partial one.** The log ends at `[1009.000] go`. Run with `--before 5m --after 0s`. Then make a plain run, which sets that clip aside and saves uptimes 970 to 1009 as A.log.partial. Rename A.log.superseded-1 back to A.log, which overwrites nothing, and make another plain run.
- Right: uptimes 1001 to 1009 stay in some clip, by rule 7 of NOTES.md. The server may no longer have them, and README.md doesn't warn against the renaming.
- Got: "already complete" and exit 0. A.log.partial is deleted without a word, and the only clip ends at 1000.

**3. Many stops of a robot that has many files take minutes.** The log is 100 GB in 10,000 files of 10 MB, with 500 records of 100 bytes a second. There are 100 stops, 6,000 s apart from uptime 1,400,000 on. Make a plain run.
- Right: seconds. The same stops and files take 8 s under 100 robot names, with as much downloaded, and the same log takes 5 s in 10 files.
- Got: 123 s, of which 120 s is the tool's processor time. 25 stops take 8 s and 50 take 28 s. 30 stops with `--before 5m --after 0s` take 59 s.

**4. Widening a window over a late record reports other records where there are none.** `[969.990] late` follows `[970.000] go`. Run with `--max-disorder 50ms`, and then add `--before 5m`.
- Right: "332 records, complete", with A.log alone. README.md says that an earlier clip has records that a later one lacks.
- Got: the line ends "; also kept the earlier clip, which has other records", and there's an A.log.earlier-1, all 61 of whose records are in A.log. A.log itself is right.

### For the owner to decide

I saw each of these. They may be meant, but could hurt a user.

- **Drift beyond `--max-drift` isn't among the limits, and raising the option mends nothing.** The first startup logs up to uptime 1099, and a second is listed at 00:05:00. A plain run gives "61 records, complete". `--max-drift 20m` then says "already complete", though it finds 122 in an empty folder.
- **A corrected restart goes unnoticed.** Make a plain run, and move the restart 100 s later. The clip is "already complete", with none of the right records. Another window then stays partial, "as the log has lost records".
- **A.log is trusted without being read.** Cut to 100 bytes, it's "already complete". So is a one-record clip of `--before 0s --after 0s`, to a plain run, once A.stop.json is deleted.
- **The last line before a power cut is dropped without a word.** If `[1000.000] stall` has no newline before the next restart, the clip is complete without it, though it may be the stop itself.
- **Trying a longer window can cost a complete clip its name for good.** With the log ending at 1099, make a plain run and then one with `--after 5m`. Once that log is gone, plain runs exit 1, though A.log.partial has their whole window.
- **Two windows in one folder pile up copies.** Alternating plain runs with `--before 5m --after 0s` downloads the clip again and adds a superseded one each time. This bears on the open question in NOTES.md.
- **One bad restart fails all of a robot's incidents,** as when its clock was set back hours before the stop.
- **The accepted limits are as README.md gives them.** An unlisted restart, an unseen late record, a hole (41 records of 61) and a restart still to come (61 of 72) each give "complete". The hole does so even if another incident's clip in the folder has the lost records. Longer windows meet more stray timestamps: `[0.5] x` after uptime 800 lets a plain run pass, and fails `--before 5m`.
