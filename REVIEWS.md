# Reviews

## 2027-01-07, at bc71b75

I ran the built tool against local servers. On 570 random logs, with late records, restarts, growth and dropped files, I made about 3,400 runs with changing windows, and killed 432 more while a second run shared the folder. Every complete clip matched a separate model, and no saved line was lost. I also tried odd options, ids and times, a replacement at each call of a search, failing and cut-off downloads, links, damaged folders, 640,000 tied records, a clip fed back as a log, and each of README.md's limits.

Unless a case says otherwise, robot r started at 2027-01-01T00:00:00Z, its log is `[0.000] go`, `[1.000] go` and so on to `[2999.000] go`, incident A is its stop at uptime 1000, and the folder begins empty. A plain run has only `--out`.

### Bugs, worst first

**1. After a change of window, a message that quotes a clip's line gets the wrong verdict, either way.** Such a line doesn't begin with `[`, so README.md makes it part of the record above it.

a. After `[1000.000] go`, the log has these lines. Make a plain run. Replace the file, under a new version, with one that lacks the last of them, and run with `--before 5m`.

    [1000.500] report:
    2027-01-01T00:00:05Z [5.000] map loaded
      cause: battery

- Right: "332 records, partial, as the log has lost records that an earlier clip has" and exit 1, since the log has lost a line that a clip of another window has. That's the answer if the middle line is just `map loaded`.
- Got: "332 records, complete; set aside its old clips, as the window has changed" and exit 0, and A.log lacks the cause. The old clip is set aside even if the log doesn't change, though it has no record outside the new window.

b. After `[1010.000] go`, the log has these lines, and it never changes. Make a plain run, and then one with `--before 5m --after 0s`.

    [1010.500] fault report, last event:
    2027-01-01T00:16:39Z [999.000] left wheel stalled

- Right: 301 records, complete, and exit 0, as in an empty folder. Nothing was lost.
- Got: "301 records, partial, as the log has lost records that an earlier clip has", exit 1 and no A.log, and the same on a repeat. If the second run has `--after 5s` instead, it says "kept its clip of another window, as the log doesn't cover this one", though the log does.

**2. Putting a set-aside clip back makes the next run delete the partial one.** The log ends at `[1009.000] go`. Run with `--before 5m --after 0s`. Then make a plain run, which sets that clip aside and saves uptimes 970 to 1009 as A.log.partial. Rename A.log.superseded-1 back to A.log, which overwrites nothing, and make another plain run.
- Right: uptimes 1001 to 1009 stay in some clip, by rule 7 of NOTES.md. The server may no longer have them, and README.md doesn't warn against the renaming.
- Got: "already complete" and exit 0. A.log.partial is deleted without a word, and the only clip ends at 1000.

**3. Many stops of a robot that has many files take minutes.** The log is 100 GB in 10,000 files of 10 MB, with 500 records of 100 bytes a second. There are 100 stops, 6,000 s apart from uptime 1,400,000 on. Make a plain run.
- Right: seconds. The same stops and files take 8 s under 100 robot names, with as much downloaded, and the same log takes 5 s in 10 files.
- Got: 123 s, of which 120 s is the tool's processor time. 25 stops take 8 s and 50 take 28 s. 30 stops with `--before 5m --after 0s` take 59 s.

**4. Widening a window over a late record reports other records where there are none.** `[969.990] late` follows `[970.000] go`. Run with `--max-disorder 50ms`, and then add `--before 5m`.
- Right: "332 records, complete", with A.log alone. README.md says that an earlier clip has records that a later one lacks.
- Got: the line ends "; also kept the earlier clip, which has other records", and there's an A.log.earlier-1, all 61 of whose records are in A.log. A.log itself is right.

### For the owner to decide

I saw each of these. They may be meant, but could hurt a user.

- **Drift beyond `--max-drift` isn't among the limits, and raising the option mends nothing.** The first startup logs up to uptime 1099, and a second is listed at 00:05:00. A plain run gives "61 records, complete". `--max-drift 20m` then says "already complete", though it finds 122 in an empty folder.
- **A corrected restart goes unnoticed.** Make a plain run, and move the restart 100 s later. The clip is "already complete", with none of the right records. Another window then stays partial, "as the log has lost records".
- **A.log is trusted without being read.** Cut to 100 bytes, it's "already complete". So is a one-record clip of `--before 0s --after 0s`, to a plain run, once A.stop.json is deleted.
- **The last line before a power cut is dropped without a word.** If `[1000.000] stall` has no newline before the next restart, the clip is complete without it, though it may be the stop itself.
- **Trying a longer window can cost a complete clip its name for good.** With the log ending at 1099, make a plain run and then one with `--after 5m`. Once that log is gone, plain runs exit 1, though A.log.partial has their whole window.
- **Two windows in one folder pile up copies.** Alternating plain runs with `--before 5m --after 0s` downloads the clip again and adds a superseded one each time. This bears on the open question in NOTES.md.
- **One bad restart fails all of a robot's incidents,** as when its clock was set back hours before the stop.
- **The accepted limits are as README.md gives them.** An unlisted restart, an unseen late record, a hole (41 records of 61) and a restart still to come (61 of 72) each give "complete". The hole does so even if another incident's clip in the folder has the lost records. Longer windows meet more stray timestamps: `[0.5] x` after uptime 800 lets a plain run pass, and fails `--before 5m`.

## 2027-01-08, at ace54e4

I looked where the review above didn't, with the built tool and local servers: slow and hanging servers, rotation by renaming, a file that's edited while it grows, a folder that's moved during a run, logs in other formats, very long records, restart loops, and the longest window. The cases have the same defaults as above. I didn't try that review's four bugs again, and the code hasn't changed since.

I found no fault with HTTPS, URLs that have a path or a query, odd file names, chunked and gzipped answers, `Retry-After`, odd but valid JSON, CRLF and binary records, signals, or huge values of `--max-drift` and `--max-disorder`. 176 kills and full disks, at each rename, sync and deletion of a correction or a change of window, lost no record. A clip arrives at 10 kbit/s. Nine runs that cut, widened, narrowed or compared a clip of about two hours took at most 19 s and 4.2 GB, which is about what README.md says.

### Bugs, worst first

**5. A live file that's seen to shrink isn't discarded, and a complete clip gets a spliced record.** The log has `[5.000] pin=1234` in place of `[5.000] go`, and A's stop is at uptime 960. The file keeps one version throughout, and each download gives its size in `Content-Range`. During a plain run:

1. The first manifest lists 40,896 bytes.
2. The log gains `[3000.000] go`, so the first four downloads say 40,910.
3. `pin=1234` is replaced by `go`, so the later downloads and the last manifest say 40,904.

- Right: the search starts again, and A.log has uptimes 930 to 990, unchanged. The server should have changed the version, but NOTES.md says that a file that's seen to shrink, in a manifest or a download, counts as replaced even so. See also its rules 2 and 4. Without step 2, the answer is right.
- Got: "61 records, complete" and exit 0. A.log has `[953.000]3.000] go`, which neither version of the file has. With `pin=1` instead, A fails, as the timestamps "go backward" by 1099 s.

**6. If the folder is moved during a run, a clip can be saved under another stop.** The server takes 0.5 s over each call. Start a plain run. After 2 s, rename `clips` to `clips.old`, correct A's stop to uptime 2000, and start a second plain run into `clips`. When the first run ends, stop the second with Ctrl-C. Then make a third.
- Right: A.log has uptimes 1970 to 2030, by rule 8 of NOTES.md. No clip or `A.stop.json` was edited by hand.
- Got: "already complete" and exit 0, and A.log has 970 to 1030. If the second run isn't stopped, it and the third say "partial, as the log has lost records that an earlier clip has", though the log never changed.

**7. `--max-probe` gives up on bytes that do hold a timestamp.** Each record has 600 `x`s in place of `go`, so no line is over 612 bytes. Run with `--max-probe 1000`.
- Right: "61 records, complete". `--help` says that it gives up if that many bytes hold no timestamp, and any 1,000 bytes of this log hold one.
- Got: "a probe read as much as --max-probe allows, and found no timestamp", exit 1 and no clip. It works with 1300.

### For the owner to decide

I saw each of these. They may be meant, but could hurt a user.

- **Rotation by renaming throws away every download, so a long clip may never arrive.** The files are named as in README.md, and a rotation makes `robot.log` into `robot.log.1`, and so on, each keeping its bytes and version. With files of 10 MB, 500 records of 100 bytes a second, and a rotation for each 5 MB downloaded, as at 200 kbit/s, `--before 5m --after 0s` downloads 25 MB and fails with "the files of r don't match its manifest". With names that stay, it's complete after 15 MB.
- **A stretch of log that can't be read gives "0 records, complete" and exit 0.** That happens if the stop is in a small rotated file that's listed gzipped between two plain ones, or in a middle startup whose lines begin like `<6>[1000.000]`. Once the server has unzipped the file, the empty clip is "already complete".
- **A rotated file whose end reaches the server after a run leaves a wrong clip.** File f has uptimes 0 to 989, g begins at 1010, and f later gains the rest. The clip is complete with 41 records of 61, and stays so, though nothing was lost. If f ended in the middle of a line and the clip was partial, all 61 are later called partial, "as the log has lost records".
- **Drift isn't corrected, however far it's below `--max-drift`.** If the robot's uptime is 40 s fast, as after nine days at 50 ppm, the stall is logged at 1040, and a plain clip is complete without it. README.md only asks that no clock drifts by more than `--max-drift`.
- **Each call has two minutes, even while bytes are arriving.** A clip of 600 KB fails after 11 minutes at 8 kbit/s. An unzipped manifest of 10,000 files fails after 8 minutes at 32 kbit/s. No option changes the limit, and the message says "10 s by default". A log server that hangs costs an incident 8 minutes.
- **Some logs cost far more than 70 KB of probes.** A record of 3 MB at uptime 2500 makes A download 3 MB, and one of 9 MB fails A after 4.8 MB. A robot that restarts every 5 s takes 454 calls and 970 KB for a clip of one record. The manifest is fetched in full for each incident: 20 overlapping stops of a robot with 5,000 files and restarts take 72 KB of log and 15.5 MB of unzipped manifests.
- **A longer window downloads the saved records again.** With `--after 1h`, going from `--before 59m` to `1h` in one folder downloads 360 MB to add 3 MB. The ticket says that a longer window "downloads little more than the records that it adds", which only holds between runs into empty folders.
- **A smaller `--max-drift` is blamed on the log.** The first startup logs up to uptime 1099, and a second is listed at 00:00:30. After a run with `--max-drift 20m`, one with only `--before 1m` says that "the log has lost records", and the complete clip becomes A.log.earlier-1.
- **One Latin-1 byte or `NaN` in any entry stops every incident,** with exit 2, even in a field that isn't used. And no redirect is followed, even on the same server.
