# Notes

## Rules that must always hold
These hold within the limits that README.md lists, which the owner has accepted.

1. If no record is later than `--max-disorder` allows, a complete clip has every record in its window, including all ties at the edges, and no other, whatever old files were dropped and whatever the robot logs next.
2. No record is cut in half.
3. No record is assigned to the wrong startup.
4. If a file is replaced during a search, nothing that was read from it earlier goes into the clip.
5. A clip that may be missing records never looks complete.
6. The slow connection isn't wasted: a large log is probed and not downloaded, and clips that overlap share their downloads.
7. Running again, with any window or `--max-disorder`, never loses a record that an earlier run saved, even in a clip that the user has put back, and saves any new ones that it finds.
8. A run never calls a clip complete if it was cut for another robot, time or window, even after a run was killed at any point.
9. A new clip is never called complete while another of the same stop, not superseded, has a record that it lacks.
10. A run never calls a clip complete unless it was cut with that run's `--max-disorder` or more, even after a run was killed at any point.
11. A run changes only the folder that it began with.

## Other rules

### The list of incidents
- An entry fails alone, and its files are left alone, if it can't be read, or its id has a slash or a NUL, or it shares its id with another, even in another letter case or coding of accents. One whose id isn't text is reported by its place in the list, counting from 1.
- An id on the command line only names the entries that spell it exactly so. No other entry is then reported or affects the exit code.

### What a clip has
- A clip has the records whose own times are in its window, compared to the microsecond with finer digits dropped. It keeps the log's order, even where records are late or startups overlap, and is empty if the robot was off.
- Bytes before the first listed restart, lines before a startup's first timestamp, and a line that has no newline when its startup ends are in no clip.
- The log goes past a window's start if the first restart is before the window, no bytes before that restart could have drifted into it, and each startup that begins where the log does and could reach the window has a record, other than its first line, more than `--max-disorder` before it. It goes past the end if the newest restart is after the window, or a record since that restart is more than `--max-disorder` after it.

### When an incident fails
- Lateness is measured across a startup's files, and the oldest file's first line is compared with nothing. Of the records that a search saw to be too late, the earliest in the log is reported, with its file, its byte offset there from 0, and how far it's below the highest timestamp that the search saw before it.
- A gzipped file could hold part of the window unless its startup can't reach the window, even with `--max-drift`, or has a record before the file that's more than `--max-disorder` after the window, or one after the file that's more than that before it. The next file's first line counts as a record for this, unless it's later than is allowed.
- Such a file only fails an incident if the log goes past both ends of the window, and so does the last startup that began at or before the stop, if it has a whole line but no record. The incident's clips then stay, even if one of them would have made the new clip partial. Its one line gives each such file, and then that startup's restart.
- A search starts again if a file is replaced, a restart is added, or any file but the newest grows, and keeps the downloads of the files that weren't replaced. The incident fails after five such searches in a row.
- A file counts as replaced, whatever its version, if a manifest or a download gives a smaller size than the last manifest did, or a download gives less than an earlier one of the run. A manifest that gives less than a download may only be lagging, and doesn't count.
- An incident fails, and its clips stay, if `ID.stop.json` is damaged, or if `ID.log` lacks a record or a line that `ID.log.partial` has. Otherwise a partial clip beside a complete one is deleted. A corrected incident's clips are set aside before they're compared.

### Saved clips
- A new clip has a saved record if one of its own has the same time and first line, and all of its other lines, in order. Records that share a time and a first line are matched one to one, in order.
- A line of a message that looks like a clip's line is part of the record above it. But if `ID.stop.json` has no note of a clip's text, such lines are taken for records, in it and in any clip that it's compared with. Two clips that have the same text are read as the later one was.
- A partial clip is replaced by one that has all of it as one run of lines, and otherwise becomes an earlier clip. But it stays if the new clip is only a part of it, and lacks some of what it has in the new clip's window. The line is then "kept the earlier partial clip", even if the log goes past both ends.
- If a complete clip stays because the new one can't be called complete, the line is "kept its clip of another window, as the log doesn't cover this one" for a new window, and otherwise "kept its clip, which can't be checked with this --max-disorder". If it's to be replaced by a different one, a run that's killed or can't save may leave the old one as `ID.log.partial`, for a later run to complete.
- Clips are set aside in the order complete, partial, earlier, and the incident's line says so if there were any. For a correction, it does even if the search then fails, and the old windows' clips play no further part. For a new window, they're only set aside when the new clip is about to be saved.
- Clips with no `ID.stop.json` count as cut for the incident as the next run finds it listed, even if that run names only others. If no window or `--max-disorder` is noted, they were cut for 30s each way, with 0s.
- A second run on the same folder waits for the first, and a run whose folder is moved finishes in it under its new name.
