# Notes

## Rules that must always hold
These hold within the limits that README.md lists, which the owner has accepted.

1. If no record is later than `--max-disorder` allows, a complete clip has every record in its window, including all ties at the edges, and no other, whatever old files were dropped and whatever the robot logs next.
2. No record is cut in half.
3. No record is assigned to the wrong startup.
4. If a file is replaced during a search, nothing that was read from it earlier goes into the clip.
5. A clip that may be missing records never looks complete.
6. The slow connection isn't wasted: a large log is probed and not downloaded, and clips that overlap share their downloads.
7. Running again, with any window or `--max-disorder`, never loses a record that an earlier run saved, even in a clip that the user has put back, and saves any new ones that it finds.
8. A run never calls a clip complete if it was cut for another robot, time or window, even after a run was killed at any point.
9. A new clip is never called complete while another of the same stop, not superseded, has a record that it lacks.
10. A run never calls a clip complete unless it was cut with that run's `--max-disorder` or more, even after a run was killed at any point.
11. A run changes only the folder that it began with.

## Other rules
- `--before` and `--after` can each be from 0s to 1h, and the window includes both of its ends.
- The log goes past a window's start if the first restart is before the window, and each startup that begins where the log does and could reach the window has a record, other than its first line, more than `--max-disorder` before it. It goes past the end if the newest restart is after the window, or a record since that restart is more than `--max-disorder` after it.
- A gzipped file could hold part of the window unless its startup can't reach the window, even with `--max-drift`, or has a record before the file that's more than `--max-disorder` after the window, or one after the file that's more than that before it. The next file's first line counts as a record for this, unless it's later than is allowed.
- If the log goes past both ends of the window, such a file fails the incident and its clips stay, even if a saved clip would have made the new one partial.
- An incident that fails for a log that can't be read gets one line, with each such file and then its startup.
- A record is late by the amount that its timestamp is below the highest one before it in its startup, in any file. The oldest file's first line is compared with nothing.
- Of the records that a search saw to be too late, the earliest in the log is reported, and is measured against the highest timestamp that the search saw before it.
- A line that has no newline when its startup ends, as after a power cut, is in no clip. The whole lines before it are kept.
- Lines before a startup's first timestamp have no time, and are in no clip.
- Bytes before the first listed restart are in no clip, and the log doesn't go past a window's start if they could have drifted into it.
- Times are compared to the microsecond, and finer digits are dropped.
- A clip keeps the log's order, even where records are late, or drift makes two startups' times overlap.
- A window in which the robot was off gives an empty clip.
- A partial clip stays as it is if a later partial one would only be a part of it. The line is then "kept the earlier partial clip", even if the log goes past both ends of the window.
- A new clip has a saved record if one of its own has the same time and first line, and all of its other lines, in order. Records that share a time and a first line are matched one to one, in order.
- A line of a message that looks like a clip's line is part of the record above it. But when a clip's text isn't on record in `ID.stop.json`, such lines are taken for records, in it and in any clip that it's compared with. Two clips that have the same text are read the same way, as the later one was.
- A complete clip that was cut with less than the run's `--max-disorder` is searched for again. One with none on record was cut with 0s.
- That clip and its `--max-disorder` stay if the search fails, or if the new clip can't be called complete and has no record or line that it lacks. A new clip can't be called complete if it lacks a record of that clip or an earlier one, even where the log goes past both ends of the window.
- Otherwise that clip counts as the partial one. If it differs from the new clip, a run that's killed or can't save may leave it as `ID.log.partial`, for a later run to complete.
- A file that's seen to shrink counts as replaced, even if its version is the same. That's when a manifest or a download gives less than the last manifest did, or a download gives less than an earlier one of the run. A manifest that gives less than a download may only be lagging, and doesn't count.
- A search starts again if a restart is added, or if any file but the newest grows. It keeps its downloads.
- An incident fails, with no clip, if its files change during five searches in a row. One incident's failure doesn't stop the others.
- A manifest whose restarts are out of order, by time or by position, fails that robot's incidents.
- Entries share an id even if it's in another letter case, or codes its accents another way. But an id on the command line only names the entries that spell it exactly so.
- An entry whose id isn't text has no id. It's reported by its place in the list, counting from 1, and can't be named.
- A second run on the same folder waits for the first.
- A run whose folder is moved finishes in it, under its new name.
- Clips with no stop on record count as cut for the incident as the next run finds it listed, even if that run names only other incidents.
- A changed incident's clips are set aside in the order complete, partial, earlier. Its line says so even if its search then fails, but not if it had no clips.
- An incident whose `ID.stop.json` is damaged fails, and its clips are left alone.
- A complete clip that was cut for another window, longer or shorter, is searched for again, and stays or counts as the partial one as it would for `--max-disorder`. So a longer one isn't "already complete". Clips with no window on record were cut for 30s each way.
- If it stays because the new clip can't be called complete, the line is "kept its clip of another window, as the log doesn't cover this one", and the run exits 1.
- Before a clip of a new window is saved, each of the incident's clips that has a record outside that window is set aside as superseded. The line then ends with "; set aside its old clips, as the window has changed".
- A partial clip of another window stays as it is if the new clip is only a part of it, and lacks some of what it has in the new window.
- Clips that were set aside for a window still show what the log has lost: a new clip of the same stop is partial if it lacks a record that they have in its window. That ends when they're deleted, or the incident is corrected.
