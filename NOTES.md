# Notes

## Rules that must always hold
1. A defect is never called gone in a stretch that the crawler didn't cover. That includes one where the camera missed two or more joints in a row, but for the limits that README.md gives.
2. Landmarks are matched in order.
3. Each old defect matches at most one new one, and each new one at most one old one.
4. A whole line about a crack that may be severe gets an alert, whatever comments, stray bytes or other faults it has, and never waits for the archive or the log.
5. No observation is lost or counted twice, however uploads are cut, repeated or reordered, and whenever the worker is stopped. A survey that's rebuilt ends up with every observation that the inbox has for its run, whether or not the worker was restarted.
6. Every defect, old or new, is in the report, and the worsening ones come first.
7. Every finding of every report that the worklist reads is in exactly one row, no row has two from one report, and worse cracks come first.
8. The worklist calls a crack gone only if a run that covered it did, no joined run matched it, and none of its tunnel's runs is waiting.
9. `--by-grade` changes only the order. The header, the rows, the waiting runs and the exit code are the same as without it.
10. With `--by-grade`, no crack that may still be there is listed after one that's gone.

## Other rules
- A tunnel's or a run's name is 1 to 64 letters, digits, hyphens or underscores. Distances and `seq` go up to a billion, and a reading may be negative.
- A cable is taken to be within 3 m plus 2% of its reading. On a worse one, a crack that the crawler saw can be called gone if the alignment is also out by more than that.
- Cracks are the only defects. One that's worse but not severe comes first in its report, and gets no alert.
- The inbox is polled five times a second. Subfolders and links in it are ignored.
- A line is whole if it's JSON but for stray bytes, NaN, Infinity, comments or trailing commas. One with worse syntax gets no alert, and nor does one whose last brace is in a `//` comment. A stray byte is any that isn't printable ASCII, and is ignored wherever it falls, even in `type` or `grade`.
- A line may be of any length, and takes twice its size in memory. If it can't be read it takes four times, or about seven if it gets an alert. An object of over 1 GiB can't be parsed, and gets no alert.
- A line that can't be read stays out of the survey. That's logged once its file has been still for 5 s, and doesn't change the exit code.
- Any whole observations inside such a line are still taken, and any whole cracks that may be severe are alerted, as when a line breaks off and is sent again onto the same file. The line is logged all the same. One that's followed by a comma or a closing bracket is part of something else and isn't taken, and nor is one whose own objects are over 16 deep, unless it's the line's first.
- An object that's quoted in a whole one's comment isn't taken. In any other comment it is, since it may be a line that was sent after a break. So a severe crack that's quoted after a line's last brace gets an alert. Where a line can be read in two ways, as when a comment has `{` and then `/*`, it gets an alert if either may be severe, and sometimes two.
- So that no line can hold up the alerts, its comments are followed only until it's been gone over 64 times. An object with a comment can then be missed, but only after dozens of others on the same line have each left a comment open.
- A crack that can't be read is mild only if every `grade` that it has is exactly 1, 2 or 3, however that number is written. It's a crack if any `type` says so. Two such texts are the same only if their bytes are, even ones that aren't UTF-8.
- An observation has to arrive in one piece at least once. Halves that are in different files aren't joined.
- A run's new observations are saved, and so reported, only once their alerts are, and those for all of their upload's cracks that can't be read. Until then they wait in the inbox.
- An alert that's deleted is raised again if its upload is read again, as it is at each start.
- Both versions of a disputed observation are kept, reported and, if severe, alerted.
- Between two matched landmarks, a difference of up to 10 cm plus 2% is taken for stretch, and spread evenly. A larger one is a slip, and a crack is then measured from the nearer landmark. Past the last match, stretch isn't corrected, so a crack far beyond it may be matched to its neighbour. A new crack near an end may be placed just outside the tunnel.
- Two cracks match if they're within 30 cm once aligned, and within an hour on the clock face. Where the cable slipped or there's no landmark ahead, the distance allowed is wider. The most alike are matched first, and a sighting is only compared with the 64 nearest old cracks on each side.
- An old crack with no match is unseen, and not gone, if any crack was seen on the same part of the wall within the cable's whole error of it, going by either the alignment or the cable's own reading.
- A run is poorly aligned if under half of its joints or of its side pipes were matched, or if it reported a far manhole that wasn't. It also is if its matched joints and side pipes number under half of the known ones that it passed with a clear view.
- A `manhole` is taken for the far one only if its reading is within the cable's error of the tunnel's length.
- If a run carries on after `abandoned` or `manhole`, the way to its next observation isn't covered.
- Where two or more known landmarks in a row weren't matched, or the cable ran past two joints that the crawler didn't report, the camera is taken to have failed. Nothing is covered between the matched ones on either side, or within the cable's error of their readings. That's so even if a new lining hid them, or it was only a slip of two pipes. The cable's run is measured from the landmarks at both of its ends, and may be 25 cm plus 2% longer than it reads, since each reading may be 10 cm out. A run that seems to reach the far end after its last joint, with no `manhole`, is treated the same from that joint on.
- A section runs from one matched side pipe or manhole to the next, or to the last matched joint. If the crawler reported at least two joints fewer than it has, and the alignment puts a missing one at a slip, nothing is covered in it or within the cable's error of it. That's so even if they were passed while the view was lost.
- The end that the crew named is confirmed if two more side pipes match from it than from the other end, or if the joints that match number at least four more than twice the other end's. One more side pipe is enough if a crawler from the other end would have covered a known one that has no match, apart from the rule about sections. Otherwise, unless the other end is confirmed and so the run is `wrong_end`, the report warns of `end_unconfirmed`, and a stretch is covered, or a crack gone, only if it is from both ends. The other findings follow the named end.
- A tunnel with even joints and no side pipes looks the same from both ends, so its runs are never `wrong_end`, and warn of `end_unconfirmed` if they fit at all.
- A crack is new if the previous survey doesn't list it, whatever that survey covered.
- Within a status, findings are in order of grade, highest first, and then of distance.
- With no earlier survey, a report's distances are the cable's, from the end that `measured_from` names. A wrong `--archive` that answers 404 gives such reports too. To have a report made again, delete it and restart the worker.
- At most four surveys are fetched at once. A failed fetch is tried again after 30 s, for as long as it takes, and an answer of over 128 MiB counts as failed.
- `--once` reports incomplete runs without waiting, and tries everything just once.
- To take back a wrong line, stop the worker, correct the upload and delete the run's survey, with all of its uploads in the inbox. Its report is then made again. A report with no `survey_sha256` is made again only if the number of observations changes.
- Saved reports aren't made again when the rules change. So an older one may hold a `gone` that would now be `unseen`, or lack `wrong_end`, and the worklist takes it as it stands.
- The archive is only read. Someone else files new surveys in it.
- A damaged file in surveys/ is left alone and logged. Delete it to have it rebuilt from the inbox, which takes under 15 s for a small one and needs no restart once the worker has logged the damage.
- Any other survey that's deleted is made again when one of its run's uploads is next read, as when one arrives or changes, or the worker starts. The others are then read again too, one at a time, so a short `--patience` can give an `incomplete` report meanwhile.
- Only one worker can use an out folder at a time.

### The worklist
- `--worklist` prints one CSV of the saved reports. It changes nothing, takes no lock and ignores the worker's other options. A run dated before `--since` counts for nothing: it can't be waiting, and a crack that only it matched may be called gone.
- A tunnel's reports with the same `compared_with` are joined, in order of their runs' names, `DATE.RUN.ENTRY`, compared by bytes. Two cracks are on the same wall if their clocks are within an hour, or either has none.
- Old cracks with the same `id`, `cm`, `clock` and `previous_grade` share a row, whose status is the first of `worse`, `no_worse`, `gone` and `unseen` that any run gives it. But `gone` becomes `unseen` if a report that calls it `unseen` has a finding with a `seq` within 5 m, on the same wall.
- Twins, which are old cracks that one report lists with all of those details the same, are paired across runs in the order listed.
- A `gone` outside its own report's `covered`, which the worker never writes, counts as `unseen`.
- A `new` crack joins an earlier run's `new` row within 30 cm, on the same wall. The nearest pairs go first, and ties go to the row made first and then the crack listed first. A row keeps its first crack's `cm` and `clock`. One in a `disputed`, `poorly_aligned` or `no_earlier_survey` report never shares a row.
- A run is waiting if its survey's latest version has no report, or either file is damaged. Each is named on standard error, its report is still listed if it can be read, its tunnel's `gone` rows become `unseen`, and the exit code is 1. A report whose survey was deleted is used as it stands.
- A file counts as damaged if it can't be read, or holds another run than its name says. One whose name isn't `TUNNEL.DATE.RUN.ENTRY.json` is ignored.
- Rows go by status as in reports, then by grade or else previous grade, highest first, and then by tunnel, `cm` and the row's text. Only a field with a comma, a quote or a line break is quoted.
- With `--by-grade`, `worse` rows come first (rule 7), even before others of a higher grade, and rows printed as `gone` last. Each of those groups, and the rest between them, goes by grade or else previous grade, highest first, and then in the usual order. A row with neither grade, which the worker never writes, ends its group.
- A missing reports/ or surveys/ counts as empty. If one of them or the out folder can't be listed, or `--since` is bad, or it or `--by-grade` comes without `--worklist`, the exit code is 2 and there's no CSV. It's also 2 if standard output can't be written.
