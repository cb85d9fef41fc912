# Notes

## Rules that must always hold
1. A defect is never called gone in a stretch that the crawler didn't cover. That includes one where the camera missed two or more joints in a row, but for the limits that README.md gives.
2. Landmarks are matched in order.
3. Each old defect matches at most one new one, and each new one at most one old one.
4. A whole line about a crack that may be severe gets an alert, whatever comments, stray bytes or other faults it has, and never waits for the archive or the log.
5. No observation is lost or counted twice, however uploads are cut, repeated or reordered, and whenever the worker is stopped. A survey that's rebuilt ends up with every observation that the inbox has for its run, whether or not the worker was restarted.
6. Every defect, old or new, is in the report, and the worsening ones come first.
7. Every finding of every report that the worklist reads is in exactly one row, no row has two from one report, and worse cracks come first.
8. The worklist calls a crack gone only if a run that covered it did, no joined run matched it, and none of its tunnel's runs is waiting.
9. `--by-grade` changes only the order of the rows, and lists no crack that may still be there after one that's gone.

## Other rules

### Uploads
- A tunnel's or a run's name is 1 to 64 letters, digits, hyphens or underscores. Distances and `seq` go up to a billion, a reading may be negative, and a line may be of any length.
- The inbox is polled five times a second.
- A line that can't be read stays out of the survey. That's logged once its file has been still for 5 s, and doesn't change the exit code.
- Any whole objects inside such a line are still taken, as observations or for alerts, and the line is logged all the same. One that's followed by a comma or a closing bracket is part of something else, and isn't taken.
- An object is whole if it's JSON but for stray bytes, NaN, Infinity, comments or trailing commas inside it. A stray byte is any that isn't printable ASCII, and is ignored wherever it falls, even in `type` or `grade`.
- An object that's quoted in a whole one's comment isn't taken. In any other comment it is, even after the line's last brace, since it may be a line that was sent after a break. Where a line can be read in two ways, as when a comment has `{` and then `/*`, it gets an alert if either may be severe, and sometimes two.
- A line's comments are followed only until it's been gone over 64 times, so that no line can hold up the alerts.

### Alerts
- Cracks are the only defects. One that's worse but not severe gets no alert.
- An object that can't be read is a crack if any `type` says so, and is mild only if it has a `grade` and every one is exactly 1, 2 or 3, however that number is written.
- Each such text gets one alert, which names the upload that it first came in. Two texts are the same only if their bytes are, even ones that aren't UTF-8. A corrected line gets its ordinary alert too.
- A run's new observations are saved, and so reported, only once their alerts are, and those for all of their upload's cracks that can't be read. Until then they wait in the inbox.
- An alert that's deleted is raised again if its upload is read again, as it is at each start.

### Surveys and reports
- Both versions of a disputed observation are kept, reported and, if severe, alerted.
- A damaged survey is left alone and logged. A sound one that's deleted is made again only when one of its run's uploads is next read, as when one arrives or changes, or the worker starts. The others are then read again too, one at a time, so a short `--patience` can give an `incomplete` report meanwhile.
- A report's `survey_sha256` says which version of its survey it's of. A report that has none is out of date only if the number of observations has changed.
- Only one worker can use an out folder at a time.
- The archive is only read, and someone else files new surveys in it. At most four are fetched at once, and a failed fetch is tried again after 30 s, for as long as it takes.
- `--once` reports incomplete runs without waiting, tries everything just once, and doesn't exit until its log is written.
- No work waits for the log to be read, and a reader that keeps taking lines loses none, however slow it is.
- Within a status, findings are in order of grade, highest first, and then of distance.
- With no earlier survey, a report's distances are the cable's, from the end that `measured_from` names.

### Matching cracks
- Between two matched landmarks, a difference of up to 10 cm plus 2% is taken for stretch, and spread evenly. A larger one is a slip, and a crack is then measured from the nearer landmark. A new crack near an end may be placed just outside the tunnel.
- Two cracks are on the same part of the wall if their clock positions are within an hour, or either has none.
- Two cracks match if they're within 30 cm once aligned, on the same part of the wall. Where the cable slipped or there's no landmark ahead, the distance allowed is wider. The most alike are matched first, and a sighting is only compared with the 64 nearest old cracks on each side.
- An old crack with no match is unseen, and not gone, if any crack was seen on the same part of the wall within the cable's whole error of it, going by either the alignment or the cable's own reading.
- A crack is new if the previous survey doesn't list it, whatever that survey covered.

### What's covered
- A `manhole` is taken for the far one only if its reading is within the cable's error of the tunnel's length.
- If a run carries on after `abandoned` or `manhole`, the way to its next observation isn't covered.
- Where two or more known landmarks in a row weren't matched, or the cable ran past two joints that the crawler didn't report, the camera is taken to have failed. Nothing is covered between the matched ones on either side, or within the cable's error of their readings. That's so even if a new lining hid them, or it was only a slip of two pipes. The cable's run is measured from the landmarks at both of its ends, and may be 25 cm plus 2% longer than it reads. A run that seems to reach the far end after its last joint, with no `manhole`, is treated the same from that joint on.
- A section runs from one matched side pipe or manhole to the next, or to the last matched joint. If the crawler reported at least two joints fewer than it has, and the alignment puts a missing one at a slip, nothing is covered in it or within the cable's error of it. That's so even if they were passed while the view was lost.

### Warnings
- A run is poorly aligned if under half of its joints or of its side pipes were matched, or if it reported a far manhole that wasn't. It also is if its matched joints and side pipes number under half of the known ones that it passed with a clear view.
- An end is confirmed if the run isn't poorly aligned from it, and either two more side pipes match from it than from the other end, or the joints that match number at least four more than twice the other end's. One more side pipe is enough if a crawler from the other end would have covered a known one that has no match, apart from the rule about sections. So neither end is ever confirmed in a tunnel with even joints and no side pipes.
- A run that isn't disputed is `wrong_end` if only the other end is confirmed, and then has neither `poorly_aligned` nor `end_unconfirmed`. Its file names, its alerts and its report's `survey` keep the end that the crew named.
- A run that isn't disputed or poorly aligned is `end_unconfirmed` if neither end is confirmed. A stretch is then covered only if it is from both ends, and the findings that aren't `gone` follow the named end.

### The worklist
- `--worklist` takes no lock, and ignores the worker's other options. `--since` and `--by-grade` are refused without it.
- A run that's dated before `--since` can't be waiting, and nor can one whose uploads aren't in a survey yet. A report whose survey was deleted is used as it stands.
- A file counts as damaged if it can't be read, or holds another run than its name says. One whose name isn't `TUNNEL.DATE.RUN.ENTRY.json` is ignored, and a missing reports/ or surveys/ counts as empty.
- Runs are joined in order of their names, `DATE.RUN.ENTRY`, compared by bytes.
- Old cracks share a row if they have the same `id`, `cm`, `clock` and `previous_grade`. If one report lists several such twins, they're paired across runs in the order listed.
- A `gone` outside its own report's `covered`, which the worker never writes, counts as `unseen`.
- A `new` row keeps its first crack's `cm` and `clock`, and later ones are measured from that. The nearest pairs are joined first, and ties go to the row made first and then the crack listed first. A new crack in a `disputed`, `poorly_aligned` or `no_earlier_survey` report never shares a row.
- A row with no `grade` is ranked by its `previous_grade`, and one with neither, which the worker never writes, ends its group. Rows of one grade go by status, tunnel, `cm` and the row's text. With `--by-grade`, the `worse` rows and those printed as `gone` each keep their usual order.
- Only a field with a comma, a quote or a line break is quoted.
