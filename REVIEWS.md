# Reviews
Bugs 1 to 4 below have since been fixed, and so has the gap about two readings that are each 8 cm out. The question about `--by-grade` is settled. Bug 5 is still open.

## 2027-01-08, of 6b6b7dc
Three bugs were seen in the built program. No code was changed.

Tried: some 50 odd forms of a severe line, and odd file names and archive addresses and answers. 6,000 runs made from known answers, with stretch, slips and lost views, and 3,000 with the wrong end named. Twelve crews with broken uploads, beside a slow archive and 23 kills, whose reports and alerts matched a clean run's. A survey cut short while in use. A 100 km tunnel with 100,000 findings (9 s), a run in 2,000 pieces (22 s), and the worklist with and without `--by-grade`. No panic was seen.

Below, a run is `"tunnel":"t","date":"2027-01-07","run":"a","entry":"upstream"`, with `seq` from 1 in the order of its readings, unless it says otherwise.

### Bugs, worst first
**1. With short pipes, a crack that the camera never looked at is called gone, with no warning.**
- Archive: `length_cm` 10050, a joint every 100 cm from 100 to 10000, side pipes at 1230 (clock 2), 1720 (3) and 9030 (4), and a grade 4 crack at 5320 (3).
- Run: every landmark at its true distance, up to the joint at 5100. The camera then fails without saying so, and misses the joints at 5200, 5300 and 5400, and the crack. Meanwhile the cable falls 200 cm behind, which is within its limit. So every landmark from 5500 on reads 200 less, ending with `manhole` at 9850.
- Right: `unseen`. SPEC.md says that nothing is gone in a stretch that wasn't covered, and README.md that a failed camera is noticed if it misses three joints "where the cable falls behind at the same time".
- Did: `gone`, with no warnings. `covered` is 0–8226 and 9276–10050, so it leaves out a stretch that was watched, and keeps the one that wasn't.
- It's also `gone` with a slip of 300, with 90 cm pipes (three missed, slip 270), and with 60 cm pipes (four missed, slip 240). With slips of 250 and 280 on the 100 cm pipes, it's rightly `unseen`.

**2. Some whole lines about a grade 5 crack get no alert.** Each upload is this line, with one change:

    {"tunnel":"t","date":"2027-01-07","run":"a","entry":"upstream","seq":1,"cm":100,"type":"crack","grade":5,"clock":3}

- It ends `"clock":3 /* 6" pipe */} // x`. Either comment alone gets an alert.
- It ends `"clock":3 /* 6" pipe */}`, and follows its own first 30 bytes on the same line, as when it's sent again after a break.
- It ends `"clock":3 /* :} */}`.
- It has a stray byte 0x00 inside `crack`, or 0xFF at the end of `crack` or `type`. A 0x00 inside `type` does get an alert.
- Right: an alerts/unreadable file and a `SEVERE` line, by rule 4 of NOTES.md. It and README.md say that a line is whole despite comments and stray bytes.
- Did: no alert, only the usual "can't read 1 of its lines" in the log, and exit code 0.

**3. Deleting a damaged survey, as NOTES.md advises, drops a worse crack from its report until the worker is restarted.**
- Archive: `length_cm` 6000, a joint every 500 cm from 500 to 5500, side pipes at 1200 (clock 2) and 1720 (3), and grade 2 cracks at 800 (3) and 4300 (9).
- Run: every landmark at its true distance, a grade 3 crack at 800 (3), and `manhole`, which makes 15 lines. Start a worker with `--patience 1s` and the first 7 lines in 1.jsonl. After 7 s, cut the saved survey to 50 bytes, and put the other 8 lines in 2.jsonl. Once the damage is logged, delete the survey.
- Right: a report of all 15 observations, with the crack at 800 `worse`. Both uploads are still there, and NOTES.md says "Delete it to have it rebuilt from the inbox", with no word of a restart.
- Did: replaced the report that said `worse` with an `incomplete` one of 8 observations, in which that crack is `unseen`. It was the same 45 s later, and the worklist had no `worse` row and exited with 0. A restart put it right.

### For the owner to decide
Each of these was seen. They look deliberate, or the documents allow them, but they could hurt a user.
- **`--by-grade` doesn't put the highest grade first.** A crack that went from 2 to 3 is listed before a new one of grade 5. TICKET.md says that rows go by grade, and by status only within a grade. This is the open question in NOTES.md.
- **A crack can be gone although an alert for it is out.** In the tunnel of bug 3, one run overlooks the crack at 4300, and another reports it as grade 5 at `"cm":4300.5`. That line can't be read, so it gets an alert but is in no report, and the worklist says `gone` and exits with 0. One run's own report says `gone` too, if the crawler passes the crack, backs up from 5500 and then sends that line. The only warning is `incomplete`.
- **The worklist's 5 m is less than the cable's error beyond 100 m.** In a 400 m tunnel with no landmarks, one run overlooks a crack at 30000, and another sees it at 30850. That one's report says `unseen` and `new`, but the worklist says `gone` and `new`.
- **A tunnel with no landmarks can't show that the camera failed.** A run whose only line is `manhole` covers all 200 m, and a grade 5 crack is `gone`. The only warning is `end_unconfirmed`.
- **A worse crack can be listed as one `new` and one `unseen`, with no warning.** With one slip, 12 of 2,274 worse cracks were `unseen`. None was called gone.
- **Other severe lines get no alert, and are only logged:** one in a UTF-16 file, in a JSON array or spread over several lines, and one with `"type":"Crack"`, `"clock":03` or an unescaped `"C:\video"`. So does one that ends `},`, though the documents also say that trailing commas don't matter.
- **Some uploads are ignored without a word,** severe cracks included: a link, a file in a subfolder, and one named `A.JSONL`.
- **An archive's `id` of `=1+1` is printed as it is,** and a spreadsheet would take it for a formula.

## 2027-01-08, second review, of 0d3762b
Two more bugs were seen in the built program. No code was changed, so the three above are still open.

Tried, where the first review didn't look: 16,100 runs made from known answers, with uneven pipes, readings up to 10 cm out, two missed joints, a crawler that backs up, and slips of over 3 m. An archive that trickles, never ends, redirects or sends a misleading error. Folders that are linked, swapped or removed while in use, damaged and misnamed saved files, and a closed or full log. Extreme dates, names and durations, 80 more forms of a severe line, and a run in 6,000 files (8 s). Alerts took at most 0.21 s while four 200 km tunnels were being compared (78 s). No panic was seen.

Runs are named and numbered as above. "The 60 m tunnel" is that of the first review's bug 3.

### Bugs, worst first
**4. A camera that misses a tunnel's last two joints goes unnoticed if the cable slipped by a pipe earlier. A crack there is called gone, with no warning.**
- Archive: `length_cm` 5100, a joint every 250 cm from 250 to 5000, side pipes at 620 (clock 2) and 1130 (3), and a grade 4 crack at 4870 (3).
- Run: every landmark at its true distance, up to the joint at 3000. The cable then runs 250 cm ahead, so the joints from 3250 to 4500 read 3500 to 4750. The camera then fails without saying so, and misses the joints at 4750 and 5000, and the crack. The run ends with `manhole` at 5350.
- Right: `unseen`. SPEC.md says that nothing is gone in a stretch that wasn't covered, and README.md that a failed camera is noticed "if it misses two joints". Its exception is for a cable that falls behind at the same time, but this one ran ahead, over 12 m earlier.
- Did: `gone`, in the report and the worklist, with no warnings and `covered` 0–5100. With no slip, or one of 245 or 255, it's rightly `unseen`.
- Unlike bug 1, it needs neither short pipes nor a slip during the failure. It was seen in 4 of 4,000 random runs that missed the last two joints, with pipes of 60, 150 and 250 cm, and each had slipped by about a pipe.

**5. The worker adds to a survey that holds another run than its name says, and a worse crack is left out of the worklist.**
- In the 60 m tunnel, run `a` has every landmark, a grade 3 crack at 800 (3) and `manhole`. Run `--once`, and copy or rename its survey to surveys/t.2027-01-07.b.upstream.json, as someone might to correct a run's name. Upload run `b`, with every landmark, a grade 3 crack at 4300 (9) and `manhole`. Run `--once` again.
- Right: the file is left alone and logged, and the exit code is 1. NOTES.md says that of a damaged survey, and the worklist counts such a file as damaged.
- Did: saved both runs' observations in that file, 25 in all, under run `a`'s name. It logged `REPORT t.2027-01-07.b.upstream: 2 worse, … disputed`, said nothing of damage and exited with 0, as it did when run again. The worklist lists the crack at 4300 as `unseen`. It does exit with 1, but blames the report, which the worker has just written.

### For the owner to decide
Each of these was seen. They look deliberate, or the documents allow them, but they could hurt a user.
- **Two readings that are each 8 cm out can hide a failed camera.** Take a tunnel of 5030 cm, with a joint every 100 cm, side pipes at 620 (2) and 1130 (3), and a grade 4 crack at 3130 (3). The camera misses the joints at 3100 and 3200, those at 3000 and 3300 read 3008 and 3292, and the run is `abandoned` at 4530. The crack is `gone`, with no warning. README.md allows this where the cable "falls behind", but 16 cm is enough for that. With readings up to 10 cm out, 4,000 runs that missed two joints called 13 remaining cracks gone.
- **Correcting a run's name leaves its wrong report in the worklist.** A crew names tunnel `t` for `u`, which has the same landmarks, and `t`'s cracks are `gone`. After correcting the upload and deleting the survey, as NOTES.md says, they're still `gone`, and the exit code is 0. The old report has to be deleted too, and nothing says so.
- **One crack can have both a `worse` row and a `gone` row.** A run overlooks it on the 7th, the archive then gets a survey of that date which still lists it, and a run on the 8th finds it worse. The runs aren't joined, and neither row points to the other.
- **One slip of over 3 m can lose a worse crack well beyond it.** In a 300 m tunnel with 250 cm pipes, the cable slips 4 m at 201 m, where NOTES.md allows it 7 m. A worse crack 10 m further on is one `new` and one `unseen`, with no warning. With one slip of over 3 m, within that limit, about 5% of worse cracks were `unseen` in 600 runs.
- **A second look at a crack counts as another crack.** One of grade 2 at 800 is reported as grade 2, and then as grade 3 at 802. That gives `no_worse` and `new`, and nothing is `worse`.
- **A line that's commented out still counts.** With `# ` before it, a grade 5 crack is alerted and saved, and makes its run `disputed` if the corrected line is there too. The log says that the line couldn't be read.
- **An upload that's rewritten with the same size and time isn't read again,** as after `cp -p` onto it. A grade 2 that became a 5 that way had no alert 12 s later.
- **Removing or replacing the out folder ends its lock.** The worker carries on in the new folder, and a second one can then start there too.
