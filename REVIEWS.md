# Reviews

## 2027-01-08, of 6b6b7dc
Three bugs were seen in the built program. No code was changed.

Tried: some 50 odd forms of a severe line, and odd file names and archive addresses and answers. 6,000 runs made from known answers, with stretch, slips and lost views, and 3,000 with the wrong end named. Twelve crews with broken uploads, beside a slow archive and 23 kills, whose reports and alerts matched a clean run's. A survey cut short while in use. A 100 km tunnel with 100,000 findings (9 s), a run in 2,000 pieces (22 s), and the worklist with and without `--by-grade`. No panic was seen.

Below, a run is `"tunnel":"t","date":"2027-01-07","run":"a","entry":"upstream"`, with `seq` from 1 in the order of its readings, unless it says otherwise.

### Bugs, worst first
**1. With short pipes, a crack that the camera never looked at is called gone, with no warning.**
- Archive: `length_cm` 10050, a joint every 100 cm from 100 to 10000, side pipes at 1230 (clock 2), 1720 (3) and 9030 (4), and a grade 4 crack at 5320 (3).
- Run: every landmark at its true distance, up to the joint at 5100. The camera then fails without saying so, and misses the joints at 5200, 5300 and 5400, and the crack. Meanwhile the cable falls 200 cm behind, which is within its limit. So every landmark from 5500 on reads 200 less, ending with `manhole` at 9850.
- Right: `unseen`. SPEC.md says that nothing is gone in a stretch that wasn't covered, and README.md that a failed camera is noticed if it misses three joints "where the cable falls behind at the same time".
- Did: `gone`, with no warnings. `covered` is 0–8226 and 9276–10050, so it leaves out a stretch that was watched, and keeps the one that wasn't.
- It's also `gone` with a slip of 300, with 90 cm pipes (three missed, slip 270), and with 60 cm pipes (four missed, slip 240). With slips of 250 and 280 on the 100 cm pipes, it's rightly `unseen`.

**2. Some whole lines about a grade 5 crack get no alert.** Each upload is this line, with one change:

    {"tunnel":"t","date":"2027-01-07","run":"a","entry":"upstream","seq":1,"cm":100,"type":"crack","grade":5,"clock":3}

- It ends `"clock":3 /* 6" pipe */} // x`. Either comment alone gets an alert.
- It ends `"clock":3 /* 6" pipe */}`, and follows its own first 30 bytes on the same line, as when it's sent again after a break.
- It ends `"clock":3 /* :} */}`.
- It has a stray byte 0x00 inside `crack`, or 0xFF at the end of `crack` or `type`. A 0x00 inside `type` does get an alert.
- Right: an alerts/unreadable file and a `SEVERE` line, by rule 4 of NOTES.md. It and README.md say that a line is whole despite comments and stray bytes.
- Did: no alert, only the usual "can't read 1 of its lines" in the log, and exit code 0.

**3. Deleting a damaged survey, as NOTES.md advises, drops a worse crack from its report until the worker is restarted.**
- Archive: `length_cm` 6000, a joint every 500 cm from 500 to 5500, side pipes at 1200 (clock 2) and 1720 (3), and grade 2 cracks at 800 (3) and 4300 (9).
- Run: every landmark at its true distance, a grade 3 crack at 800 (3), and `manhole`, which makes 15 lines. Start a worker with `--patience 1s` and the first 7 lines in 1.jsonl. After 7 s, cut the saved survey to 50 bytes, and put the other 8 lines in 2.jsonl. Once the damage is logged, delete the survey.
- Right: a report of all 15 observations, with the crack at 800 `worse`. Both uploads are still there, and NOTES.md says "Delete it to have it rebuilt from the inbox", with no word of a restart.
- Did: replaced the report that said `worse` with an `incomplete` one of 8 observations, in which that crack is `unseen`. It was the same 45 s later, and the worklist had no `worse` row and exited with 0. A restart put it right.

### For the owner to decide
Each of these was seen. They look deliberate, or the documents allow them, but they could hurt a user.
- **`--by-grade` doesn't put the highest grade first.** A crack that went from 2 to 3 is listed before a new one of grade 5. TICKET.md says that rows go by grade, and by status only within a grade. This is the open question in NOTES.md.
- **A crack can be gone although an alert for it is out.** In the tunnel of bug 3, one run overlooks the crack at 4300, and another reports it as grade 5 at `"cm":4300.5`. That line can't be read, so it gets an alert but is in no report, and the worklist says `gone` and exits with 0. One run's own report says `gone` too, if the crawler passes the crack, backs up from 5500 and then sends that line. The only warning is `incomplete`.
- **The worklist's 5 m is less than the cable's error beyond 100 m.** In a 400 m tunnel with no landmarks, one run overlooks a crack at 30000, and another sees it at 30850. That one's report says `unseen` and `new`, but the worklist says `gone` and `new`.
- **A tunnel with no landmarks can't show that the camera failed.** A run whose only line is `manhole` covers all 200 m, and a grade 5 crack is `gone`. The only warning is `end_unconfirmed`.
- **A worse crack can be listed as one `new` and one `unseen`, with no warning.** With one slip, 12 of 2,274 worse cracks were `unseen`. None was called gone.
- **Other severe lines get no alert, and are only logged:** one in a UTF-16 file, in a JSON array or spread over several lines, and one with `"type":"Crack"`, `"clock":03` or an unescaped `"C:\video"`. So does one that ends `},`, though the documents also say that trailing commas don't matter.
- **Some uploads are ignored without a word,** severe cracks included: a link, a file in a subfolder, and one named `A.JSONL`.
- **An archive's `id` of `=1+1` is printed as it is,** and a spreadsheet would take it for a formula.
