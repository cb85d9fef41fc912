# Sewer survey intake
Camera crawlers travel through London's sewers and report the joints, side pipes and cracks that they pass, by their distance along a cable that can slip. This program tells engineers which of those cracks need attention.

It has two parts. The **worker** puts the crews' uploads together into one survey for each run, lines that up with the tunnel's previous survey, and reports which cracks are worse, new, unseen or gone. It raises an alert for a severe crack as soon as its line arrives, without waiting for the archive of earlier surveys. The **worklist** then gives one answer for each crack, across all the runs and tunnels.

Read [Limits](#limits) before you take a crack off a repair list because it's called gone.

## Try it
Run these from the project's folder. They build the program, serve a small archive for a minute, and run the worker once.

    stet build
    timeout 60 python3 -m http.server 8000 --bind 127.0.0.1 --directory demo/archive > /dev/null 2>&1 &
    sleep 1
    tmp/main --inbox demo/inbox --out tmp/demo --archive http://127.0.0.1:8000 --once

In the demo, a crew goes in at the downstream end, slips 85 cm, uploads in two overlapping pieces and gives up short of the far manhole. The worker writes the details in tmp/demo, and the first time, it logs this:

    SEVERE fleet-12.2027-01-07.a1.downstream: a grade 4 crack at 1790 cm on the cable
    REPORT fleet-12.2027-01-07.a1.downstream: 1 worse, 1 new, 1 unseen, 1 gone, 0 no_worse

Now ask for the worklist:

    tmp/main --worklist --out tmp/demo

It prints this:

    status,tunnel,id,cm,measured_from,clock,previous_grade,grade,seen_in,warnings
    worse,fleet-12,F12-2,1850,upstream,3,2,3,2027-01-07.a1.downstream#3,
    new,fleet-12,,1295,upstream,12,,4,2027-01-07.a1.downstream#6,
    unseen,fleet-12,F12-1,240,upstream,,2,,,
    gone,fleet-12,F12-3,2700,upstream,12,1,,,

## The worker
    tmp/main --inbox FOLDER --out FOLDER --archive URL

The worker keeps watching the inbox, and logs to standard error. It can be killed at any time, and carries on when it's started again. With `--once`, it deals with what's there and exits, with 1 if it left work undone. It exits with 2 if it can't start. `--help` lists all the options.

### Uploads
Crews put `.jsonl` files in the inbox, with one observation on each line:

    {"tunnel":"fleet-12","date":"2027-01-07","run":"a1","entry":"downstream","seq":6,"cm":1790,"type":"crack","grade":4,"clock":12}

The first four fields name the run, and `entry` is the end that the crawler went in at, `upstream` or `downstream`. `seq` counts the run's observations from 1, and `cm` is the cable's reading.

| `type` | What it means |
|-|-|
| `joint` | The crawler is at a joint between two pipes. |
| `side_pipe` | It's at a side pipe, whose `clock` position is from 1 to 12 as the crawler sees it. |
| `crack` | It's at a crack, which has a `grade` from 1 to 5 and perhaps a `clock`. Grades 4 and 5 are severe. |
| `view_lost` | The camera sees nothing until the next observation. |
| `view_back` | It can see again, so it couldn't since the last observation. |
| `manhole` | The run has ended at the far manhole. |
| `abandoned` | The run has ended short of it. |

Files may grow, break off, repeat each other and come in any order. A line that broke off can be sent again, onto the same file or in another. The worker never changes an upload, so delete it once its runs' reports count all of their `observations`.

### The archive
The worker calls `GET /tunnels/TUNNEL/previous?before=DATE`, which answers with the tunnel's last survey before that day, or 404 if there's none. demo/archive/tunnels/fleet-12/previous shows the format. Its distances are from the upstream manhole, and its clock positions are as seen looking downstream.

### What it writes
The out folder has three folders in it.
- **alerts/** has a file for each severe crack, placed by the crawler's own readings. A crack whose line can't be read gets an alert too, unless its `grade` is the number 1, 2 or 3. That file is named unreadable.HASH.json, and gives the `upload`, the `line` and the `reason`. Each alert also gets a `SEVERE` line in the log.
- **surveys/** has all that has arrived for each run.
- **reports/** has a report for each run. It's written when the run is complete or has been quiet for `--patience`, which is 30 minutes by default, and again if its survey changes.

### Reading a report
A report lists the stretches that the crawler surely covered, and then its findings in this order:

| Status | What it means |
|-|-|
| `worse` | The crack matches an old one, and has a higher grade. |
| `new` | It matches no old crack. |
| `unseen` | An old crack wasn't found, but its stretch wasn't surely covered, or a similar crack nearby may be it. |
| `gone` | An old crack wasn't found in a stretch that was covered. |
| `no_worse` | It matches an old crack, and has the same grade or a lower one. |

A stretch isn't covered if part of the run is missing there, or the view was lost. Nor is it if the camera missed two or more joints in a row, since it may have failed without saying so. One overlooked joint, on a cable that didn't slip, leaves its stretch covered.

A report may also have warnings:

| Warning | What it means | What can be gone |
|-|-|-|
| `incomplete` | Part of the run is missing. | A crack can, where the rest covered it. |
| `end_unconfirmed` | The landmarks would also fit a run from the other end. | A crack can, if it's gone from either end. |
| `wrong_end` | The landmarks confirm the other end, so cracks are matched and placed from there. | Nothing is covered or gone. |
| `poorly_aligned` | Too few landmarks matched. | Nothing is covered or gone. |
| `disputed` | Two different observations have the same `seq`. | Nothing is covered or gone. |
| `no_earlier_survey` | The archive has no survey to compare with. | Nothing is covered or gone. |

### Putting things right
- To take back a wrong line, stop the worker, correct the upload, delete the run's survey and start the worker again. All of the run's uploads have to be in the inbox.
- If the log says that a survey is damaged, delete it. The worker rebuilds it from the inbox without a restart, in under 15 s for a small one.
- To have a report made again, delete it and restart the worker.

## The worklist
    tmp/main --worklist --out FOLDER [--since DATE] [--by-grade]

The worklist is one CSV of the saved reports. It needs no inbox or archive, changes nothing, and can be run while the worker is running.

A tunnel's runs are joined if they were compared with the same earlier survey, as when a blocked tunnel is crawled from both ends. An old crack then gets the first of `worse`, `no_worse`, `gone` and `unseen` that any run gives it. But it isn't gone if a run that calls it unseen saw a crack within 5 m of it, on the same part of the wall. New cracks from different runs share a row if they're within 30 cm, on the same part of the wall.

In each row, `grade` is the highest that its runs saw, `seen_in` has each sighting's run and `seq`, and `warnings` has those of its reports. Rows go by status as in a report, and then by grade, highest first.
- `--by-grade` changes only the order, for planning repairs. The highest grades come first, whatever their status, except that `worse` rows still head the list and `gone` rows end it.
- `--since DATE` ignores the runs dated before that day, such as one from before a repair.

A run is *waiting* if its survey's latest version has no report, or either file is damaged. It gets a `WAITING` line on standard error, its tunnel's `gone` rows become `unseen`, and the exit code is 1. Every report that can be read is still listed. If a run is still waiting after the worker has been restarted, delete its damaged file and restart it again.

The worklist exits with 2, and prints no CSV, if the folder can't be read or an option is wrong. The code is also 2 if the CSV can't be written in full.

## Limits
### A crack that's still there can be called gone
So before a serious crack is written off, have someone look at the film. These are the ways that it can happen.
- **The crawler overlooked it,** or its camera failed without saying so and missed one joint or none. A tunnel with no landmarks can't show a failure at all, so a run whose only line is `manhole` covers all of it, with just the warning `end_unconfirmed`. Always check the film for such a tunnel.
- **A side pipe is taken for another,** which can happen if they're within the cable's error and on the same part of the wall. That can hide a longer failure of the camera, whether the cable ran ahead or fell behind, and the report may have no warning. Check the film for a crack that's near two such side pipes.
- **The cable falls behind during a longer failure,** and nothing later shows it. Have crews report `view_lost`, and run on to a side pipe or the far manhole where they can. The failure can go unnoticed in three cases:
  - Only even joints come after it, with no side pipe or far manhole. Joints that are few, or only a little uneven, may not show it either.
  - Between the same side pipes or manholes, the cable also runs ahead by a whole number of pipes, to within about 50 cm. That looks just like overlooked joints.
  - The crawler reports a joint there that the archive doesn't have, which makes up the number.
- **The crew named the wrong end, and two side pipes mislead,** such as a new one and an overlooked one. The report may then have no warning. Have crews check `entry`.
- **The cable is out by more than 3 m plus 2% of its reading,** and so is the alignment. The program assumes that no cable is that bad, so run such a tunnel again.
- **Its line can't be read, or isn't in a survey yet.** It's then in no report, so the crack can be gone even though an alert for it is out. Correct the line of each unreadable alert, and send it again.
- **The worklist's 5 m is less than the cable's error beyond 100 m.** If one run overlooks a crack and another places it further off than that, it gets a `gone` row and a `new` one. Look for a `new` row near each `gone` one.
- **Runs that were compared with different surveys aren't joined.** One crack can then have a `gone` row and a `worse` one, and neither points to the other. Look for other rows with its `id`, or leave out the older runs with `--since`.
- **`--since` leaves out the only run that matched it.** Choose a date that keeps every run since the last repair.
- **A run's name was corrected.** Its report under the wrong name stays in the worklist, even once that survey is deleted, and the exit code is 0. Delete the old report as well as the old survey.
- **Its report was made by an older version.** Saved reports aren't made again when the rules change, so one may hold a `gone` that would now be `unseen`, or lack `wrong_end`. Have such reports made again after an upgrade.

### A worse crack can be missed
- **It can be listed as one `new` crack and one `unseen`,** perhaps with no warning. In trials, that happened to about 1 worse crack in 200 after one slip, and 1 in 20 after a slip of over 3 m. It can also happen where neither end is sure. Compare each `new` crack with the `unseen` ones near it.
- **It can be matched to its neighbour** if it's far past the run's last matched landmark, where stretch isn't corrected. Check the film for such a crack.
- **A second look at a crack counts as another crack.** If it's reported as grade 2 and then as grade 3, that can give `no_worse` and `new`, and nothing `worse`. Have crews report each crack once.
- **A wrong `--archive` that answers 404** makes every crack `new`, with the warning `no_earlier_survey`. Correct the address, and have those reports made again.
- **A survey that's copied or renamed to another run's name isn't noticed by the worker,** which is a known bug. It adds that run's observations to the file, writes a `disputed` report and exits with 0. The worklist then says that the report is damaged, and leaves out its cracks. Never rename a survey, but correct the uploads. If it has happened, delete that survey and its report, and restart the worker.

### A severe crack can go without an alert
- **Some uploads are ignored without a word.** They're links, files in subfolders, and files whose names don't end in `.jsonl` in lower case. Put plain files directly in the inbox.
- **Some lines are only logged,** because they can't be told from lines that broke off, or aren't about a `"crack"`. Watch the log for `can't read`, and have those lines corrected and sent again. This happens to:
  - a line with broken syntax, such as a missing quote, `"clock":03`, an unescaped `"C:\video"` or a last brace that's inside a `//` comment
  - a crack that's in a JSON array, is followed by a comma, is spread over several lines or files, or has `"type":"Crack"`
  - an object of over 1 GiB, one that's over 16 deep and isn't the first on its line, and one with a comment after dozens of others on its line have each left a comment open
- **An upload that's rewritten with the same size and time isn't read again,** as after `cp -p` onto it. Touch it, or send it under a new name.
- **A huge upload holds up the others,** since they're read one at a time. One with 2 million lines or 10,000 severe cracks delays other crews' alerts by about 4 s. A line also takes twice its size in memory, or four times if it can't be read, or about seven if it then gets an alert. Split such uploads if that matters.
- **A full log can stop the worker,** alerts included, in two cases. One is a message that Stet's runtime writes for itself, such as the report of a panic. The other is a standard error that can't be opened again without blocking, as may happen with another user's pipe or terminal. A log file on a disk that hangs can stop it too. Send the log to a file on a sound disk, or keep reading it.

### Other limits
- **A line that's commented out still counts.** With `#` or `//` before it, it's saved and alerted, though the log says that it can't be read. It makes its run `disputed` if the corrected line is there too. Delete such a line.
- **A line that can be read in several ways may get an alert too many.** For instance, a severe crack that's quoted in a comment after a line's last brace gets one. Read the alert's `line` in its upload before you send anyone out.
- **A crack that has been mended can stay `unseen`,** as over a quarter do in simulations. Even one overlooked joint can cause that, where the pipes are uneven and the readings poor, or in an `end_unconfirmed` run. That errs on the safe side, and nothing needs doing.
- **The log can lose lines.** If nothing could be written for 10 s and 1 MiB is waiting, further lines are dropped, and a line in their place says how many. Those that are waiting are lost if the worker is killed. Take alerts from alerts/, and not from the log.
- **Removing or replacing the out folder ends the lock** that keeps a second worker out of it. Stop the worker first.
- **An answer of over 128 MiB from the archive counts as a failure,** so its run gets no report. Have the archive send a smaller one.
- **An `id` is printed as the archive gave it,** so a spreadsheet would take `=1+1` for a formula. Import that column as text.

## What's proved
**A report** is proved to follow these rules as it's worked out from a survey and an earlier one, before it's written as JSON. The proofs know only what's in the survey.
- A crack is called gone only in a stretch that the report lists as covered.
- In a covered stretch, no observation is missing and the crawler told of no break in its view. That its camera was really working is only tested.
- A covered stretch lies between matched landmarks, or the entry and one, and has no two unmatched known landmarks in a row. So a run that saw no landmarks covers nothing, in a tunnel with two or more joints or side pipes.
- Nothing is covered or gone in a report that's `disputed`, `poorly_aligned` or `wrong_end`, or that has no earlier survey to compare with.
- A report that has an earlier survey is `disputed` just when two observations have the same `seq`. It's `wrong_end` just when it isn't disputed, and the landmarks confirm the other end and not the named one. What it takes to confirm an end is only tested.
- A tunnel whose landmarks are the same from both ends has nothing covered without the warning `end_unconfirmed`.
- Landmarks are matched in the order of both the run and the tunnel, and only to known ones of their own kind.
- Every old crack is in the report just once, and so is every crack in the survey, with its `seq` and grade. A finding has at most one of each, so no crack is matched twice.
- A finding is called worse just when its grade is above its previous one, and those findings come first.

Two more hold even if landmarks or cracks were matched wrongly. They assume that the cable is out by no more than 3 m plus 2% of its reading, and that a `manhole` that close to the far end is the far one. They also assume that the crew named the right end, unless the report warns of `end_unconfirmed`.
- The crawler really did pass through each covered stretch.
- An old crack isn't called gone if the survey has a sighting of it, within an hour of its old clock position.

**The worklist's rows** are proved to follow these rules, given the reports that were read and the tunnels that have a waiting run. Finding those, and writing a row as CSV, are only tested.
- Every finding is in exactly one row, and no row has two from one report.
- A row is worse just when one of its findings is, and those rows come first.
- A row is gone only if one of its runs covered the crack and called it gone, no joined run matched it, and its tunnel has no waiting run. Where a report lists two old cracks with all the same details, which is which is only tested. A row can still be gone if another run saw the crack but listed it as new: only the 5 m rule guards against that.
- The sort for `--by-grade` keeps just the same rows, with the worse ones first and the gone ones last. Each of those groups, and the rest between them, goes from the highest grade down. Which grade a row goes by is only tested.
- The worklist changes no file, and never uses the network.

**The rest of the worker** is proved to follow these rules.
- Merging observations into a survey loses none, makes up none and keeps none twice.
- The job that raises alerts never uses the network.
- An observation that's checked for an alert gets one just when it's a crack of grade 4 or 5, unless it has one already. Every observation is checked before it's added to a saved survey.
- Nothing from an upload is added to a saved survey until each unreadable crack that was found in it, and may be severe, has an alert. Finding those is only tested.
- An answer from the archive is used only if it's of the right tunnel and an earlier day. That's checked on every call.

## What's only tested
The tests try these on examples, on random input and in simulations.
- **Cracks are matched and placed rightly, from either end.** In simulated tunnels with side pipes, two slips and no interruptions, over 99% of the cracks that remain get the right status, and at least 71% of mended ones are called gone. Nearly all the rest stay unseen, mostly because a similar crack was seen nearby. None that remains was called gone, even with interruptions, no side pipes or the wrong end named. With few landmarks or none, a whole run on a cable that only stretches finds each crack again.
- **A camera that fails without saying so is noticed,** but for the limits above. That's tried with pipes of 50 cm to 5 m, readings up to 10 cm out and up to two slips. So is that one overlooked joint leaves its stretch covered, where the pipes are even.
- **Naming the wrong end gets a warning.** It did in every simulated run, even with a new side pipe. A `wrong_end` report matches and places its cracks as it would with the other end named, and in the simulated tunnels with side pipes, over 99% of worse cracks are then called worse.
- **The rest of a report is right.** That takes in which runs are `poorly_aligned` or `incomplete`, that anything is ever covered or gone at all, and the order of the findings after the worse ones.
- **Uploads are read rightly,** even lines that break off and are sent again onto the same file. The right ones of those that can't be read get an alert, with comments and stray bytes anywhere.
- **Alerts say what they should,** different cracks get different ones, and they go out promptly while the archive or the log is stuck. The log loses lines only while it's stuck, and counts them.
- **Surveys and reports are saved safely** while crews upload at once, and through kills, power cuts, disk errors and a failing archive. A deleted survey comes back with all of its uploads, and a report is of its survey's latest version.
- **The worklist's rows agree with a slow model.** That checks which new cracks share a row, that different old cracks don't, that a row is ever gone, the 5 m rule, the usual order after the worse rows, and how `--by-grade` orders rows of one grade.
- **The right runs are waiting,** even while the worker saves files and the disk fails. `--since` leaves out the right runs, and `--by-grade` applies its sort without changing the header, the waiting runs or the exit code.
- **Large inputs are quick.** A 100 km tunnel and 300 short ones take about 3 s together, and alerts take about 0.2 s meanwhile. A worklist of 2,000 reports, or of two with 200,000 findings each, takes under a second.

## Working on it
SPEC.md is the owner's brief, and NOTES.md has the finer rules. A change has to pass `stet prove --thorough` and `stet test --thorough --scripts`.

src/main.stet runs three jobs side by side, which are in alerts.stet, assembly.stet and reporting.stet. The comparison of two surveys starts in report.stet, and the worklist in worklist.stet. Each module's tests are beside it, and those that run the whole program use the simulated machine in machine.tests. The scripts in test/ run the built program.
