# Sewer survey intake
A worker that assembles camera crawlers' uploads into surveys, lines each one up with its tunnel's previous survey despite cable slips, and reports which cracks are worse, new, unseen or gone. A severe crack gets an alert as soon as its line arrives, whatever the archive and the log are doing. A worklist gives one answer for each crack, across all the runs and tunnels.

## Try it
    stet build
    timeout 60 python3 -m http.server 8000 --bind 127.0.0.1 --directory demo/archive &
    sleep 1
    tmp/main --inbox demo/inbox --out tmp/demo --archive http://127.0.0.1:8000 --once

In the demo, a crew goes in at the downstream end, slips 85 cm, uploads in two overlapping pieces and gives up short of the far manhole. The worker logs this, and writes the details in tmp/demo:

    SEVERE fleet-12.2027-01-07.a1.downstream: a grade 4 crack at 1790 cm on the cable
    REPORT fleet-12.2027-01-07.a1.downstream: 1 worse, 1 new, 1 unseen, 1 gone, 0 no_worse

Without `--once` it keeps watching the inbox. It can be killed at any time, and carries on when it's started again. `--help` lists the options. It exits with 1 if `--once` left work undone, and with 2 if it can't start.

## Uploads
Crews put `.jsonl` files in the inbox, with one observation on each line. Files may grow, break off, repeat each other and come in any order. A line that broke off can be sent again, onto the same file or in another. The worker never changes them, so delete them once their runs' reports count all of their `observations`.

    {"tunnel":"fleet-12","date":"2027-01-07","run":"a1","entry":"downstream","seq":6,"cm":1790,"type":"crack","grade":4,"clock":12}

The first four fields name the run, and `entry` is the end that the crawler went in at, `upstream` or `downstream`. `seq` counts the run's observations from 1, and `cm` is the cable's reading.

| `type` | What it means |
|-|-|
| `joint` | A joint between two pipes |
| `side_pipe` | A side pipe, with its `clock` position from 1 to 12 as the crawler sees it |
| `crack` | A crack, with a `grade` from 1 to 5 and perhaps a `clock`. Grades 4 and 5 are severe |
| `view_lost` | The camera sees nothing until the next observation |
| `view_back` | It can see again, so it couldn't since the last observation |
| `manhole` | The run has ended at the far manhole |
| `abandoned` | The run has ended short of it |

## The archive
`GET /tunnels/TUNNEL/previous?before=DATE` answers with the tunnel's last survey before that day, or 404 if there's none. demo/archive/tunnels/fleet-12/previous shows the format. Its distances are from the upstream manhole, and its clock positions are as seen looking downstream.

## What it writes
| Folder | What it has |
|-|-|
| alerts/ | A file for each severe crack, placed by the crawler's own readings, and for each crack that can't be read and may be severe |
| surveys/ | All that has arrived for each run |
| reports/ | A report for each run. It's written when the run is complete or has been quiet for `--patience`, and again if its survey changes, which the worker tells by the report's `survey_sha256` |

A whole JSON object whose `type` is `"crack"`, but which can't be read as an observation, gets an alert unless its `grade` is the number 1, 2 or 3. Its file is alerts/unreadable.HASH.json, with the `upload` that it first came in, its text as `line`, and the `reason`. The log gets a `SEVERE` line, once for each text. The crack stays out of the survey, and a corrected line gets its ordinary alert too. An object counts as whole despite NaN, Infinity, trailing commas, stray bytes wherever they fall, or comments whatever they have in them. One with worse syntax, such as a missing quote, can't be told from one that broke off, so it's logged but gets no alert.

A report lists the stretches that were surely covered, and then its findings in this order:

| Status | What it means |
|-|-|
| `worse` | It matches an old crack, and has a higher grade |
| `new` | It matches no old crack |
| `unseen` | An old crack wasn't found, but its stretch wasn't surely covered, or a similar crack nearby may be it |
| `gone` | An old crack wasn't found in a stretch that was covered |
| `no_worse` | It matches an old crack, and has the same grade or a lower one |

A similar crack is nearby if either the cable or the alignment puts it within the cable's whole error, 3 m plus 2%. Allowing the alignment only 2.5 m would raise the share of mended cracks that are called gone to 73%. But in 15,000 runs on badly slipping cables, that called four cracks gone that were still there, against none with the whole margin. Safety matters more, so 71% will do.

A camera that fails without saying so is noticed if it misses two or more joints in a row. A slip can hide where that was, and then nothing is covered between the side pipes or manholes on either side. One overlooked joint, on a cable that didn't slip, leaves its stretch covered. A crack can still be called gone in a failure that misses one joint or none. So it can if the cable falls behind during a longer one, and one of these is true as well:
- Only even joints come after it, with no side pipe or far manhole. Joints that are few, or only a little uneven, may not show it either.
- Between the same side pipes or manholes, the cable also runs ahead by a whole number of pipes, to within about 50 cm. That looks just like overlooked joints.
- The crawler reports a joint there that the archive doesn't have, which makes up the number.
- A side pipe is taken for another, which can happen if they're within the cable's error and on the same part of the wall.

Its warnings are `incomplete` if part of the run is missing, `disputed` if two different observations have the same `seq`, `poorly_aligned` if too few landmarks matched, `end_unconfirmed` if they'd also fit a run from the other end, `wrong_end` in place of those two if a run from the other end would get neither and isn't disputed, and `no_earlier_survey`. With `disputed`, `poorly_aligned`, `wrong_end` or `no_earlier_survey`, nothing is covered or gone. With `end_unconfirmed`, a crack is gone only if it's gone whichever end the crawler went in at. With `wrong_end`, cracks are matched and placed from the other end, but file names, alerts and the report's `survey` keep the end that the crew named.

## The worklist
    tmp/main --worklist --out tmp/demo

This prints one CSV of the saved reports. It needs no inbox or archive, changes nothing, and can be run while the worker is running. After the demo, it prints:

    status,tunnel,id,cm,measured_from,clock,previous_grade,grade,seen_in,warnings
    worse,fleet-12,F12-2,1850,upstream,3,2,3,2027-01-07.a1.downstream#3,
    new,fleet-12,,1295,upstream,12,,4,2027-01-07.a1.downstream#6,
    unseen,fleet-12,F12-1,240,upstream,,2,,,
    gone,fleet-12,F12-3,2700,upstream,12,1,,,

`grade` is the highest that the row's runs saw, `seen_in` has each sighting's run and `seq`, and `warnings` has those of the row's reports. Rows go by status as in a report, and then by grade, highest first. An `id` is printed as the archive gave it, even one that a spreadsheet would take for a formula.

`--by-grade` changes only the order, for planning repairs. Rows go by `grade`, or by `previous_grade` if they have none, highest first, and then by status as in a report, tunnel, `cm` and text. But `worse` rows still come first, even before others of a higher grade, and `gone` rows come last, since they need no repair. Both are in their usual order.

`--since DATE` ignores the runs dated before that day, such as one from before a repair. They count for nothing, so a crack that only such a run matched may then be called gone.

A tunnel's runs are joined if they were compared with the same earlier survey, as when a blocked tunnel is crawled from both ends.
- An old crack gets the first of `worse`, `no_worse`, `gone` and `unseen` that any run gives it. But it isn't gone if a run that calls it unseen saw a crack within 5 m of it, on the same part of the wall. If a report lists two old cracks with all the same details, they're paired across runs in the order listed.
- New cracks from different runs share a row if they're within 30 cm of its first, on the same part of the wall. Those in a `disputed`, `poorly_aligned` or `no_earlier_survey` report never do.

A run is waiting if its survey's latest version has no report, or either file is damaged. It gets a `WAITING` line on standard error, and its tunnel's `gone` rows become `unseen`. Every report that can be read is still listed, and the exit code is 1. If a run is still waiting after the worker has been restarted, delete its damaged file and restart it again. An upload that isn't in a survey yet doesn't count.

It exits with 2, and prints no CSV, if the folder can't be read or an option is wrong. The code is also 2 if the CSV can't be written in full.

## The log
The log goes to standard error, and no work waits for it to be read. If nothing could be written for 10 s and 1 MiB is waiting, further lines are dropped, and a line in their place says how many. Otherwise none is, however slow the reader. Lines that are waiting are lost if the worker is killed, and `--once` doesn't exit until they're written.

A full log can still stop the worker, alerts included, in two cases. One is a message that Stet's runtime writes for itself, such as the report of a panic. The other is a standard error that can't be opened again without blocking, as may happen with another user's pipe or terminal. A log file on a disk that hangs can stop it too.

## What's proved
These are about the report that's worked out from a survey and an earlier one, before it's written as JSON. They know only what's in the survey. A crack that the crawler overlooked, or whose line hasn't arrived or can't be read, may be called gone, even if it got an alert.
- A crack is called gone only in a stretch that the report lists as covered.
- In a covered stretch, no observation is missing and the crawler told of no break in its view. That its camera was really working is only tested.
- A covered stretch lies between matched landmarks, or the entry and one, and has no two unmatched known landmarks in a row. So a run that saw no landmarks covers nothing, in a tunnel with two or more joints or side pipes.
- Nothing is covered or gone in a report that's `disputed`, `poorly_aligned` or `wrong_end`, or that has no earlier survey to compare with.
- A report that has an earlier survey is `disputed` just when two observations have the same `seq`. It's `wrong_end` just when it isn't disputed, and the landmarks confirm the other end and not the named one. What it takes to confirm an end is only tested.
- A tunnel whose landmarks are the same from both ends has nothing covered without the warning `end_unconfirmed`.
- Landmarks are matched in the order of both the run and the tunnel, and only to known ones of their own kind.
- Every old crack is in the report just once, and so is every crack in the survey, with its `seq` and grade. A finding has at most one of each, so no crack is matched twice.
- A finding is called worse just when its grade is above its previous one, and those findings come first.

Two more hold even if landmarks or cracks were matched wrongly. They assume that the cable is out by no more than 3 m plus 2% of its reading, and that a `manhole` that close to the far end is the far one. They also assume that the crew named the right end, unless the report warns of `end_unconfirmed`.
- The crawler really did pass through each covered stretch.
- An old crack isn't called gone if the survey has a sighting of it, within an hour of its old clock position.

These are about the worklist's rows, given the reports that were read and the tunnels that have a waiting run. Finding those, and writing a row as CSV, are only tested.
- Every finding is in exactly one row, and no row has two from one report.
- A row is worse just when one of its findings is, and those rows come first.
- A row is gone only if one of its runs covered the crack and called it gone, no joined run matched it, and its tunnel has no waiting run. Where a report lists two old cracks with all the same details, which is which is only tested. A row can still be gone if another run saw the crack but listed it as new: only the 5 m rule guards against that.
- The sort for `--by-grade` keeps just the same rows, with the worse ones first and the gone ones last. Each of those groups, and the rest between them, goes from the highest grade down. Which grade a row goes by is only tested.
- The worklist changes no file, and never uses the network.

And of the rest of the worker:
- Merging observations into a survey loses none, makes up none and keeps none twice.
- The job that raises alerts never uses the network.
- An observation that's checked for an alert gets one just when it's a crack of grade 4 or 5, unless it has one already. Every observation is checked before it's added to a saved survey.
- Nothing from an upload is added to a saved survey until each unreadable crack that was found in it, and may be severe, has an alert. Finding those is only tested.
- An answer from the archive is used only if it's of the right tunnel and an earlier day. That's checked on every call.

## What's only tested
- That the matches are the right ones, from either end, and where a new crack is placed. In simulated tunnels with side pipes, two slips and no interruptions, over 99% of the cracks that remain get the right status, and at least 71% of mended ones are called gone. Nearly all the rest stay unseen, mostly because a similar crack was seen within the cable's error, and so may be them. None that remains was called gone, even with interruptions, no side pipes or the wrong end named. With few landmarks or none, a whole run on a cable that only stretches finds each crack again.
- That a camera which fails without saying so is noticed, but for the failures listed above. That's tried with pipes of 50 cm to 5 m, readings up to 10 cm out and up to two slips. So is that one overlooked joint leaves its stretch covered, where the pipes are even. Poor readings can still be taken for a slip where they're uneven, and so can good ones from the other end in an `end_unconfirmed` run.
- That naming the wrong end gets a warning in other tunnels. It did in every simulated run, even with a new side pipe. Two side pipes that mislead, such as a new one and an overlooked one, could get past it.
- That a `wrong_end` report matches and places its cracks as it would with the other end named. In the simulated tunnels with side pipes, over 99% of worse cracks are then called worse. Where neither end is sure, one may still be listed as one new and one unseen.
- Which runs are `poorly_aligned` or `incomplete`, that anything is ever covered or gone at all, and the order of the findings after the worse ones.
- Reading uploads, including lines that break off and are sent again onto the same file, and which of those that can't be read get an alert, with comments and stray bytes anywhere.
- What an alert says, that different cracks get different alerts, and that they go out promptly while the archive or the log is stuck.
- That the log loses lines only while it's stuck, and counts them.
- Saving surveys and reports, that a deleted survey comes back with all of its uploads, that a report is of its survey's latest version, crews uploading at once, and recovery from kills, power cuts, disk errors and a failing archive.
- Which new cracks share a row, that different old cracks don't, that a row is ever gone, the 5 m rule, the usual order of the rows after the worse ones, and how `--by-grade` orders rows of one grade. They're compared with a slow model.
- Which runs are waiting, including while the worker saves files and the disk fails, and `--since`.
- That `--by-grade` applies its sort, and leaves the header, the waiting runs and the exit code as they were.
- Size. A 100 km tunnel and 300 short ones take about 3 s together, and alerts take about 0.2 s meanwhile. Uploads are read one at a time, so one with 2 million lines or 10,000 severe cracks, readable or not, holds up other crews' alerts for about 4 s. A worklist of 2,000 reports, or of two with 200,000 findings each, takes under a second.
