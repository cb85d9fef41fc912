# Notes

## Open questions about the spec
- **How do uploads arrive, and how do findings go out?** The spec doesn't say. Crews put files of JSON lines in a folder, the archive is an HTTP service, and alerts and reports are files in another folder.
- **What is severe?** Cracks are graded from 1 to 5, and 4 and 5 are taken as severe. Cracks are the only defects, since the spec names no others.
- **What does "worsening defects first" mean?** It's taken as the order within a report. A crack that's worse but not severe gets no alert of its own.
- **How wrong can a cable be?** It's taken to be within 3 m plus 2% of its reading. Someone who knows the crawlers should confirm that.
- **Who files a new survey in the archive?** Not this worker, which only reads from it.

## Rules that must always hold
1. A defect is never called gone in a stretch that the crawler didn't cover.
2. Landmarks are matched in order.
3. Each old defect matches at most one new one, and each new one at most one old one.
4. A severe finding never waits for the archive.
5. No observation is lost or counted twice, however uploads are cut, repeated or reordered, and whenever the worker is stopped.
6. Every defect, old or new, is in the report, and the worsening ones come first.
