# Reviews

## 2027-01-07, of 21bf0f5
No bug was found: nothing that SPEC.md, README.md or NOTES.md rules out. But 1 and 2 below go against the
ticket for priorities, and need the owner's answer.

### What was tried
- The 28 given cases, and 2,010 new random plants with open routes and priorities, many full of ties and
  overlapping trays. Each random report matched test/model.py, and each pull list read back with the same tags.
- 172 plants of extreme sizes, with ids such as `]]>`, `b,"` and `**`. None crashed, or gave a broken SVG.
- 23 spellings of a priority, moved columns, a byte-order mark, quoted line breaks, UTF-16, and files that
  were empty, swapped, doubled or cut short.
- Outputs that are an input by another name, a link loop, a folder or a pipe, a report to a full disk, and
  the pull list piped back in.
- 5,000 open routes among 2,000 segments took 4 to 8 s, even with 19 stars each or all rejected. 20,000
  among 10,000 segments took 71 s and 815 MB. The example's drawing looks right in Chromium.

### For the owner to decide, worst first
Each was seen. Rows are under the header `id,route,diameter,min_bend_radius,priority`, and unless it says
otherwise, the tray file is `segment A from 0,0,0 to 6000,0,0 width 300 fill 2000`.

1. **An open feeder of priority 1 loses to a typed cable with no priority.** With `W1,A,20,240,` and
   `FEED,A * A,48,400,1`, W1 is drawn and FEED is rejected. The ticket's order draws FEED and rejects W1, as
   the program does if FEED's route is `A`. Nothing that's printed says that the priority was overruled. This
   is the open question in NOTES.md: it keeps the earlier ticket's rule that an open route never changes a
   typed cable's verdict. But a pull list is all typed, so on a schedule that's made from one, a new `R * D`
   feeder can't get ahead of any of its rows.
2. **"Would hold" isn't always the ticket's figure.** With `O,A * A,20,240,1` and `W1,A,60,240,2`, W1 is told
   2827.434 mm². The ticket counts O, which is drawn and came first, and so gives 3141.594. Here W1 is
   rejected either way. And with `W1,A,20,240,` and `FEED,A * A,60,400,1`, FEED is told 2827.434, but once
   the fill is raised to 2828 it's rejected again, now at 3141.594. A designer can't size a tray by the figure.
3. **A priority can displace a cable that's already pulled.** README.md says that with the pull list as the
   next schedule, those stay put. The list has no priorities, so its rows rank last. Take the pulled row
   `W1,A,20,240,` and add `NEW,A,48,400,1`: NEW is drawn and W1 is rejected, though it's in the tray.
4. **Priority 1 can get a cable rejected that's drawn without it.** This is README.md's limit on passing a
   segment again. Take a wye with branches B and RAMP, whose stem A (fill 500) leads to a loop, and a longer
   way around from B to RAMP. Beside `T,A,20,240,`, the cable `W,B * RAMP,20,240,` is drawn the long way. With
   priority 1, it's sent through A twice, and rejected at 628.32 mm².
5. **A riser that's too short for its fittings gets only a warning.** An open route for a cable that needs
   900 mm is sent through a 100 mm riser between two fittings of radius 900, which need 1,800 mm. The exit
   code is 0, and neither the report nor the pull list shows the warning.
6. **A damaged schedule can pass with exit 0.** Two rows that end in a bare ditto mark, `"`, in an ignored
   column are one row in CSV, so the second cable is never reported. And a file that's cut short in its last
   number is read as it stands, so a minimum radius of 240 becomes 24.
7. **A spreadsheet may change the pull list's ids.** `=1+1` and `001` are written as they are, as NOTES.md says.

Two limits that the owner has already settled are as README.md says: a cable on an unsplit run ignores a
fitting partway along it, and an arc of 1,500 splices gets no check of its radius.
