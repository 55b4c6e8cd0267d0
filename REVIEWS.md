# Reviews

## 2027-01-07, of 21bf0f5
No bug was found: nothing that SPEC.md, README.md or NOTES.md rules out. But 1 and 2 below go against the
ticket for priorities, and need the owner's answer.

### What was tried
- The 28 given cases, and 2,010 new random plants with open routes and priorities, many full of ties and
  overlapping trays. Each random report matched test/model.py, and each pull list read back with the same tags.
- 172 plants of extreme sizes, with ids such as `]]>`, `b,"` and `**`. None crashed, or gave a broken SVG.
- 23 spellings of a priority, moved columns, a byte-order mark, quoted line breaks, UTF-16, and files that
  were empty, swapped, doubled or cut short.
- Outputs that are an input by another name, a link loop, a folder or a pipe, a report to a full disk, and
  the pull list piped back in.
- 5,000 open routes among 2,000 segments took 4 to 8 s, even with 19 stars each or all rejected. 20,000
  among 10,000 segments took 71 s and 815 MB. The example's drawing looks right in Chromium.

### For the owner to decide, worst first
Each was seen. Rows are under the header `id,route,diameter,min_bend_radius,priority`, and unless it says
otherwise, the tray file is `segment A from 0,0,0 to 6000,0,0 width 300 fill 2000`.

1. **An open feeder of priority 1 loses to a typed cable with no priority.** With `W1,A,20,240,` and
   `FEED,A * A,48,400,1`, W1 is drawn and FEED is rejected. The ticket's order draws FEED and rejects W1, as
   the program does if FEED's route is `A`. Nothing that's printed says that the priority was overruled. This
   is the open question in NOTES.md: it keeps the earlier ticket's rule that an open route never changes a
   typed cable's verdict. But a pull list is all typed, so on a schedule that's made from one, a new `R * D`
   feeder can't get ahead of any of its rows.
2. **"Would hold" isn't always the ticket's figure.** With `O,A * A,20,240,1` and `W1,A,60,240,2`, W1 is told
   2827.434 mm². The ticket counts O, which is drawn and came first, and so gives 3141.594. Here W1 is
   rejected either way. And with `W1,A,20,240,` and `FEED,A * A,60,400,1`, FEED is told 2827.434, but once
   the fill is raised to 2828 it's rejected again, now at 3141.594. A designer can't size a tray by the figure.
3. **A priority can displace a cable that's already pulled.** README.md says that with the pull list as the
   next schedule, those stay put. The list has no priorities, so its rows rank last. Take the pulled row
   `W1,A,20,240,` and add `NEW,A,48,400,1`: NEW is drawn and W1 is rejected, though it's in the tray.
4. **Priority 1 can get a cable rejected that's drawn without it.** This is README.md's limit on passing a
   segment again. Take a wye with branches B and RAMP, whose stem A (fill 500) leads to a loop, and a longer
   way around from B to RAMP. Beside `T,A,20,240,`, the cable `W,B * RAMP,20,240,` is drawn the long way. With
   priority 1, it's sent through A twice, and rejected at 628.32 mm².
5. **A riser that's too short for its fittings gets only a warning.** An open route for a cable that needs
   900 mm is sent through a 100 mm riser between two fittings of radius 900, which need 1,800 mm. The exit
   code is 0, and neither the report nor the pull list shows the warning.
6. **A damaged schedule can pass with exit 0.** Two rows that end in a bare ditto mark, `"`, in an ignored
   column are one row in CSV, so the second cable is never reported. And a file that's cut short in its last
   number is read as it stands, so a minimum radius of 240 becomes 24.
7. **A spreadsheet may change the pull list's ids.** `=1+1` and `001` are written as they are, as NOTES.md says.

Two limits that the owner has already settled are as README.md says: a cable on an unsplit run ignores a
fitting partway along it, and an arc of 1,500 splices gets no check of its radius.

## 2027-01-07, of db5c9d3
A second look at the same code, where the review above didn't go. No bug was found: nothing that SPEC.md,
README.md or NOTES.md rules out. The seven points above still stand, and there are five more.

### What was tried
- 15,000 open routes on 1,500 small plants, against a new search that was written from the tickets and shares
  nothing with test/model.py. They had ties, ramps, loops, doubled trays and several stars among fixed ids, but
  no priorities. Every verdict, route and length agreed, and every SVG was well formed.
- Each of those plants again, turned, flipped upside down, moved to national-grid coordinates, and with half
  its segments' ends swapped. The report and the warnings stayed the same.
- 26 odd command lines, with `-`, /dev/stdin, `<(…)`, `>(…)`, closed streams, and the report sent to an output's
  name. None changed an input.
- 11 spellings of a number, inch marks, a repeated header, near misses of a column's name, and a pull list
  that's made from a pull list.
- Long routes, where the tests' large plants are grids: a 1.1 km rack, a 40-floor tower, a 300 m shaft and a
  6 km tunnel, level and sloped. Also buildings 900 m apart, and a stray far coordinate. None took a minute.
- The drawings of the rack, the tower, the shaft and some odd joints, opened in Chromium.

### For the owner to decide, worst first
Each was seen. Rows are under the header `id,route,diameter,min_bend_radius`.

1. **A tray that's entered twice has twice the room, and open routes use it.** Take these trays:

       segment A from 0,0,0 to 3000,0,0 width 300 fill 9000
       segment B from 3000,0,0 to 6000,0,0 width 300 fill 2000
       segment B2 from 3000,0,0 to 6000,0,0 width 300 fill 2000
       segment C from 6000,0,0 to 9000,0,0 width 300 fill 9000

   `W1,A * C,48,400` is drawn through B, and `W2,A * C,48,400` through B2, with exit 0 and no warning. The
   picture shows one tray there, with one cable painted over the other. If it is one tray, it holds 3,619 mm²
   and is rated for 2,000. The same verdicts come if a run is split in two, as README.md asks at a branch, and
   its old line is left in. A designer may mean a divided tray, but should an overlap get a warning?
2. **At the ticket's size, the drawing can take minutes to open.** The command is quick, but its SVG is huge,
   and README.md gives no such limit. Every cable here is drawn, and all but the shaft's are open:

   | Plant | Segments | Cables | Command | SVG | Opens in Chromium |
   |-|-|-|-|-|-|
   | 40 floors, fed by one riser | 1,961 | 1,000 | 1 s | 38 MB | 30 s |
   | The same | 1,961 | 5,000 | 3 s | 177 MB | 185 s |
   | 1.1 km rack of three tiers, fed from one end | 1,998 | 5,000 | 4 s | 155 MB | 97 s |
   | 300 m shaft, with 1.5 m of tray at each end | 3 | 500 | 0.4 s | 33 MB | 22 s |
   | The same | 3 | 2,000 | 1 s | 132 MB | 114 s |
   | 6 km tunnel, between random places | 2,000 | 5,000 | 14 s | 871 MB | not tried |
   | The same, all from end to end | 2,000 | 5,000 | 44 s | 2.6 GB | not tried |

   Chromium was headless, and its times vary: in another run, none of the three over 100 MB had opened after
   170 s. The example opens in 1 s. The last row's command took 7.9 GB of memory.
3. **A riser that has to twist gets no warning.** Run A east from 0,0,0 to 3000,0,0, R up to 3000,0,1200, and B
   north to 3000,3000,1200, all 600 wide, with fittings of radius 600. `W,A * B,40,600` is drawn, with exit 0.
   The picture wrings the upper fitting through 90°, which no ordinary fitting does, and it's judged as a plain
   bend. Neither README.md nor NOTES.md mentions a twist.
4. **A near miss of `priority` is ignored without a word.** Add a column named `Priority No`, or `priority` with
   a zero-width space after it. On a segment A of fill 2000, `W,A,20,240,` is then drawn and `W2,A,48,240,1` is
   rejected. Other columns are meant to be ignored, but only this column's absence goes unreported.
5. **A side branch turns a sharp elbow into a crotch.** Run A from 0,0,3000 to 6000,0,3000 and RAMP from there
   to 3000,0,0, with a fitting of radius 600. `W1,A RAMP,20,400` is drawn. Add a segment that goes north from
   that fitting, and W1 is rejected for crossing a crotch, though its own way is unchanged. That's the
   ticket's definition, since the branch is 90° from both.
