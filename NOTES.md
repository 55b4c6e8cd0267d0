# Notes

## Rules that must always hold
1. A cable is drawn only if each segment of its route connects to the next, it crosses no crotch of a wye, and
   every fitting that it passes has at least its minimum radius. That goes for any priority, and for a route
   that's found as for one that's typed.
2. The cross-sections of the cables in a segment never add up to more than its rated fill, whatever their
   routes and priorities.
3. Every cable appears once in the output, either drawn or rejected. A row that looks like a cable is never
   swallowed by another, but for the limit that README.md gives.
4. No cable is rejected without cause. A rejection gives the true reason, and names the first fault on the
   route, whether that's a gap, a crotch or a tight fitting.
5. A route that's found for a `*` matches what was asked, and no shorter match would have taken that cable at
   its place in the queue. It's rejected only if no match would take it, or if the shortest with room for one
   pass overfills a segment by passing it again.
6. An open route never changes the verdict on a cable without a `*`, whatever their priorities.
7. Given back as the schedule, with the same trays, a pull list has every cable drawn, and the same figures on
   every tag. No row that's added under it changes the verdict on one of its cables.
8. Cables are painted, singly or bundled, wherever drawn cables run, and nowhere else. No tray is painted
   across a crotch.
9. Every segment's id and cable count can be told apart and read on the drawing, in any script, with nothing
   over them. A tag points to the segment or fitting that it names.
10. No tag overlaps another, runs off the sheet, touches the heading or the table, or hides a red ring or the
    place that a tag points to.

## Other rules
These are the ones that neither SPEC.md nor README.md gives.

### Reading the files
- The tray file is refused if it has no segments, an id is used twice, a segment has no length, two fittings
  share a point, or a fitting isn't where two or more segments end.
- The schedule is refused if an id is used twice, or one of its five columns is. A column's name may be in
  any case. Blank rows are skipped.
- Ids are case-sensitive, and can't hold a control character or a mark that changes the direction of text.
  Ids that only look alike are different, as they are if one has a zero-width character.
- Any Unicode space counts as a space, such as a no-break one, so a segment's id can't hold one.
- Lines end in LF or CR LF. A file with a lone CR between two lines is refused, and so is a tray file
  with any other kind of line break there, such as U+2028.
- A number that needs more than three decimals is refused, and never rounded. So is one in the schedule
  with an exponent. Coordinates are within 10^12 mm of 0, widths and radii are at most 1 km, a diameter
  is at most 1 m, and a fill is at most 10^12 mm².
- A priority's digits are 0 to 9. It may have leading zeros, so `07` is 7.
- For a line to look like a cable, any number will do, even one that would be refused, such as 0 or 1e2.

### Following a route
- Two ends meet only if their coordinates are exactly equal. A turn within 0.1° of 180° doubles back, and no
  fitting allows it.
- A cable runs the whole length of each segment, so it can't leave by the end that it came in by.
- An empty route or an unknown segment id rejects that cable alone.
- A route with a gap, or a full segment, has no failing fitting, so the rejection names the segments.
- If one fitting is both crossed at its crotch and too tight, the crotch is named. Doubling back, and a
  corner with no fitting, are never called a crotch.
- A rejection says which kind of turn it was, and rounds its angle to 0.1°. A corner that would round to 0.1°
  is "just over 0.1°", and a crotch that would round to 100° is "just over 100°".

### Fill
- Fill is only checked once the whole route is clear, and the first segment on it that's too full is named.
- A rejected cable takes no room, so a later, thinner one may still fit.
- A route may loop through a segment again, and then counts again in its fill, its cable count and a bundle's 50.
- A cross-section is that of a circle, rounded up to 0.001 mm².

### Open routes
- Only a `*` that's a word by itself opens a route, so `A*B` is an id. A fitting or a cable may be named `*`.
- Ids with no `*` between them have to connect, or no run of trays matches.
- Inside a longer route, the `*` of `A * A` may stand for a loop: the two ids are one pass through A where
  that's shortest, and two where only a loop leads on.

### Warnings
- A segment is too short for its fittings only if it's short by over 1 mm. A crotch never counts toward that.
- A column's name needn't have `priority` as a word by itself to be warned of, so `CablePriority` is.

### What's written
- The view is from above and from the south-east. The floor that's drawn is at the lowest tray end.
- A fitting has a curve between each two of its segments, except across a crotch or where they double back.
- A cable is painted from the straight part of its first segment to that of its last.
- A leader points to the middle of its segment's straight part, or of its fitting's curve. If another
  tray is in the way, it moves along or across its own to a point that's in view. If it finds none, it
  stays in the middle.
- The table gives a found route as it does a typed one, without its length.
- On the drawing, an id's own parts run in the direction of its first letter. The printed report adds no mark
  of direction.
- The pull list's lines end in LF. Its ids are written as they are, so that they read back the same, even
  one that a spreadsheet would take for a formula. It has none of the schedule's other columns.
- If the pull list can't be written, no report is printed, though the drawing may have been saved.
