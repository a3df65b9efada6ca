# Notes

## Rules that must always hold
1. The low, middle and high clouds for any one hour come from the same forecast run.
2. A missing cell, a failed grid or a failed forecast never counts as clear, and I'm never sent to
   photograph through it.
3. A stop is judged by the clouds along its viewing direction, however far off, and not by those
   overhead.
4. No hour's scores come from a run more than 12 hours older than that hour's *leading run*, which is
   the newest that has all three layers of the hour and gives a score, even 0%, for at least one stop.
5. I'm only sent to photograph where it's dark, and never at a place that I've skipped.
6. I'm never on a road while it's closed, under any of its entries, on the route, the fallback or the way
   home, even a late one.
7. I'm back at the base by the promised minute. The one exception is the late way home, which I'm given
   only when there's no way back in time.
8. Every plan has the full time for every drive, for setting up unless the cameras are already out, and
   for packing whenever they're out.
9. Every plan starts where the van is. So I can follow the route until the fallback's minute, and then the
   fallback, with no gap.
10. With no `--date`, an evening that's under way is never swapped for the next one.
11. The time in the late way home's message, the minutes in its title and its "Back at" line all agree.
12. Every closure that could have delayed my late way home is on the page.

## Other rules
These are the ones that neither SPEC.md nor README.md gives.

### The command line
- With no `--date`, yesterday's evening is under way until the tour's clock first shows or skips past its
  `--back-by`. `--back-by` is on the next day if it's earlier than `--leave`, and they can't be equal.
- If `--leave` has passed, the plan starts at the next whole minute.
- If the clocks show a time twice, the evening is the shorter one. A `--leave` that they skip is read as if
  they hadn't changed yet. So when 03:00 becomes 04:00, 03:30 is 04:30 as `--leave`, but 04:00 as `--back-by`.
- The rules for `--from` apply even if it names the base. Its 20 hours go by the two times as they're given,
  to the second, even if the clocks change, and are checked before the date is looked at.
- A `--skip` has to be a stop's place, and `--cameras-out` needs a `--from` that's a stop's place. Those
  mistakes, and any in the evening's times, are refused before the servers' settings are read.
- A stop is within 85 degrees of the equator, and none of the tour's durations is over a day.

### The sky
- It's dark when the sun is at least 12 degrees below the horizon. If no stop is dark, the forecast server
  isn't called. Away from the base the page then has no table, and at the base there's no page.
- Low cloud is from 0 to 2 km above the stop, middle from 2 to 6, and high from 6 to 12. Hills and
  trees are left to the guide, who chooses the elevation.
- In each layer, a sight line meets the most cover of any cell on it. Within 100 m of a corner, all
  four cells there may count. Its score is the product of the three layers' clear shares, rounded
  down. A grid stands for the whole hour that it starts.
- Ground beyond a grid's edge, or past the end of a short row, is missing.
- A leading run may be of any age. Of that run and those issued at most 12 hours before it, the hour comes
  from the one that has all three layers and the fewest sight lines with a missing cell, and from the newest
  if several tie. Nothing older is fetched for that hour. With no leading run, every stop is "?", and the
  run that's shown is the newest that has all three layers, if any has.

### Servers that fail
- Only a 404 means that a grid isn't published. Once an hour has its leading run, an older run that
  fails in any way after its tries, even by a wrong label or a value that's out of range, is passed
  over for that hour. Any other failure means that there's no forecast.
- Away from the base, a failed forecast is only reported with a page. If the road server fails too, a place
  is on no road or the evening has run out meanwhile, there's no page, and only that is reported.
- A call gets three tries after a 5xx, a 408, a timeout or a broken connection, even if they take over
  30 seconds. It may get fewer if one of those asks for a long wait, and a reply with no length that breaks
  off gets only the one.
- A 429 doesn't use up a try. The call waits as long as Retry-After asks, but at least a tenth of a
  second, or for a second if that's absent or unreadable. It fails if its next try would then come more
  than 30 seconds after its first.
- Four hours are fetched at once. While a call has been put off by 429s for over ten seconds, no new
  call to that server starts, so that the other hours can't crowd it out.

### The roads
- A closure closes its road both ways. A road has to be open for the whole of a drive along it, and no
  drive may span a closure that ends as it begins.
- A road that's listed more than once takes the longest of its times. The invisible marks that are
  overlooked in its entries include all control and format characters.
- Entries whose ends are spelled differently share their closures, but each leads only to its own places,
  and has its own lines in "Closed roads".

### The plan
- The best route has the highest sum of scores over its minutes of photography. Ties go to less
  driving, then to the earlier return, and then to leaving later.
- The van may wait anywhere, and may drive through a skipped place.
- The cameras are packed whenever the view falls below the minimum, and set up again if it recovers.
- With `--cameras-out`, the plan either photographs from its first minute, in any one of that place's
  directions and for as little as a minute, or begins by packing. If those tie, it photographs.
- The fallback replaces the place that gives the route the most clear sky. It starts there, with the
  cameras packed, when the route first begins setting up there. If the route begins by photographing
  there with the cameras already out, it starts at that minute with them out. It's the best plan from
  then on that also skips that place, and its totals count only its own photography.
- The way home, late or not, has the earliest return, then the least driving, and then the later leaving.
  It has no photography and no fallback. The late one may be exactly 12 hours late.
- If no photography fits in a fallback that starts away from the base, it's the way home, and its title
  ends ": go home", with no totals. A fallback with no photography isn't a failure.
- If no photography fits in a route or a fallback that starts at the base, no lines are given, even for
  packing cameras that are out.

### The page
- The line under the heading has each skipped place once, in the tour's order. Its scores stay in the table.
- A direction is printed unrounded. A compass point with no degrees after it is exact.
- A run's time is printed with the full date unless it's from the day of leaving or the day before.
- A plan that starts away from the base prints its first wait. One that starts at the base doesn't, even
  if it's the fallback of a route from elsewhere.
- "Closed roads" covers the time from the start to `--back-by`, and shows a closure's end if that comes
  sooner. Times carry the zone if the clocks change in that period.
- With no way back in time, that period goes on to the late return, for "Closed roads", the late way home
  and its message. In those, a time has its weekday in front if it's 24 hours or more after the start, by
  the clock. The table goes by the evening alone, and the title counts the minutes that really pass.
- If there's no late way home either, the page ends with "Closed roads", whose period goes on for 12 hours
  after `--back-by`. The message has no earliest time, and goes by the evening alone.
