# Notes

## Open questions
- Should a guide get the late way home if the evening's last minute passes while the forecast is failing?
  They get "no time is left before --back-by", as they do after any slow answer, and have to give a new one.

## Rules that must always hold
1. The low, middle and high clouds for any one hour come from the same forecast run.
2. A missing cell or a failed grid never counts as clear, and I'm never sent to photograph through it.
3. A stop is judged by the clouds along its viewing direction, however far off, and not by those
   overhead.
4. I'm never on a road while it's closed, under any of its entries, on the route, the fallback or the way
   home, even a late one.
5. I'm back at the base by the promised minute, unless I'm given the late way home. Every plan has the
   full time for every drive, for setting up unless the cameras are already out, and for packing
   whenever they're out.
6. Photography time is only planned when it's dark at that stop.
7. No hour's scores come from a run more than 12 hours older than that hour's *leading run*, which is
   the newest that has all three layers of the hour and gives a score, even 0%, for at least one stop.
8. With no `--date`, an evening that's under way is never swapped for the next one.
9. Every route, fallback and way home starts where the van is.
10. I can follow the route until the fallback's minute, and then the fallback, with no gap.
11. I'm never sent to photograph at a place that I've skipped.
12. The late way home is the only plan that may end after the promised minute, and I'm given it only
    when there's no way back in time.
13. The time in the late way home's message, the minutes in its title and its "Back at" line all agree.
14. Every closure that could have delayed my late way home is on the page.
15. Without a forecast, I'm never sent to photograph.

## Other rules
- The servers' protocols are those in README.md.
- The guide gives each stop's viewing direction. There's no aurora forecast.
- Low cloud is from 0 to 2 km above the stop, middle from 2 to 6, and high from 6 to 12. Hills and
  trees are left to the guide, who chooses the elevation.
- A direction is printed unrounded. A compass point with no degrees after it is exact.
- In each layer, a sight line meets the most cover of any cell on it. Within 100 m of a corner, all
  four cells there may count. Its score is the product of the three layers' clear shares, rounded
  down. A grid stands for the whole hour that it starts.
- Ground beyond a grid's edge, or past the end of a short row, is missing.
- Of an hour's leading run and those issued at most 12 hours before it, the hour comes from the one
  that has all three layers and the fewest sight lines with a missing cell, and from the newest if
  several tie. Nothing older is fetched for that hour. With no leading run, every stop is "?", and the
  run that's shown is the newest that has all three layers, if any has.
- A leading run may be of any age. A run's time is printed with the full date unless it's from the day
  of leaving or the day before.
- Only a 404 means that a grid isn't published. Once an hour has its leading run, an older run that
  fails in any way after its tries, even by a wrong label or a value that's out of range, is passed
  over for that hour. Any other failure means that there's no forecast.
- With no forecast, there's only a page away from the base. If the road server fails too, a place is on
  no road or the evening has run out meanwhile, there's no page, and only that is reported.
- A call gets three tries after a 5xx, a 408, a timeout or a broken connection, even if they take over
  30 seconds. It may get fewer if one of those asks for a long wait.
- A 429 doesn't use up a try. The call waits as long as Retry-After asks, but at least a tenth of a
  second, or for a second if that's absent or unreadable. It fails if its next try would then come more
  than 30 seconds after its first.
- Four hours are fetched at once. While a call has been put off by 429s for over ten seconds, no new
  call to that server starts, so that the other hours can't crowd it out.
- It's dark when the sun is at least 12 degrees below the horizon. The moon is ignored.
- The best route has the highest sum of scores over its minutes of photography. Ties go to less
  driving, then to the earlier return, and then to leaving later.
- The van may wait anywhere. A road has to be open for the whole of a drive along it, and no drive may
  span a closure that ends as it begins.
- There are no one-way closures. Each closes its road both ways.
- Entries with the same name and the same two ends, in either order, are one road. It has all of their
  closures, and the longest of their times. That holds even if they differ in case, in how an accent is
  encoded, or in any spaces or invisible marks, which include all control and format characters.
- For all else, a place's name has to match exactly. So entries whose ends are spelled differently share
  their closures, but each leads only to its own places, and has its own lines in "Closed roads".
- A route has no margin, and may be back at exactly the promised minute.
- The cameras are packed whenever the view falls below the minimum, and set up again if it recovers.
- The fallback replaces the place that gives the route the most clear sky. It starts there, with the
  cameras packed, when the route first begins setting up there. If the route begins by photographing
  there with the cameras already out, it starts at that minute with them out. It's the best plan from
  then on that also skips that place, and its totals count only its own photography.
- A route or a fallback that starts away from the base prints its first wait. One that starts at the
  base doesn't, even if it's the fallback of a route from elsewhere.
- If no photography fits in a plan that starts away from the base, it's the way home: the one with the
  earliest return, then the least driving, and then the later leaving. In place of the route it's titled
  "Way home", and has no fallback. In place of a fallback, its title ends ": go home", with no totals.
- If no photography fits in a plan that starts at the base, no lines are given, even for packing
  cameras that are out. A fallback with no photography isn't a failure.
- If no stop is dark, the forecast server isn't called. Away from the base the page has no table, and at
  the base there's no page.
- With no way back to the base in time, the page ends with the late way home, which is chosen and worded
  like the way home, and has no photography and no fallback. Its title counts the minutes that really
  pass from `--back-by` to the return.
- The late way home may be up to 12 hours late, and exactly 12 counts. If there's none, the page ends
  with the closed roads, and the message has no earliest time.
- "Closed roads" covers the time from the start to `--back-by`. With no way back in time, it goes on to
  the late return, or to 12 hours after `--back-by` if there's no late way home. A closure's end is shown
  if it comes before the end of that span, and times carry the zone if the clocks change in it.
- If the clocks change between the start and the late return, the times in the late way home's lines and
  in its message carry the zone. The table, and a message with no earliest time, go by the evening alone.
- With no way back in time, a time in "Closed roads", the late way home or its message has its weekday
  in front if it's 24 hours or more after the start, by the clock. No other page's times do.
- Away from the base, the one call to the road server also asks about the 12 hours after `--back-by`.
- With `--cameras-out`, the plan either photographs from its first minute, in any one of that place's
  directions and for as little as a minute, or begins by packing. If those tie, it photographs.
- The van may drive through or wait at a skipped place. Skipping changes neither the table nor the
  choice of runs. The line under the heading has each skipped place once, in the tour's order.
- `--date` is the day of leaving. Without it, that's yesterday until the tour's clock first shows or
  skips past that evening's `--back-by`, and otherwise today. `--back-by` is on the next day if it's
  earlier than `--leave`, and they can't be equal.
- If `--leave` has passed, the plan starts at the next whole minute.
- With `--from` and no `--date`, an evening whose `--leave` is still to come is refused, even at the base.
- With any `--from`, an evening of over 20 hours is refused, before its date is looked at or the servers'
  settings are read. That goes by the two times as they're given, to the second, even if the clocks change.
- A `--skip` has to be a stop's place, and `--cameras-out` needs a `--from` that's a stop's place. Those
  are refused before the servers' settings are read. A `--from` has to be on one of the server's roads.
- If the clocks show a time twice, the evening is the shorter one.
- A `--back-by` that the clocks skip means the moment when they skip it. A skipped `--leave` is read as if
  they hadn't changed yet. So when 03:00 becomes 04:00, 03:30 is 04:00 as `--back-by`, and 04:30 as `--leave`.
- A base or a stop that's on none of the server's roads is a mistake in the tour.
- A stop is within 85 degrees of the equator, and none of the tour's durations is over a day.
