# Reviews

## 9 January 2027, at c46b2f5

Two bugs, neither of which puts the van on a closed road, and five questions for the owner. Each was
seen in the built program. The cases use this tour: the base is Ivalo, with 15 minutes to set up and 10
to pack, and Inari is a stop. The E75 takes 35 minutes from Ivalo to Inari, and the old road 50. The sky
is 90% clear, and no road is closed unless the case says so.

### Bugs

**1. On the night when the clocks go forward, a guide who'll be back 55 minutes early is told that
they're late.** The clocks go from 03:00 to 04:00 on 26 March 2028.

- Input: `--date 2028-03-26 --leave 01:30 --back-by 03:00 --from Inari`.
- Right answer: the van is back at 02:05, before the promised 03:00, so a plan that's in time. With
  `--back-by 02:59` it gives "Way home" and exits with 1, and a later promise can't make the same return
  late. The late way home is only for when there's no way back in time (rule 12 in NOTES.md).
- What it did: "Late way home: 5 min late", "no way back to Ivalo by 02:00: the earliest is 02:05", and
  exit 4. With `--leave 02:10` it gives no way home at all: "no time is left before --back-by", exit 2.
  From the base, `--date 2028-03-25 --leave 21:00 --back-by 03:00` ends at 02:00 and loses an hour.
  `--back-by 03:30` likewise becomes 02:30.

A test expects that 02:30, and NOTES.md's line on a time with "two meanings" may be meant to cover it.
But nobody who promises 03:00 means 02:00, and NOTES.md also has the evening under way until the clock
"shows or skips past" `--back-by`.

**2. A reply that breaks off gets no second try if it has no Content-Length.** This one is minor.

- Input: `--date 2028-01-09 --leave 21:00 --back-by 01:30`. The road server answers 200 with
  `Connection: close` and no length. It sends half of its first reply and closes, and any later reply
  would be whole.
- Right answer: the usual page. NOTES.md gives a call three tries after a broken connection. Whole
  replies with no length are accepted, and the same break with a length is tried again.
- What it did: one call, and exit 3 with "the response isn't the expected JSON: must be JSON, but ends
  too soon". A grid that's cut the same way ends it with "the response only ended because the connection
  closed, so it may be incomplete".

### For the owner to decide

These follow NOTES.md or the ticket, but could hurt a guide. The worst is first.

1. **Should "Closed roads" reach as far as the late way home?** This is the open question in NOTES.md.
   Close both roads from 01:30 to 06:00, and run `--date 2028-01-10 --leave 01:00 --back-by 01:30 --from
   Inari`. The page says "No roads are closed.", and then "01:00-06:00  Wait at Inari". A guide who
   believes the first line will set off, and be on the E75 when it closes. If they're closed until
   further notice, it's "No roads are closed." and "no way back", with no reason given.
2. **Should a `--leave` just after `--back-by` be refused with `--from`?** A guide who gives the time now
   as `--leave`, as in the ticket, gets a late way home at 00:46. At 01:35, `--leave 01:35 --back-by 01:30
   --from Inari --cameras-out` is taken for an evening of almost 24 hours, with or without `--date`. It
   exits with 0, photographs until 07:59, and is "Back at Ivalo" at "01:30". Only the heading's weekday
   shows that this is the next night.
3. **Should the way home need the forecast?** With the forecast server giving 503s and the road server
   well, the ticket's first case prints no page and exits with 3, though its answer needs no clouds.
4. **Should a time on the next day say so?** Close the E75 until 17:20 the next day, and the old road
   until further notice. `--date 2028-01-09 --leave 17:00 --back-by 06:00 --from Inari` prints
   "17:00-17:20  Wait at Inari" for a wait of over 24 hours, and lists the E75 just as closed "from
   17:00". Only "715 min late" warns the guide not to drive in 20 minutes.
5. **Should the hour that the autumn clocks repeat be usable from the roadside?** `--date 2028-10-29
   --leave 03:05 --back-by 03:50 --from Inari` is refused with "no time is left", though the drive fits
   in either 03:00 hour.

### What was tried, and found sound

- 6,000 random nights over real sockets, with closures, unpublished grids, missing cells, any start,
  skips, three time zones and changes of the clocks. None panicked. About 5,300 were compared with a
  separate model of the sun, the sight lines, the choice of run and the planner, and the rest were too
  close to twilight or began or ended in a repeated hour. Every route, fallback, way home and late way
  home (814) could be followed, and matched the model's on clear sky, driving and return. On 17 nights a
  score was more cautious than the model's, and on none was it clearer.
- Planning after midnight by the real clock, and the edges of being 1 and 720 minutes late.
- Tours that are cut short, doubled, misspelled, linked or piped in, and names with accents, quotes and
  control characters.
- Servers that hang, drip, reset, redirect, compress, limit their rate or send odd values and times.
- The largest replies. Grids of 16 MB took 1.5 s and 720 MB, and 204,000 roads took 10 s and 900 MB.

### What's called proved

Five slips were made in a copy, and every claim was still proved. Each fails the tests. README.md is
corrected to call these only tested:

- asking the road server about no time at all;
- dropping every closure from the conditions that the late way home is planned and checked with;
- adding a minute to the late way home's title;
- miscounting the sight lines that have a cell missing, which decides the run;
- exiting with the wrong code.
