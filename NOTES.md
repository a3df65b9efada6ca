# Notes

## Open questions
- SPEC.md names no real forecast server or road server, so this project defines both protocols
  (README.md). Which services will it really call? Each has one small module to adapt.
- SPEC.md doesn't say what "a fallback" is. Here it's a second whole evening, from the base, that
  does without the place that the route relies on most. Should it start from that place instead?
- SPEC.md has no aurora forecast, so the guide gives each stop's viewing direction.

## Rules that must always hold
1. The low, middle and high clouds for any one hour come from the same forecast run.
2. A cell that the forecast lacks never counts as clear, and I'm never sent to photograph through it.
3. A stop is judged by the clouds along its viewing direction, however far off, and not by those
   overhead.
4. I'm never on a road while it's closed, on the route or on the fallback.
5. I'm back at the base by the promised minute, with the full time for every drive, and for setting
   up and packing at every stop.
6. Photography time is only planned when it's dark at that stop.
