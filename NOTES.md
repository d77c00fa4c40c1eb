# Notes

## Rules that must always hold
1. A disturbance at only one site never becomes an event, however many sensors are there.
2. Each pick names an exact sample: one that was pushed, with that sample's own time.
3. Each pick comes out exactly once, in one event or as unmatched.
4. The restart after a data gap is never mistaken for an arrival.
5. The picks of an event fit the distances between their stations.
6. While data comes on time, the results, locations and peaks included, don't depend on how it's cut
   into blocks, which station pushes first, or how often the daemon polls. Data is on time if each
   sample is pushed before any poll that's more than `max_delay_s` after the sample's own time.
7. A bad block is refused, changes nothing, and doesn't bring the daemon down. A date that's too far
   ahead can only be told from the caller's `now_us`.
8. An earthquake is reported once, within the limits that README.md gives. That covers its arrivals
   in range, and at far stations out to at least twice `max_range_km`.
9. An event's residuals, rms and gap belong to the very location that it reports, and every number
   is finite.
10. The layers affect events only by keeping a repeat out. They never add, change or delay an event,
    and separate earthquakes stay separate. `pick_error_s` changes only a location's errors.
11. A pick's peak is finite, and comes from its own wave at its own station.
12. Peaks and `peak_window_s` never affect what's picked, grouped or located.
13. Steady noise gives no events, and a clear earthquake gives one, within the limits that README.md
    gives.
14. A site has no more say with several sensors than with one. In grouping and in keeping repeats
    out, it has at most one P and one S. Each scores by its best sensor, and counts if any sensor's
    pick does.

## Other rules

### Blocks and gaps
- A block is refused whole if it overlaps the station's last one by more than half a sample, or if
  it starts or ends more than 2^60 microseconds (36,000 years) from 1970. An empty block is checked
  like any other, and makes no gap.
- Sample rates are whole numbers of hertz, and a station's never changes.
- A channel that holds one value for `flat_s`, and for at least 8 samples, counts as a gap when it
  stops and again when it moves. That covers clipping that lasts so long, and test data with no
  noise.
- An arrival is lost if it comes in the last 0.3 s (by default) before a gap or the end.
- A station is waited for until its next sample is over `max_delay_s` late. A pick from before the
  time that's been given up on is unmatched, so that backfilled data can't report an earthquake
  again.
- Nothing is saved, so a new picker starts with a warm-up and numbers samples from 0.

### Picking
- Vertical energy can always trigger. Horizontal energy only can while a P's S may be on its way.
- The unforeseen part of a small rise has to rise by the whole ratio with 12 samples in the short
  window, and by less with more, down to 3 for a ratio of 4 with 27 samples or more. In a surge, any
  rise that reaches the horizontal ratio triggers.
- An onset is an S if it adds more energy to the average horizontal channel than to the vertical.
  That's judged up to `short_window_s` or `flat_s` after its trigger, whichever is longer. While a
  P's S may be on its way, the next onset is also an S if horizontal energy grows by over 4 times as
  large a factor as vertical.
- A wave that builds up is picked once. Until it starts to fade, or for about `long_window_s`,
  another wave of its phase is only picked if it's at least four times as large.
- A surge has faded once its vertical energy is down to half of its mean since it began, and its
  horizontal energy down to its mean.

### Peaks
- A flat channel stops a wave at the first of its equal values. If the samples stop while a new
  onset waits to be confirmed, the wave is measured up to that onset, though it may never be picked.
- A decided event or unmatched pick waits until its waves have been measured, and later ones of its
  kind wait behind it. A peak takes the samples of its window, and 0.9 s more (by default) to show
  that no pick or flat stretch starts in it. They're waited for until they're `max_delay_s` late, or
  until as long as they last has passed since the push that gave the pick, whichever is later. The
  peak is then that of the samples that came, and it isn't corrected if the rest come later.

### Grouping
- If n sites agree on a source, at least half of the n nearest have to be among them. A site may be
  down, so it's only counted if it has a pick in the minute or so being grouped. That can't be
  another earthquake's known arrival, or a pick of the same phase as the one that the search starts
  from, if it's too far from that one in time to be the same wave.
- If most of an event's pairs have another P pick between their P and S, those later picks are tried
  in place of its own. Their source wins if it keeps most of the S picks and at most half of the P
  picks, and scores over three quarters as much.
- An earthquake with too few sites in range gives no event, however many far ones pick it.
- A wave that an event has no pick for, at a far station or in range, is matched to the one pick of
  its phase that's closest to when it's due, and that pick comes out unmatched. It has to be within
  `tolerance_s`, plus `speed_error` of the travel time, or twice `speed_error` in range. An S wave
  can also be matched to a P pick: in range if `min_pairs` is 0, and at a far station if the event
  has no S pick at all.
- Where a site has only the P or only the S of those, it may go in another earthquake's event,
  unless the first has that wave from another sensor. It's refused if such picks are a third or more
  of that event's, and either half its sites have no others, or it has other picks to use in their
  place.
- An event is rough if its picks miss by about a third of their tolerance, or more. Its scatter is
  `tolerance_s` times 4 either side of its P wave, out to 2.5 times its farthest station's range.
- An event is refused as an earlier one's twin if their origin times agree, to within `tolerance_s`
  plus `speed_error` of the travel time, and their ranges agree to within a quarter.
- Overlapping events may come out in a different order from their origin times.

### Locations and repeats
- Layers are numbered from 0 in messages, as stations are. An empty list of layers is none given.
- A station below sea level is in whichever layer holds its depth.
- A station that's right at the epicenter lies in no direction, so it doesn't narrow the gap.
- If several of an event's picks tie for first, the lowest station number is the first.
- The source that shows an event to be a repeat has to suit five sixths of the earlier one's picks,
  two thirds of the later one's, and half of the later one's of each phase. It's the earlier one's
  location, or else that of both together, if their origin times are within 3.6 s (by default) and
  their first stations within twice the range. It suits a pick that's within `tolerance_s` of when
  its wave is due, plus `speed_error` of the time since the two events' first pick. The later
  event's picks only count for waves that the earlier has no pick for, though a P pick counts as the
  S if neither has an S at that site.
