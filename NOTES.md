# Notes

## Open questions
- **How many stations make an event?** The spec only rules out one. The default is three, since the
  timing at two stations fits almost any source. It's a setting, and can't go below two.
- **How fast are the waves?** The spec gives no model of the crust, so there's one speed for P and
  one for S. Their defaults, and the trigger's, need trying on the network's own recordings.

## Rules that must always hold
1. A disturbance at only one station never becomes an event.
2. Each pick names an exact sample: one that was pushed, with that sample's own time.
3. Each pick comes out exactly once, in one event or as unmatched.
4. The restart after a data gap is never mistaken for an arrival.
5. The picks of an event fit the distances between their stations.
6. While data comes on time, the results don't depend on how it's cut into blocks, which station
   pushes first, or how often the daemon polls.
7. A bad block is refused, changes nothing, and doesn't bring the daemon down.
