# Notes

## Open questions about the spec
- **Does "going on" mean the whole route?** We take it to mean the quickest way that's still
  ahead, so that a group isn't sent down at the first shortcut while a later one would do. The card
  names the shortcuts that each time counts on, and also gives a time for the whole route.
- **Which trials does a time's share count?** All of them, each as if it left the junction at that
  time and kept to the way that the card names. A group that's late because it's having a slow day
  has a worse chance than that, so a careful leader raises the share or adds spare minutes.
- **How do people tire and vary?** The spec gives no numbers. Those in README.md are our own
  estimates, and haven't been fitted to a club's records.

## Rules that must always hold
1. The group never leaves a junction before its last member arrives.
2. Arrival minutes are those of a plain run, which plays one outing at a time.
3. A group that leaves by a time on the card is down in time in at least the chosen share of the
   trials, whichever way it came to that junction.
4. Nobody is hurried for nothing: a minute later would miss that share.
5. Bringing the deadline forward never makes a time on the card later.
6. "In time" means both before dark and in time for the last bus.
