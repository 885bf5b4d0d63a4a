# Notes

## Rules that must always hold
1. I get my notifications one at a time, in order, and none is lost or repeated. Nothing reaches me after my stream has completed or failed, or after I've unsubscribed.
2. Advancing the clock in one jump gives me the same notifications and orders, with the same timestamps, as advancing it in small steps.
3. A shared upstream handles each event once, however many of us subscribe to it.
4. Once I've switched to a new inner stream, I never hear from the old one.
5. A debounced value only comes after a full quiet period, or at completion.
6. Throttled values never come closer together than the window, even at completion, since a throttle may be guarding a rate limit. Completion never loses the value that a throttle holds: I get it once, before the completion, and as soon as that spacing allows.
7. Each request gets one start, and then one cancel if it's stopped before I end it, and otherwise none.
8. A queueing map never exceeds its limit, and starts its values in order, skipping none.
9. A timeline test passes only if the stream sent just what I drew, and started and cancelled just the requests that I listed, at the times that I drew. A check only stops early if it would have failed anyway.
10. Once a subscription or a request is over, and I've collected its notifications and orders, the network keeps nothing for it. It may keep spare room after a burst, so long as more bursts of that size don't keep adding to it.
11. A stream that loops by switching to itself takes time in step with its rounds. If it waits between them, it keeps nothing of those that are over, apart from that spare room. If it doesn't wait, it may hold memory for each until the call returns. README.md says which operators have to stay outside the loop.
12. While an input or a share hands out a value or an error, the memory needed doesn't grow with its size times the number of listeners that don't keep it, whatever my types are. Each share that it's partway through holds one copy.

## Other rules
- A lone subscriber that switches from a share to the same share starts it afresh, so a `scan` inside loses its total.
- An input, a subscriber, a shared stream or a request's number from another network or bench means whatever has the same number here. If nothing has, the call may panic.
- A network keeps each input and share for as long as it lives, at about 370 bytes for one of each.
- A wait that would end past the clock's range (about 36,000 years) never ends.
- A mismatch draws an event that falls between frames in the frame that it's inside, and one that isn't in the legend as `?`. Its first line gives the exact time and value. A sketch that's cut short ends with `…`.
- Of several wrong requests, a check reports the first in the list.
- A reply that's drawn in the frame of its request's cancel is still sent. If it's too late by then, it changes nothing, and doesn't fail the check. No reply can be drawn after the `!`, since nothing follows one in any timeline.
