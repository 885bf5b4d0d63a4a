# Notes

## Rules that must always hold
1. Nothing reaches me after my stream has completed or failed, or after I've unsubscribed.
2. I get my notifications one at a time, in order, and none is lost or repeated.
3. Advancing the clock in one jump gives me the same notifications and orders, with the same timestamps, as advancing it in small steps.
4. A shared upstream handles each event once, however many of us subscribe to it.
5. Once I've switched to a new inner stream, I never hear from the old one.
6. A debounced value only comes after a full quiet period, or at completion, and throttled values never come closer together than the window.
7. A timeline test passes only if the stream sent just what I drew, and started and cancelled just the requests that I listed, at the times that I drew.
8. Once my subscription has ended and I've collected everything, the network keeps nothing for me.
9. A stream that polls or retries, by waiting and then switching to itself, keeps nothing of the rounds that are over, and doesn't slow down. README.md says which operators have to stay outside the loop.
10. Each request gets one start, and then one cancel if it's stopped before I end it, and otherwise none.
11. A queueing map never exceeds its limit, and starts its values in order, skipping none.
12. Once a request is over and I've collected its orders, the network keeps nothing for it.
13. Completion never loses the value that a throttle holds. I get it once, before the completion, and as soon as rule 6 allows: at once, unless the throttle sent a value less than a window ago.
14. Until its upstream completes, a throttle sends the same values, at the same times, as if it never would.
15. Stopping a check early only ever shortens one that fails. It passes exactly when it would have if it had run on.
16. While an input or a share hands out a value or an error, the memory needed doesn't grow with its size times the number of listeners that don't keep it, whatever my types are. Each share that it's partway through holds one copy.
17. A loop with no wait takes time in step with its rounds, though it may hold memory for each until the call returns. README.md says which loops still slow down.

## Other rules
- Throttled values stay a window apart even at completion, since a throttle may be guarding a rate limit. With a trailing throttle of 100, "a" at 0, "b" at 110 and completion at 120, I hear "a" at 100, and "b" and completion at 200.
- After a burst, a network may keep spare room for later work, so long as more bursts of that size don't keep adding to it. Rules 8, 9 and 12 allow that.
- A share stops once it has ended or lost its last subscriber, and the next subscriber starts it afresh. So does a lone subscriber that switches from a share to the same share, and a `scan` inside then loses its total.
- A step that gives the wrong kind of answer panics.
- An input, a subscriber, a shared stream or a request's number from another network or bench isn't detected. It means whatever has the same number here, and if nothing has, the call may panic.
- A network keeps each input and share for as long as it lives, at about 370 bytes for one of each.
- A loop with no wait isn't cut off. A step that switches to a stream which at once runs that step again, without end, never returns, and fills memory.
- A wait that would end past the clock's range (about 36,000 years) never ends.
- A mismatch draws an event that falls between frames in the frame that it's inside, and one that isn't in the legend as `?`. Its first line gives the exact time and value. Its sketch stops, with `…`, at ten more notifications than were expected.
- If a check finds both a wrong request and a wrong output, it reports the request, since that decides which replies were sent. Of several wrong requests, it reports the first in the list. A check that stops early only judges what it has seen, so a request or an earlier case that would have gone wrong later isn't blamed.
- A reply that's drawn in the frame of its request's cancel is still sent. If it's too late by then, it changes nothing, and doesn't fail the check. No reply can be drawn after the `!`, since nothing follows one in any timeline.
