# Notes

## Open questions
- SPEC.md doesn't say what a shared stream does once it has ended or lost its last subscriber. Here it stops, and the next subscriber starts it afresh, as in RxJS. So "once" means once for all who are subscribed at the time. A lone subscriber that switches from a share to the same share restarts it too, so a `scan` inside loses its total, which it keeps if anyone else is listening. Should a share run on until the end of the call?
- SPEC.md has one function carry out every kind of step, so the types can't stop it from giving a filter's answer to a map. That's taken to be a bug in the caller, and it panics.
- Should a network refuse an input, a subscriber or a shared stream that came from another? Here it means whatever has the same number, or panics. So a mix-up can push into the wrong input, or end someone else's subscription and take their notifications, with no warning. The same goes for two benches. To refuse it, the caller would have to give each network an id.
- Should a caller be able to release an input or a share? Here a network keeps each for as long as it lives, at about 370 bytes for one of each. For replies to many requests, use one input, and filter it by a tag that holds the request's id.
- Should a loop with no wait be cut off? Here a step that switches to a stream which at once runs that step again, without end, never returns, and fills memory. Retrying an input with no wait does that, since one that has failed fails again at once. The alternative is a limit on the switches in one instant, which could also refuse a long burst.

## Rules that must always hold
1. Nothing reaches me after my stream has completed or failed, or after I've unsubscribed.
2. I get my notifications one at a time, in order, and none is lost or repeated.
3. Advancing the clock in one jump gives me the same notifications, with the same timestamps, as advancing it in small steps.
4. A shared upstream handles each event once, however many of us subscribe to it.
5. Once I've switched to a new inner stream, I never hear from the old one.
6. A debounced value only comes after a full quiet period, or at completion, and throttled values never come closer together than the window.
7. A timeline test passes only if the stream sent just what I drew, at the times that I drew.
8. Once my subscription has ended and I've collected everything, the network keeps nothing for me.
9. A stream that polls or retries, by waiting and then switching to itself, keeps nothing of the rounds that are over, and doesn't slow down. README.md says which operators have to stay outside the loop.

## Other rules
- A wait that would end past the clock's range (about 36,000 years) never ends.
- A mismatch draws an event that falls between frames in the frame that it's inside, and one that isn't in the legend as `?`. Its first line gives the exact time and value. Its sketch stops, with `…`, at ten more notifications than were expected.
