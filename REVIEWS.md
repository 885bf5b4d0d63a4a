# Reviews

## 2027-01-06, at 7424204
**I found no bug.** Two things that could hurt a user are for the owner to decide.

### What I tried
I read all of the package's code, and called it from programs that aren't committed.
- README.md's two programs and two tests, from a separate project.
- A throttle's completion: just before, at and after its window's end, with the longest window, beside a debounce, a timeout and another throttle, and inside a share, a switch, a queue and a retry.
- Timers at the end of the clock's range, and over 30 timelines for streams and requests, with odd symbols, huge gaps, bad groups, and replies in the frame of a cancel.
- Eight shapes of loop that waits, and paging by requests. Each ran for 200,000 steps in under half a second, with no growth in memory.
- 200,000 chained shares, nested retries, queued requests that time out, subscribers that come and go, and cases on a bench, and `==` on streams that long. Each took under a second.

### For the owner
1. **Closing the editor can still delay its last save by most of a minute.** This is the open question in NOTES.md, and it's the usual case for someone who types steadily. Take the ticket's editor: a trailing throttle of a minute, and then a queue of saves. Push a value each second, and complete the input a second after the last.

   | Typing stops at | Closed at | The last save starts at |
   |-|-|-|
   | 2s | 3s | 3s |
   | 58s | 59s | 59s |
   | 62s | 63s | 120s |
   | 125s | 126s | 180s |

   So the prompt save only comes in the first minute, or once a minute has passed since the last save. With `:both`, the first row's save starts at 60s. A program that exits on closing loses that edit. Should completion be exempt from rule 6?
2. **A loop with no wait is slow even when it ends.** Let `countdown(n)` be `timer(wait, n - 1).switch_map(:countdown).start_with(n)`, and `empty()` at 0. With a wait of 1us, 64,000 rounds take 0.05 s. With 0s, 8,000 take 1.1 s, 16,000 take 4.8 s and 64,000 take 107 s. `Stream.of` in place of the timer is as slow. Paging through a cache could have this shape. Rule 9 only covers loops that wait, and README.md only warns of one that never ends. Should it be fast, or is a warning enough?

These behave as README.md and NOTES.md say, and I haven't raised them again:
- A `timeout` around each round of a loop slows it down: 4,000 rounds took 1 s, and 16,000 took 19 s.
- A lone subscriber that switches to the same share loses its `scan`'s total.
- A request's number from another network isn't detected. That includes going back to an earlier copy, which uses numbers again: a late reply to the abandoned request was delivered as the answer to a new one.

### What's called proved
In a scratch copy, I made nine slips at once, and every claim was still proved. Among them, a stopped `timeout` left its request uncancelled, a request that I had failed was cancelled too, `collect_orders` dropped cancels, and a queue ignored its limit or dropped values. The tests catch each of the nine. README.md's list of what's proved is corrected in the next commit.
