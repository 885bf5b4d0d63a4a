# Reviews

## 2027-01-06, at 7424204
**I found no bug.** Two things that could hurt a user are for the owner to decide.

### What I tried
I read all of the package's code, and called it from programs that aren't committed.
- README.md's two programs and two tests, from a separate project.
- A throttle's completion: just before, at and after its window's end, with the longest window, beside a debounce, a timeout and another throttle, and inside a share, a switch, a queue and a retry.
- Timers at the end of the clock's range, and over 30 timelines for streams and requests, with odd symbols, huge gaps, bad groups, and replies in the frame of a cancel.
- Eight shapes of loop that waits, and paging by requests. Each ran for 200,000 steps in under half a second, with no growth in memory.
- 200,000 chained shares, nested retries, queued requests that time out, subscribers that come and go, and cases on a bench, and `==` on streams that long. Each took under a second.

### For the owner
1. **Closing the editor can still delay its last save by most of a minute.** This is the open question in NOTES.md, and it's the usual case for someone who types steadily. Take the ticket's editor: a trailing throttle of a minute, and then a queue of saves. Push a value each second, and complete the input a second after the last.

   | Typing stops at | Closed at | The last save starts at |
   |-|-|-|
   | 2s | 3s | 3s |
   | 58s | 59s | 59s |
   | 62s | 63s | 120s |
   | 125s | 126s | 180s |

   So the prompt save only comes in the first minute, or once a minute has passed since the last save. With `:both`, the first row's save starts at 60s. A program that exits on closing loses that edit. Should completion be exempt from rule 6?
2. **A loop with no wait is slow even when it ends.** Let `countdown(n)` be `timer(wait, n - 1).switch_map(:countdown).start_with(n)`, and `empty()` at 0. With a wait of 1us, 64,000 rounds take 0.05 s. With 0s, 8,000 take 1.1 s, 16,000 take 4.8 s and 64,000 take 107 s. `Stream.of` in place of the timer is as slow. Paging through a cache could have this shape. Rule 9 only covers loops that wait, and README.md only warns of one that never ends. Should it be fast, or is a warning enough?

These behave as README.md and NOTES.md say, and I haven't raised them again:
- A `timeout` around each round of a loop slows it down: 4,000 rounds took 1 s, and 16,000 took 19 s.
- A lone subscriber that switches to the same share loses its `scan`'s total.
- A request's number from another network isn't detected. That includes going back to an earlier copy, which uses numbers again: a late reply to the abandoned request was delivered as the answer to a new one.

### What's called proved
In a scratch copy, I made nine slips at once, and every claim was still proved. Among them, a stopped `timeout` left its request uncancelled, a request that I had failed was cancelled too, `collect_orders` dropped cancels, and a queue ignored its limit or dropped values. The tests catch each of the nine. README.md's list of what's proved is corrected in the next commit.

## 2027-01-06, second review, at e773c7e
**I found one bug, in the test kit,** and none in the network. Three more things are for the owner to decide.

### The bug
**If a stream should complete but keeps growing, a check takes minutes and gigabytes to say so, or fills memory and never does.** Take a bench with frames of 10ms, the default overtime, and `a` for "a".

| | A ticker for each tick | A poll that starts itself twice |
|-|-|-|
| Stream | `interval(10ms, "a").queue_map(:ticker, 1_000_000)` | `timer(10ms, "a").switch_map(:fork)`, called `poll()` |
| Its step answers | `interval(10ms, "a")` | `merge([poll(), poll()]).start_with("a")` |
| Expected timeline | `--(a\|)` | `-(a\|)` |
| With `.take_first(1)` on the stream | Passes | Passes |
| Without it, the right answer | A mismatch: "expected complete at 20ms, but got next(a) at 30ms" | A mismatch: "expected complete at 10ms, but got next(a) at 20ms" |
| What the check did | Gave that after 95 s and 4.6 GB in `stet test`, or 27 s when built. Under a test's usual limit of 30 s, it only says "ran out of time" | Had no answer after 30 s and 4.3 GB when built, and I stopped it. Each round doubles the work |

The answer should come at once, since it's settled in the first few frames: with an overtime of 100 for the first and 10 for the second, the check gives that same report in under 0.1 s. Leaving out a `take_first` is the kind of slip that the bench is there to explain. README.md's advice to end an endless stream's timeline with `!` doesn't help, since the user expects this one to end, and a `!` can't follow a `|`.

### For the owner
1. **A push briefly needs a copy of its value for every listener, all at once.** With 10,000 subscribers that each filter one input, pushing a text of 100 KB peaked at 990 MB, though every filter dropped it. With `Frozen<Text>` as the value type, the peak was 13 MB. A server that gives each client a filter could run out of memory on one large message. Should it need less, or should README.md recommend `Frozen`?
2. **README.md's whole loop waits before it collects the orders of `subscribe`.** That's right for its search box, which asks for nothing at first. But with `Texts.request("load")` as the stream, it waited with no time limit, and the request didn't start until other news came. The text below the loop says to collect after `subscribe`, but people copy the example. Should the loop do so?
3. **A network stays larger after a burst.** After 200,000 requests at once had ended and everything was collected, each `copy` of the idle network took about 3 MB. The process peaked at 70 MB in the first burst and 76 MB in the second, and a third added nothing, so it isn't a leak. Do rules 8 and 12 allow that?

### What I tried
I read all of the package's code and its model, and ran these in scratch projects. None found anything else.
- Seventeen kinds of stream with optionals (including `none`), Bools, lists, floats and events as the values and errors, and an optional tag, against the same run with Ints.
- The project's tests as JavaScript and as Wasm, where 12 that need the simulator are left out. In both, also chains of 20,000 operators, fallbacks and streams inside tags, and timers of 1us after 30,000 years.
- 45,000 random networks against the model, deeper than the tests' own, with six shares, and with more ties and events that come at once.
- 20,000 random networks against answers that need no model. Wrapping each stream in any of ten ways that should do nothing, starting 30 years later, or going on from a copy made partway, changed no notification or order.
- 100,000 small events while operators hold 5 MB values or huge tags, and 200,000 switches beside 600,000 idle subscribers. Each took under half a second.
- From a user's project: 5,000 requests on a bench in an unoptimized test, one bench for several checks, and `stet prove deps`. I also ran both demos.
