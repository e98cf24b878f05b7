# Notes

## Open questions about the spec
- **What happens to an attempt that times out?** The spec says only that timeouts add work. Here the
  caller gives up and retries, but the attempt stays in the queue, runs, and spawns its children.
  A system that drops stale attempts or removes duplicates is safer than this command says.
- **What does a timeout cover?** Here it runs from joining the queue to the end of the work.
- **What is "swamped"?** Here it's a steady state in which at least one pool is overloaded.
- **What are the suggested worker counts for?** Here they're the fewest with which no swamped state
  is found at normal traffic, so that the system recovers by itself after a spike.

## Rules that must always hold
1. If a healthy and a swamped state are both found at one traffic level, I see both.
2. An overloaded pool is never given a finite waiting time.
3. Every worker count and retry limit that's suggested to me is a whole number within my bounds.
4. Every state that I'm shown is steady: its waits cause just the retries that cause those waits.
5. I'm not told that my system recovers at a traffic level where it stays swamped.
6. If I apply a suggestion and run the command again, it does what was promised.
7. A mistake in my description is pointed out, and never guessed at.
