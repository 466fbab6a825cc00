# Reviews

## 2027-01-07, of f5d9810
**I found no bug.**

### What I tried
- A separate model, written from README.md and NOTES.md after reading the code, on about 24,000 random chips and sessions. They had ties, jobs on a window's edge, times near the limit, shuffled lines, mixed line endings and random hints. Every policy's whole trace, a span of each, the report's figures and the row that it recommends all matched.
- Spans that begin or end on an event, inside an interval, at the run's last moment and after it. Malformed, negative, fractional, repeated and out-of-range options.
- Odd files: empty, doubled, cut short, linked, with a BOM, a NUL or UTF-16, and with labels such as `fill:end`. Each command piped into `compare`. Output to a full disk, a closed file and a closed pipe.
- Size: a day's sample with hints (4 s), a week's in reverse order, 300,000 tasks, 500,000 strokes at one moment, 1,024 cores a cluster, 1,000 clusters (8 s) and 1,000 headrooms. Nothing panicked, or was slower than its size explains.

### For the owner to decide
Each of these follows a rule in README.md or NOTES.md, or is a case that they leave open, but could mislead a user.

1. **When every row has as many late strokes, the one called "Nearest" can be the slowest by far.** `echo '0s stroke 3ms x 50 every 4ms' | biglittle compare --deadline 2ms` ends with `Nearest: frugal +25%`. Its worst dab takes 184 ms, and `flat-out`'s takes 3 ms. Each has one late stroke, so energy decides. Should it count how late they are?
2. **A stroke can go late while it waits and other cores idle.** README.md says this only of fills and autosaves. Give `trace --boost 400` the four lines `0s stroke:a 1ms`, `0s stroke:b 7500us`, `0s stroke:c 1ms` and `0s stroke:d 1ms`. `stroke:d` waits behind `stroke:b` until 7500us and is done after 9278us, though the other five cores are idle from 2000us. It's late under `flat-out` too. Is that wanted for strokes?
3. **`--fill-deadline` times each job of a fill, and not the whole fill.** `echo '0s fill 5ms x 100 every 8ms' | biglittle compare --fill-deadline 150ms` counts one fill and recommends `energy +10%`, under which that fill ends after 799 ms. Should the deadline cover the whole line?
4. **A span's `spend` lines needn't add up to its total** (NOTES.md's open question), and can be far from it. For `0s fill 1ms` and `1h end`, `trace --to 1s` shows a line of 86,399,846,400 nJ above a total of 24,166,400 nJ. Should a line that crosses the span's edge be cut, or marked?
5. **An empty session gets a verdict, and exits with 0.** So if the command before it in a pipe fails, `compare` still says `Best: energy +10%`. So does `biglittle chip | biglittle compare --chip /dev/stdin`, where the chip uses up the input. Only the counts of 0 and the empty table show it. Should a session with no lines be refused?

## 2027-01-07, of f3af117
**I found no bug.** This review looked where the one above didn't.

### What I tried
- Traces of 12,000 random sessions of up to ten tasks on the built-in chip, without hints. Each was audited against README.md's sentences on waking, demand, speed, finishing, overload and energy. All held, but for case 1 below. Then 16,000 sessions with the chip's clusters in both orders.
- The program against the one from before `--from` and `--to` (6d51a0a). An hour's trace, with and without a boost, and a day's report are the same to the byte, and no slower.
- Every example in README.md, its timings, the given cases, 1,500 seeds of `sample`, and the longest sample.
- About 50 ways of writing a time, in a file and in an option, such as `1.001ms`, `1m30s`, `1M`, `1,5ms` and numbers that overflow. Each is read rightly or refused.
- Input and output that stall for over two minutes, non-blocking pipes, a FIFO, a terminal, a closed standard input or error, a limit on file size, odd file names, and one processor.

### For the owner to decide
1. **The order of the clusters in a chip file can change the verdict, with no tie between cores.** When a window ends, the cores are looked at one by one in the file's order, and not by urgency. Neither README.md nor NOTES.md gives that order. Take `0s fill:a 50ms`, `0s fill:b 50ms`, `39ms fill:c 100ms` and `28ms stroke 3ms x 20 every 4ms`. With the built-in chip, the worst dab under `energy +25%` takes 14.154 ms, and `fast +25%` is best. With `big` moved above `little`, its worst dab takes 7.385 ms, and `energy +25%` is best. The reports for the ten-minute and one-day samples don't change. Should the most urgent task be placed first, as when tasks wake together?

   Each core is also judged after the moves before it, so README.md's "each overloaded core's running task is placed again" is only nearly so. A core that a move has just overloaded may have its task placed too. One that was overloaded is passed over if a more urgent task has just moved there. About 3.5% of the audited sessions had one or the other.
2. **Two fills can keep a stroke on a little core, even with the highest boost.** Take `0s fill:a 500ms`, `0s fill:b 500ms` and `50ms stroke 2ms x 100 every 4ms`. The worst dab takes 107 ms under `energy +25%`, 95 ms with `--boost 1024 --boost-for 1s`, and 2 ms under `fast +25%`. That's SPEC.md's rule, since a little core is the roomiest. But should a stroke's room count the fills that it would interrupt?
3. **Just two tasks can share a core while the rest idle,** if a slow speed has a higher price than a faster one. README.md says that tasks wait only "in a crowded session". Give the chip one cluster, `cluster little 4 cores idle 2 mW`, with `speed 160 busy 45 mW` and `speed 352 busy 80 mW`. Then `trace` puts both `0s stroke:a 2ms` and `0s stroke:b 1ms` on `little.0`, as the cheapest core, and `stroke:b` is late, at 12219us. Should such a speed be skipped, or warned of?
4. **A session that's cut short by one letter can turn milliseconds into minutes.** `0s stroke 200us x 100 every 4m`, with no line ending, gets a report of 23,760 s and exits with 0. Should a last line with no ending get a warning?
