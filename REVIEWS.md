# Reviews

## 2027-01-07, of f5d9810
**I found no bug.**

### What I tried
- A separate model, written from README.md and NOTES.md after reading the code, on about 24,000 random chips and sessions. They had ties, jobs on a window's edge, times near the limit, shuffled lines, mixed line endings and random hints. Every policy's whole trace, a span of each, the report's figures and the row that it recommends all matched.
- Spans that begin or end on an event, inside an interval, at the run's last moment and after it. Malformed, negative, fractional, repeated and out-of-range options.
- Odd files: empty, doubled, cut short, linked, with a BOM, a NUL or UTF-16, and with labels such as `fill:end`. Each command piped into `compare`. Output to a full disk, a closed file and a closed pipe.
- Size: a day's sample with hints (4 s), a week's in reverse order, 300,000 tasks, 500,000 strokes at one moment, 1,024 cores a cluster, 1,000 clusters (8 s) and 1,000 headrooms. Nothing panicked, or was slower than its size explains.

### For the owner to decide
Each of these follows a rule in README.md or NOTES.md, or is a case that they leave open, but could mislead a user.

1. **When every row has as many late strokes, the one called "Nearest" can be the slowest by far.** `echo '0s stroke 3ms x 50 every 4ms' | biglittle compare --deadline 2ms` ends with `Nearest: frugal +25%`. Its worst dab takes 184 ms, and `flat-out`'s takes 3 ms. Each has one late stroke, so energy decides. Should it count how late they are?
2. **A stroke can go late while it waits and other cores idle.** README.md says this only of fills and autosaves. Give `trace --boost 400` the four lines `0s stroke:a 1ms`, `0s stroke:b 7500us`, `0s stroke:c 1ms` and `0s stroke:d 1ms`. `stroke:d` waits behind `stroke:b` until 7500us and is done after 9278us, though the other five cores are idle from 2000us. It's late under `flat-out` too. Is that wanted for strokes?
3. **`--fill-deadline` times each job of a fill, and not the whole fill.** `echo '0s fill 5ms x 100 every 8ms' | biglittle compare --fill-deadline 150ms` counts one fill and recommends `energy +10%`, under which that fill ends after 799 ms. Should the deadline cover the whole line?
4. **A span's `spend` lines needn't add up to its total** (NOTES.md's open question), and can be far from it. For `0s fill 1ms` and `1h end`, `trace --to 1s` shows a line of 86,399,846,400 nJ above a total of 24,166,400 nJ. Should a line that crosses the span's edge be cut, or marked?
5. **An empty session gets a verdict, and exits with 0.** So if the command before it in a pipe fails, `compare` still says `Best: energy +10%`. So does `biglittle chip | biglittle compare --chip /dev/stdin`, where the chip uses up the input. Only the counts of 0 and the empty table show it. Should a session with no lines be refused?
