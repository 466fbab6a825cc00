# Big and Little Cores

`biglittle` simulates a drawing tablet's kernel. It estimates each task's demand, places the task on a fast or a frugal core by an integer energy model, and weighs late brush strokes against battery use.

Build it with `stet build`, which writes tmp/main, and copy that to your PATH as `biglittle`.

    $ biglittle sample | biglittle compare
    416 strokes (58,180 dabs), 126 fills and 20 autosaves.
    A stroke is late if any dab takes over 8ms.

                           energy      run  battery     late    mean    worst    worst    worst
    policy                     nJ        s     life  strokes  dab ms   dab ms  fill ms  save ms
    energy +10%    51,839,778,172  600.000   11h39m       32   3.103   23.157  121.532   11.968
    energy +25%    56,116,442,248  600.000   11h35m        8   2.728   15.954  120.250   10.812
    energy +50%    63,583,789,258  600.000   11h29m        3   2.284    9.086  119.000   11.240
    energy +100%   77,092,345,334  600.000   11h17m        0   1.769    6.480  118.000    8.572
    frugal +25%    41,559,422,542  600.000   11h49m       54  11.774  376.308  291.693    8.842
    fast +25%      61,777,571,634  600.000   11h30m        2   2.222    8.608  120.250    6.800
    flat-out      113,216,569,922  600.000   10h48m        0   0.943    2.768  118.000    2.279

    Best: energy +25%, the least energy with at most 8 late strokes.
    It spends 14,557,019,706 nJ more than frugal +25%, for 46 fewer late strokes.

`energy` is the scheduler, and the percentage is its *headroom*: how much speed it keeps spare. The other rows are baselines that use only the slowest cluster, only the fastest, or the fastest at its top speed.

If every row has too many late strokes, the verdict names the *nearest*. That's the row with the fewest late strokes, then the shortest worst dab, and then the least energy:

    $ echo '0s stroke 3ms x 50 every 4ms' | biglittle compare --deadline 2ms | tail -2
    No policy has at most 0 late strokes. Nearest: flat-out.
    It spends 148,082,096 nJ more than frugal +25%, for a worst dab that's 181.308 ms shorter.

Every row covers the same time: until the session's `end`, or until the last job is done in any row, if that's later. A policy that finishes sooner idles until then, with every core drawing its idle power. So adding a slower row with `--headroom` can change the others' energy and battery life.

| Command | What it does |
|-|-|
| `compare [SESSION]` | Prints the report. It takes `--chip FILE`, `--headroom 40` (as often as you like), `--deadline 8ms`, `--fill-deadline TIME`, the hints below, and `--allow-late 2`, the percentage of strokes that the best policy may have late. |
| `trace [SESSION]` | Lists every placing and interval of one run. It takes `--chip`, `--headroom`, `--policy`, `--from TIME` and `--to TIME`, and the hints if the policy is `energy`. |
| `sample` | Makes up a session, from `--minutes` and `--seed`. |
| `chip` | Prints the built-in chip. Edit it, and pass it to `--chip`. |

Any time, in an option or a file, is rounded down to a microsecond before its limits apply. So `--deadline 8.3333ms` is used and shown as 8.333ms.

The exit code is 1 for a mistake in a file or an empty session, 2 for a bad option or an unreadable file, and 3 if any output was lost, help included, or 141 if its reader went away.

Comparing a 24-hour sample takes 3 to 5 seconds on four cores, or about 7 with hints. The time grows with the number of jobs, and by about 5 seconds for each day that a core is busy, as in `0s fill 24h`. No session is refused for having too much work, so `0s fill 31y` would take over half a day.

## Hints
Strokes go late as the pen comes down, before their demand has been measured. With headroom alone, the sample needs 77 J to have no late stroke. A brief boost does it on 52 J:

    $ biglittle sample | biglittle compare --headroom 10 --headroom 100 --allow-late 0 --boost 400
    416 strokes (58,180 dabs), 126 fills and 20 autosaves.
    A stroke is late if any dab takes over 8ms.

                           energy      run  battery     late    mean    worst    worst    worst
    policy                     nJ        s     life  strokes  dab ms   dab ms  fill ms  save ms
    energy +10%    51,839,778,172  600.000   11h39m       32   3.103   23.157  121.532   11.968
    hinted +10%    52,122,551,234  600.000   11h39m        0   3.019    5.754  121.532   11.968
    energy +100%   77,092,345,334  600.000   11h17m        0   1.769    6.480  118.000    8.572
    hinted +100%   77,668,894,330  600.000   11h16m        0   1.744    2.893  118.000    8.572
    frugal +25%    41,559,422,542  600.000   11h49m       54  11.774  376.308  291.693    8.842
    fast +25%      61,777,571,634  600.000   11h30m        2   2.222    8.608  120.250    6.800
    flat-out      113,216,569,922  600.000   10h48m        0   0.943    2.768  118.000    2.279

    Best: hinted +10%, the least energy with at most 0 late strokes.
    It spends 10,563,128,692 nJ more than frugal +25%, for 54 fewer late strokes.

| Option | What it does |
|-|-|
| `--floor KIND=SPEED` | Every task of that kind asks for at least SPEED. |
| `--cap KIND=SPEED` | Every task of that kind asks for at most SPEED, unless it's boosted. It still runs at its cluster's speed. |
| `--boost SPEED` | Each stroke line makes its own task ask for at least SPEED, from its first dab's arrival, even if earlier dabs are unfinished. |
| `--boost-for TIME` | How long a boost lasts, from 1us to 31 years. It's 16ms by default, and needs `--boost`. The task's next stroke restarts the time. |

KIND is `stroke`, `fill` or `autosave`, and SPEED is a whole number from 1 to 1024. A kind may have one floor and one cap, and the floor can't be above the cap.

With any hint, each `energy` row is followed by a `hinted` one with the same headroom. The other rows run without hints. In a trace, a placing says `demand 128 as 400` where what the task asks for differs from its demand.

A cap saves energy by slowing fills, which the verdict ignores unless you give `--fill-deadline`. That works with or without hints. A row whose worst fill takes longer stays in the table, but the verdict is worked out without it:

    $ biglittle sample | biglittle compare --allow-late 0 --boost 400 --cap fill=600 \
        --fill-deadline 150ms | tail -3
    Ruled out for a fill over 150ms: hinted +10%, frugal +25%.
    Best: hinted +25%, the least energy with at most 0 late strokes.
    It spends 2,397,362,530 nJ more than energy +10%, for 32 fewer late strokes.

If every row is ruled out, the verdict only says so.

`--fill-deadline` times each job, from its arrival until it's done, and not a whole line. So `0s fill 5ms x 100 every 8ms` can be within 150ms, though its last job doesn't arrive until 792ms.

## Sessions
A line is `TIME TASK WORK`, where WORK is how long the job takes at full speed (1024). Add `x COUNT every GAP` for a run of jobs, such as a stroke's dabs. TASK is `stroke`, `fill` or `autosave`, and a label, as in `stroke:ink`, makes it a separate task. `TIME end` keeps the tablet on until then. Lines may be in any order, and `#` begins a comment. In a session or a chip file, a line and its comment end at LF, at CR LF or at a CR alone, and one file may mix them. The last line needs no ending. A session with no job and no `end` line is refused as empty.

    $ cat page.txt
    0ms  fill        5ms
    9ms  stroke:ink  200us x 2 every 4ms
    30ms end
    $ biglittle trace page.txt
    0us place fill on little.0, demand 128 (little.0 costs 20736 uW, big.0 costs 50944 uW)
    0us spend 8000us x 50 mW = 400000 nJ (1 little at 160)
    8000us spend 1000us x 72 mW = 72000 nJ (1 little at 224)
    9000us place stroke:ink on little.1, demand 128 (little.1 costs 27392 uW, big.0 costs 50944 uW)
    9000us spend 915us x 120 mW = 109800 nJ (2 little at 224)
    9915us done stroke:ink after 915us
    9915us spend 3085us x 72 mW = 222120 nJ (1 little at 224)
    13000us place stroke:ink on little.1, demand 128 (little.1 costs 27392 uW, big.0 costs 50944 uW)
    13000us spend 915us x 120 mW = 109800 nJ (2 little at 224)
    13915us done stroke:ink after 915us
    13915us spend 2085us x 72 mW = 150120 nJ (1 little at 224)
    16000us spend 7112us x 104 mW = 739648 nJ (1 little at 288)
    23112us done fill after 23112us
    23112us spend 6888us x 24 mW = 165312 nJ (idle)
    30000us total 1968800 nJ

A trace shows one run alone, and stops at `end`, or when its own work is done if that's later. So its total is less than that policy's row in a report when another row finishes later still, since the row is also billed for idling until then (unless the idle power is 0). For `0s fill 1ms`, `flat-out` traces 1,466,000 nJ in 1,000us. Its row adds 5,400us at 24 mW, and shows 1,595,600 nJ.

## Tracing a span of time
To see just part of a trace, give `--from TIME`, `--to TIME` or both. The session still runs from its start, and you get the lines from `--from` up to but not including `--to`:

    $ biglittle trace page.txt --from 8ms --to 16ms
    8000us spend 1000us x 72 mW = 72000 nJ (1 little at 224)
    9000us place stroke:ink on little.1, demand 128 (little.1 costs 27392 uW, big.0 costs 50944 uW)
    9000us spend 915us x 120 mW = 109800 nJ (2 little at 224)
    9915us done stroke:ink after 915us
    9915us spend 3085us x 72 mW = 222120 nJ (1 little at 224)
    13000us place stroke:ink on little.1, demand 128 (little.1 costs 27392 uW, big.0 costs 50944 uW)
    13000us spend 915us x 120 mW = 109800 nJ (2 little at 224)
    13915us done stroke:ink after 915us
    13915us spend 2085us x 72 mW = 150120 nJ (1 little at 224)
    16000us total 663840 nJ since 8000us

The last line gives the span's end, the energy that the cores used in the span, and its start. A time that's past the run's end is shown as the run's end, so a span that starts after the run has only that line, with 0 nJ.

Without `--from`, the span starts at 0, and without `--to` it takes in all the rest of the run. A TIME is from `0s` to 31 years, and `--to` must be later than the span's start.

A `spend` line is never split, and is shown if its interval begins in the span. But the total counts just the time inside the span, so it needn't be the sum of the lines:

    $ biglittle trace page.txt --from 8500us --to 10ms
    9000us place stroke:ink on little.1, demand 128 (little.1 costs 27392 uW, big.0 costs 50944 uW)
    9000us spend 915us x 120 mW = 109800 nJ (2 little at 224)
    9915us done stroke:ink after 915us
    9915us spend 3085us x 72 mW = 222120 nJ (1 little at 224)
    10000us total 151920 nJ since 8500us

That's the last 500us of the interval that began at 8000us (36,000 nJ), all of the next (109,800 nJ), and the first 85us of the one after (6,120 nJ).

## The model
- **Demand** is the work that a task did in an 8 ms window (time × speed, less any part of a microsecond that it had no job for), as a speed. The estimate is the latest window or the mean of the last four, whichever is higher.
- **Request** is what a task asks for: its demand, raised to its floor and lowered to its cap, and then raised to the boost while it's boosted. With no hints it's the demand. A core's *load* is the sum of its tasks' requests.
- **Speed** is shared by a cluster. It's the slowest that covers the busiest core's load plus the headroom.
- **Cost** is the predicted rise in the whole cluster's power, so it includes what a task does to its neighbors. A table gives the price of work for the busiest core's load.
- **Placement** sends a waking task to the cheapest core with room for it, or else to the roomiest. When a window ends, the running tasks of all the overloaded cores leave them together. Each is then placed again, by kind and then by name, before any task that wakes.
- **Waiting** tasks aren't taken by an idle core. So in a crowded session, a fill, an autosave or a stroke can wait while a core idles, and the stroke can go late. That can happen to one of just two tasks, if a chip's slow speed has a higher price than a faster one, since sharing a core can then be the cheapest choice.
- **Energy** is milliwatts × microseconds, added up over every interval with no rounding.

NOTES.md has the finer rules.

## What's proved and what's tested
The proofs hold for any chip, session, policy and hints. They're about runs that finish, and don't show that a run does.

They cover the simulation and the arithmetic, and not the way in or out. Reading your files and options, handing them to the right runs, and printing the right results in a report or a trace are only tested. That goes for every rule below, and any other gap is named beside its rule.

Proved:
- **Placing.** A task goes to the core with the lowest predicted cost of those with room for its request, or to the roomiest if none has room. Equal costs go to the roomier core, and any other tie to the first. A baseline chooses only within the slowest or the fastest cluster. When a task is placed is only tested.
- **Relieving cores.** Just the tasks that were running on overloaded cores are placed again. They all leave first, and then each is placed once, in the order of the session's tasks. That this order is by kind and then by name, and that it's done when a window ends and before any task wakes, are only tested.
- **Prices.** For any load, the lookup tables give the slowest speed that leaves the headroom spare, or else the fastest. The price of work at that speed is its power above idle divided by the speed, rounded down. So a predicted cost is just what the chip's own numbers give.
- **Requests.** When a task is placed, and all the time that it's on a core, it asks for its demand, kept within its kind's floor and cap. That's raised to the boost for exactly the boost's time after each of its own strokes begins. So a request is never below its floor, is above its cap only during a boost, and with no hints is the demand.
- **Loads.** A core's load is the sum of its tasks' requests, and each of those tasks is in the core's queue once.
- **Speed and power.** Each cluster always runs at the speed for its busiest core, or at its top speed for `flat-out`. A busy core is billed at that speed's power, and any other core at its idle power.
- **Demand.** A task is measured for the work that it does (time × speed), in the window that it does it in, and not for waiting. Over a run, that adds up to exactly the work that the session gave it, though a slower core may spread it over more windows. The estimate is the higher of the latest window and the mean of the last four, both rounded up. That a task's earlier windows are remembered through a run is only tested.
- **Energy.** A run's energy is the exact sum over its intervals, each billed once, and its length is the sum of their lengths.
- **Spans.** A span is taken from one run of the whole session. An interval's share of a span is its power times just its microseconds inside the span. So cutting a span in two loses and doubles no moment, and none of an interval's energy. That a span shows all of its lines, and that its total is the sum of those shares, are only tested.
- **The same time.** All the rows of a report cover the same length of time. A shorter run is extended to match the longest, at every core's idle power, which changes no delay or count. That no run goes on longer than its work and the session need is only tested.
- **Jobs.** No task is on a core before its job arrives. Unless `--to` cuts it short, a run stops only when the session has ended and each job has been done once. The moment that a job is done is only tested.
- **Late strokes and delays.** Given each job's delay, a stroke with any late dab is counted once, and each kind's worst delay is right. So is the mean, to the nearest microsecond. That every job's delay is worked out rightly and reaches these counts is only tested.
- **Battery life** is the most whole minutes that the battery covers, at a run's average power plus the chip's `base` power.
- **The best run** uses the least energy of those within the limit on late strokes. If none is within it, the nearest has the fewest late strokes, then the shortest worst dab, and then the least energy. A tie goes to the earlier row. Working out the limit, naming that run in the verdict, and the "It spends" line are only tested.
- **Slow fills.** The best run is chosen from every row whose worst fill is within `--fill-deadline`, and from no other. Naming the rows that are ruled out, and saying when all are, are only tested.
- **Output.** If any of standard output is lost, help included, the exit code isn't 0. That it's 3, with a message, is only tested.

Only tested:
- The kernel's timing and order: that a task wakes as soon as its job arrives, which task a core runs first, the moment that a job is done, and when cores are relieved. All four policies are compared with a plain model that steps one microsecond at a time, on random sessions, and so is `energy` with random hints. That's done on the built-in chip, and on random ones with up to five cores in a cluster.
- That the order of a chip's clusters changes no placing, delay or energy, unless two tie. Random runs are repeated with the clusters shuffled, and compared up to their first tie.
- The report. Each figure in its table, and its verdict, is compared with one worked out from that model, with and without hints and a fill deadline.
- Reading files and options, the sample and the trace. Lines are read back, with their numbers, from random files with mixed line endings. A script adds up a trace's intervals and compares them with the report.
- A span's trace. On random runs and spans, its lines are compared with the whole trace's, and its total with the plain model's. A script joins spans that meet, and gets the whole trace back.

Checked at run time, where they aren't proved safe:
- A cluster's speeds rise, and none draws less than idle. The proofs of speeds and prices rely on this.
- A task's lines are in order of time, a floor isn't above its cap, and a boost lasts at least a microsecond. The proofs of requests rely on this.
- None of a task's dabs is counted after a later stroke of that task has been found late. The count of late strokes relies on this.
- Overflow and indexes.
