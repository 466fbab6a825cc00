# Big and Little Cores

A drawing tablet has to keep up with the pen, and it has to last all day. Its chip has fast cores and frugal ones, and its kernel must choose a core for each piece of work. `biglittle` simulates that kernel. You give it a drawing session, and it tells you how much energy each way of choosing uses, and how many brush strokes fall behind the pen.

## The words you need
- A **session** is a list of the work that an artist gives the tablet, and when it arrives.
- A **task** does one kind of work: brush **strokes**, flood **fills** or **autosaves**. Each piece of its work is a **job**.
- A **dab** is one job of a stroke. There's one for each sample of the pen's position.
- A job's **delay** is the time from its arrival until it's done. A stroke is **late** if any of its dabs has a delay over the **deadline**, which is 8 ms unless you give another.
- A **cluster** is a group of cores that share one **speed**, on a scale from 1 to 1024. The built-in chip has a cluster of four little cores, and a cluster of two big ones.
- A **policy** is a way of choosing cores and speeds. Its **headroom** is how much speed it keeps spare. More headroom usually means fewer late strokes, and more energy.

## Comparing policies
Build the program in this folder, and put it on your PATH:

    $ stet build -o tmp/biglittle
    $ export PATH="$PWD/tmp:$PATH"

Then have `sample` make up a ten-minute session, and give that to `compare`:

    $ biglittle sample | biglittle compare
    416 strokes (58,180 dabs), 126 fills and 20 autosaves.
    A stroke is late if any dab takes over 8ms.

                           energy      run  battery     late    mean    worst    worst    worst
    policy                     nJ        s     life  strokes  dab ms   dab ms  fill ms  save ms
    energy +10%    51,839,778,172  600.000   11h39m       32   3.103   23.157  121.532   11.968
    energy +25%    56,116,442,248  600.000   11h35m        8   2.728   15.954  120.250   10.812
    energy +50%    63,583,789,258  600.000   11h29m        3   2.284    9.086  119.000   11.240
    energy +100%   77,092,345,334  600.000   11h17m        0   1.769    6.480  118.000    8.572
    frugal +25%    41,559,422,542  600.000   11h49m       54  11.774  376.308  291.693    8.842
    fast +25%      61,777,571,634  600.000   11h30m        2   2.222    8.608  120.250    6.800
    flat-out      113,216,569,922  600.000   10h48m        0   0.943    2.768  118.000    2.279

    Best: energy +25%, the least energy with at most 8 late strokes.
    It spends 14,557,019,706 nJ more than frugal +25%, for 46 fewer late strokes.

Each row runs the same session under one policy. `energy` is the real scheduler, which puts each task where it's predicted to cost the least, and the percentage is its headroom. The other rows are baselines. `frugal` uses only the slowest cluster, `fast` uses only the fastest, and `flat-out` holds the fastest at its top speed.

The energy is what the cores used, busy and idle, in nanojoules. The battery life also counts the screen and the rest of the tablet. The last four columns are delays of single jobs.

The last two lines are the verdict. The **best** row uses the least energy of those that have at most 2% of their strokes late. If every row has too many, the verdict names the **nearest**. That's the row with the fewest late strokes, then the shortest worst dab, and then the least energy:

    $ echo '0s stroke 3ms x 50 every 4ms' | biglittle compare --deadline 2ms | tail -2
    No policy has at most 0 late strokes. Nearest: flat-out.
    It spends 148,082,096 nJ more than frugal +25%, for a worst dab that's 181.308 ms shorter.

Every row covers the same time: until the session's `end`, or until the last job is done in any row, if that's later. A policy that finishes sooner idles until then, with every core drawing its idle power. So adding a slower row with `--headroom` can change the others' energy and battery life.

| Command | What it does |
|-|-|
| `compare [SESSION]` | It prints the report. It reads standard input if you name no file. |
| `trace [SESSION]` | It lists every step of one run, and reads its session in the same way. |
| `sample` | It makes up a session, from `--minutes` and `--seed`. |
| `chip` | It prints the built-in chip, for you to edit. |

| Option of `compare` | What it does |
|-|-|
| `--chip FILE` | It uses your chip in place of the built-in one. |
| `--headroom PERCENT` | It tries that headroom in place of 10, 25, 50 and 100. Give it as often as you like. |
| `--deadline TIME` | It sets how long a dab may take. |
| `--allow-late PERCENT` | It sets the share of strokes that the best row may have late. |
| `--fill-deadline TIME` | It leaves a row out of the verdict if its worst fill takes longer, as [Slow fills](#slow-fills) shows. |

## Writing a session
This session has a fill, and then a stroke of two dabs:

    $ cat > page.txt <<EOF
    0ms  fill        5ms
    9ms  stroke:ink  200us x 2 every 4ms
    30ms end
    EOF

A line is `TIME TASK WORK`, and counts as one stroke, fill or autosave. TIME is when it arrives, and WORK is how long its job takes at full speed (1024). Add `x COUNT every GAP` for a run of jobs, such as a stroke's dabs. TASK is `stroke`, `fill` or `autosave`, and a label, as in `stroke:ink`, makes it a separate task. `TIME end` keeps the tablet on until then.

Lines may be in any order, but one task's lines can't overlap: the next may start no earlier than the last job of the one before arrives. A session with no job and no `end` line is refused as empty.

In a session or a chip file, `#` begins a comment. A line and its comment end at LF, at CR LF or at a CR alone, and one file may mix them. The last line needs no ending.

## Describing a chip
To simulate your own chip, save the built-in one, edit it, and pass it to `--chip`. It begins like this:

    $ biglittle chip | head -7
    # A drawing tablet. Power is for one core, and speed is out of 1024.
    battery 15000 mWh
    base 1200 mW  # the screen, and all else but the cores

    cluster little 4 cores idle 2 mW
    speed 96 busy 14 mW
    speed 160 busy 28 mW

| Line | What it says |
|-|-|
| `battery N mWh` | A full battery holds that much, which may be from 1 to 10^9 mWh. |
| `base N mW` | The screen and all else but the cores draw that much, which is at least 1 mW. |
| `cluster NAME N cores idle N mW` | A cluster has that many cores, from 1 to 1,024. Each draws that much while it's idle, at any speed. |
| `speed N busy N mW` | The cluster above this line can run at that speed, and each of its busy cores then draws that much. |

A chip has one `battery` line, one `base` line and at least one cluster. Each cluster has a name of its own and at least one speed. Its speeds go from slowest to fastest, and none may draw less than an idle core. All the numbers are whole, and a power is at most 1,000,000 mW.

## Giving the scheduler hints
The scheduler measures how much speed each task needs, which is called its **demand**. Strokes go late as the pen comes down, before their demand has been measured. A **hint** makes a task ask for more or less speed than its demand.

| Option | What it does |
|-|-|
| `--floor KIND=SPEED` | Every task of that kind asks for at least SPEED. |
| `--cap KIND=SPEED` | Every task of that kind asks for at most SPEED, unless it's boosted. It still runs at its cluster's speed. |
| `--boost SPEED` | Each stroke line makes its own task ask for at least SPEED, from its first dab's arrival, even if earlier dabs are unfinished. |
| `--boost-for TIME` | A boost lasts that long, from 1us to 31 years. It's 16ms by default, and needs `--boost`. The task's next stroke restarts the time. |

KIND is `stroke`, `fill` or `autosave`, and SPEED is a whole number from 1 to 1024. A kind may have one floor and one cap, and the floor can't be above the cap.

With any hint, each `energy` row is followed by a `hinted` one with the same headroom. The other rows run without hints. With headroom alone, the sample needs 77 J to have no late stroke, and a brief boost does it on 52 J:

    $ biglittle sample | biglittle compare --headroom 10 --headroom 100 --allow-late 0 --boost 400
    416 strokes (58,180 dabs), 126 fills and 20 autosaves.
    A stroke is late if any dab takes over 8ms.

                           energy      run  battery     late    mean    worst    worst    worst
    policy                     nJ        s     life  strokes  dab ms   dab ms  fill ms  save ms
    energy +10%    51,839,778,172  600.000   11h39m       32   3.103   23.157  121.532   11.968
    hinted +10%    52,122,551,234  600.000   11h39m        0   3.019    5.754  121.532   11.968
    energy +100%   77,092,345,334  600.000   11h17m        0   1.769    6.480  118.000    8.572
    hinted +100%   77,668,894,330  600.000   11h16m        0   1.744    2.893  118.000    8.572
    frugal +25%    41,559,422,542  600.000   11h49m       54  11.774  376.308  291.693    8.842
    fast +25%      61,777,571,634  600.000   11h30m        2   2.222    8.608  120.250    6.800
    flat-out      113,216,569,922  600.000   10h48m        0   0.943    2.768  118.000    2.279

    Best: hinted +10%, the least energy with at most 0 late strokes.
    It spends 10,563,128,692 nJ more than frugal +25%, for 54 fewer late strokes.

## Slow fills
A cap saves energy by slowing fills, which the verdict ignores unless you give `--fill-deadline`. That works with or without hints. A row whose worst fill takes longer stays in the table, but the verdict is worked out without it:

    $ biglittle sample | biglittle compare --allow-late 0 --boost 400 --cap fill=600 \
        --fill-deadline 150ms | tail -3
    Ruled out for a fill over 150ms: hinted +10%, frugal +25%.
    Best: hinted +25%, the least energy with at most 0 late strokes.
    It spends 2,397,362,530 nJ more than energy +10%, for 32 fewer late strokes.

If every row is ruled out, the verdict only says so.

`--fill-deadline` times each job, from its arrival until it's done, and not a whole line. So `0s fill 5ms x 100 every 8ms` can be within 150ms, though its last job doesn't arrive until 792ms.

## Tracing a run
`trace` shows why a policy got its figures. It takes `--chip`, `--headroom` and `--policy`, and the hints if the policy is `energy`.

    $ biglittle trace page.txt
    0us place fill on little.0, demand 128 (little.0 costs 20736 uW, big.0 costs 50944 uW)
    0us spend 8000us x 50 mW = 400000 nJ (1 little at 160)
    8000us spend 1000us x 72 mW = 72000 nJ (1 little at 224)
    9000us place stroke:ink on little.1, demand 128 (little.1 costs 27392 uW, big.0 costs 50944 uW)
    9000us spend 915us x 120 mW = 109800 nJ (2 little at 224)
    9915us done stroke:ink after 915us
    9915us spend 3085us x 72 mW = 222120 nJ (1 little at 224)
    13000us place stroke:ink on little.1, demand 128 (little.1 costs 27392 uW, big.0 costs 50944 uW)
    13000us spend 915us x 120 mW = 109800 nJ (2 little at 224)
    13915us done stroke:ink after 915us
    13915us spend 2085us x 72 mW = 150120 nJ (1 little at 224)
    16000us spend 7112us x 104 mW = 739648 nJ (1 little at 288)
    23112us done fill after 23112us
    23112us spend 6888us x 24 mW = 165312 nJ (idle)
    30000us total 1968800 nJ

A `place` line puts a task on a core, and gives the best offer of each cluster that was considered. It says `demand 128 as 400` where a hint makes the task ask for something other than its demand. A `spend` line bills an **interval**, in which the cores' power doesn't change. A `done` line gives a job's delay.

A trace shows one run alone, and stops at `end`, or when its own work is done if that's later. So its total is less than that policy's row in a report when another row finishes later still, since the row is also billed for idling until then (unless the idle power is 0). For `0s fill 1ms`, `flat-out` traces 1,466,000 nJ in 1,000us. Its row adds 5,400us at 24 mW, and shows 1,595,600 nJ.

To see just a **span** of the run, give `--from TIME`, `--to TIME` or both. The session still runs from its start, and you get the lines from `--from` up to but not including `--to`:

    $ biglittle trace page.txt --from 8500us --to 10ms
    9000us place stroke:ink on little.1, demand 128 (little.1 costs 27392 uW, big.0 costs 50944 uW)
    9000us spend 915us x 120 mW = 109800 nJ (2 little at 224)
    9915us done stroke:ink after 915us
    9915us spend 3085us x 72 mW = 222120 nJ (1 little at 224)
    10000us total 151920 nJ since 8500us

The last line gives the span's end, the energy that the cores used in the span, and its start. A `spend` line is never split, and is shown if its interval begins in the span. But the total counts just the time inside the span, so it needn't be the sum of the lines. Here it's the last 500us of the interval that began at 8000us (36,000 nJ), all of the next (109,800 nJ), and the first 85us of the one after (6,120 nJ).

Without `--from`, the span starts at 0, and without `--to` it takes in all the rest of the run. Each may be from `0s` to 31 years, and `--to` must be later than the span's start. A time that's past the run's end is shown as the run's end, so a span that starts after the run has only its last line, with 0 nJ.

## How the scheduler works
- **Demand** is the work that a task did in an 8 ms window, as a speed. Work is time × speed, less any part of a microsecond that the task had no job for. The estimate is the latest window or the mean of the last four, whichever is higher.
- A task's **request** is what it asks for: its demand, raised to its floor and lowered to its cap, and then raised to the boost while it's boosted. With no hints it's the demand. A core's **load** is the sum of its tasks' requests.
- A cluster runs at the slowest speed that covers its busiest core's load plus the headroom. A core is **overloaded** if even its top speed doesn't cover its own.
- The **cost** of placing a task is the predicted rise in the whole cluster's power, so it includes what the task does to its neighbors. A table gives the **price** of work for the busiest core's load.
- A task sleeps while it has no job. When one arrives, it wakes and goes to the cheapest core with room for it, or else to the roomiest.
- When a window ends, the overloaded cores are **relieved**: their running tasks leave them together. Each is then placed again, by kind and then by name, before any task that wakes.
- Energy is milliwatts × microseconds, added up over every interval with no rounding.

NOTES.md has the finer rules.

## Limits and exit codes
A task that's **waiting** behind another isn't taken by an idle core. So in a crowded session, a fill, an autosave or a stroke can wait while a core idles, and the stroke can go late. That can happen to one of just two tasks, if a chip's slow speed has a higher price than a faster one, since sharing a core can then be the cheapest choice.

Any time, in an option or a file, is rounded down to a microsecond before its limits apply. So `--deadline 8.3333ms` is used and shown as 8.333ms. Where a time is limited to 31 years, as every time in a file is, the exact limit is 10^15 microseconds.

Comparing a 24-hour sample takes 3 to 5 seconds on four cores, or about 7 with hints. The time grows with the number of jobs, and by about 5 seconds for each day that a core is busy, as in `0s fill 24h`. No session is refused for having too much work, so `0s fill 31y` would take over half a day.

The exit code is 1 for a mistake in a file or an empty session, and 2 for a bad option or an unreadable file. It's 3 if any output was lost, help included, or 141 if the output's reader went away.

## What's proved
The proofs hold for any chip, session, policy and hints. They're about runs that finish, and don't show that a run does. They cover the simulation and its arithmetic, and not the reading of your input or the printing of results. The next section lists what they leave out.

- **Placing.** Whenever a task is placed, it goes to the core with the lowest predicted cost of those with room for its request, or to the roomiest if none has room. Equal costs go to the roomier core, and any other tie to the first. A baseline chooses only within the slowest or the fastest cluster.
- **Relief.** Whenever cores are relieved, just the tasks that were running on overloaded cores are placed again. They all leave first, and then each is placed once, in the order that the program keeps the tasks in.
- **Prices.** For any load, the tables give the slowest speed that leaves the headroom spare, or else the fastest. The price there is the power above idle divided by the speed, rounded down. So a predicted cost is just what the chip's own numbers give.
- **Requests.** When a task is placed, and all the time that it's on a core, it asks for its demand, kept within its kind's floor and cap. That's raised to the boost for exactly the boost's time after each of its own strokes begins. So a request is never below its floor, is above its cap only during a boost, and with no hints is the demand.
- **Loads.** A core's load is the sum of its tasks' requests, and each of those tasks is in the core's queue once.
- **Speed and power.** Each cluster always runs at the speed for its busiest core, or at its top speed for `flat-out`. A busy core is billed at that speed's power, and any other core at its idle power.
- **Demand.** A task is measured for the work that it does, in the window that it does it in, and not for waiting. Over a run, that adds up to exactly the work that the session gave it. Given a task's last four windows, its estimate is the higher of the latest and their mean, both rounded up.
- **Jobs.** No task is on a core before its job arrives. Unless `--to` cuts it short, a run stops only when the session has ended and each job has been done once.
- **Energy.** A run's energy is the exact sum over its intervals, each billed once, and its length is the sum of their lengths.
- **The same time.** All the rows of a report cover the same length of time. A shorter run is extended to match the longest, at every core's idle power, which changes no delay or count.
- **Late strokes and delays.** Given each job's delay, a stroke with any late dab is counted once, and each kind's worst delay is right. So is the mean, to the nearest microsecond.
- **Battery life** is the most whole minutes that the battery covers, at a run's average power plus the chip's `base` power.
- **The best run** is chosen from every row whose worst fill is within `--fill-deadline`, and from no other. Given how many strokes may be late, it uses the least energy of those within that limit. If none is within it, the nearest has the fewest late strokes, then the shortest worst dab, and then the least energy. A tie goes to the earlier row.
- **Spans.** A span is taken from one run of the whole session. An interval's share of a span is its power times just its microseconds inside the span. So cutting a span in two loses and doubles no moment, and none of an interval's energy.
- **Output.** If any of standard output is lost, help included, the exit code isn't 0.

The proofs rely on a few facts that are checked as the program runs, where they aren't proved:
- A cluster's speeds rise, and none draws less than idle.
- A task's lines are in order of time, a floor isn't above its cap, and a boost lasts at least a microsecond.
- None of a task's dabs is counted after a later stroke of that task has been found late.
- No number overflows, and no index is out of range.

## What's only tested
- **Input and output.** Reading your files and options, handing them to the right runs, making the sample, and printing the right results are only tested. So is that lost output exits with 3 and a message. Lines are read back, with their numbers, from random files with mixed line endings. A script adds up a trace's intervals and compares them with the report.
- **Timing and order.** No proof says when a task is placed, which task a core runs first, or at what moment a job is done. Nor does one say that cores are relieved when a window ends and before any task wakes, that the tasks are kept in order of kind and then name, that a task's earlier windows are remembered through a run, or that a run lasts no longer than it needs to. For these, the kernel is compared with a plain model that steps one microsecond at a time. That's done on random sessions, for all four policies and for `energy` with random hints, on the built-in chip and on random ones with up to five cores in a cluster.
- **The report.** No proof says that every job's delay is worked out rightly and reaches the counts, or that the number of strokes that may be late is right. Nor does one cover the verdict's words: naming the best row, the "It spends" line, naming the rows that are ruled out, and saying when all are. Each figure and the verdict are compared with ones worked out from the plain model, with and without hints and a fill deadline.
- **A span's trace.** No proof says that a span shows all of its lines, or that its total is the sum of its intervals' shares. On random runs and spans, its lines are compared with the whole trace's, and its total with the plain model's. A script joins spans that meet, and gets the whole trace back.
- **The order of clusters.** Unless two clusters tie, their order in a chip file changes no placing, delay or energy. Random runs are repeated with the clusters shuffled, and compared up to their first tie.

## Working on the code
src/main.stet does all input and output, and src/options.stet has the options. src/kernel.stet is the simulation's main loop, and names the file in src/kernel/ for each of its steps. Each module's tests are beside it, src/model.tests is the plain model, and src/end_to_end/ runs the whole command, a subject to a file. `stet prove --thorough` checks the proofs, and `stet test --thorough --scripts` runs the tests.
