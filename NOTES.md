# Notes

## Open questions
None.

## Rules that must always hold
1. A waking task goes to the core with the lowest predicted cost, among those with room for its request.
2. If no core has room, the task goes to the roomiest one.
3. The same work in a window measures as the same demand, whether a slow core or a fast one did it. Hints change what a task asks for, never how it's measured.
4. The reported energy is the exact sum over all simulated intervals, a row's closing idle time included. No moment is left out or billed twice.
5. The cores of a cluster share one speed: the slowest that has room for the busiest of them.
6. Every job in my session is done once, never before it arrives, and every late stroke is counted.
7. All the rows of a report are billed for the same length of time, which is the shortest that covers the session's `end` and every row's work.
8. A file gives the same answer, or the same error at the same line, whichever line endings it has.
9. A request is never below its kind's floor, and is above its cap only while the task is boosted. With no hints, it's the demand.
10. A boost lasts exactly its time, and raises no other task's request.
11. Asking for a span never changes the run. It shows every placing and finished job of that span, just as the whole trace does.
12. A span's energy is that of just its own microseconds, so spans that meet add up to the span that covers them both.
13. Unless two clusters tie, their order in a chip file changes no placing, delay or energy.
14. At a window's end, just the running tasks of the overloaded cores are placed again, each once, most urgent first.
15. No row that's judged has fewer late strokes than the nearest, or as many and a shorter worst dab.

## Other rules
- A core has room when the sum of its tasks' requests, plus the headroom, is within its top speed. That counts every task on it, even one that the new task would interrupt. The headroom also sets the cluster's speed, so it's the knob that trades battery for delay.
- A stroke is a run of dabs, one for each pen sample. It's late if any dab takes longer than the deadline, which is 8 ms unless the user gives another.
- The reported energy covers the cores, busy and idle. The screen and the rest of the tablet only count toward battery life.
- An idle core doesn't take a waiting task. Only a task that wakes, or that's running on an overloaded core, is placed.
- When a window ends, overload is judged once, before any task moves. No other task is placed again, even if a move overloads its core.
- Jobs that are done at the same moment are traced in the order of their cores in the chip file.
- A boost that begins or ends changes its core's load at that microsecond, before any placing. That alone moves no task, but if a window ends then too, overload is judged by the new load.
- A boost's start or end begins a new interval only if it changes the request of a task that's on a core. So a stroke that starts just as its task's boost ends begins none, and no boost prolongs a run.
- A hint that changes no request, such as `--cap fill=1024`, still counts as a hint: it adds the `hinted` rows, and a baseline's trace refuses it.
- A row that's ruled out for a slow fill still counts toward the report's length of time. A fill that takes just the deadline is within it, and so is a row with no fills.
- `--boost`, `--boost-for`, `--fill-deadline`, `--from` and `--to` use their last value if they're given twice, as `--deadline` does.
- `--to` is compared with the span's start once both are rounded down, but before they're cut to the run's end. So `--to 0s` and `--to 500ns` are always refused, and a span that's wholly after the run never is.
- A job that's done at the run's last moment is shown unless `--to` is that moment or earlier, or `--from` is later.
- No session is refused for having too much work.
- The roomiest core is the one with the most room left, after the headroom. Equal costs go to the roomier core, and any other tie to the first in the chip file. So two clusters tie when their best cores have as much room, and either cost the same or have too little.
- A price is a level's power above idle over its speed, in whole microwatts, rounded down. A prediction counts no more load on a core than its top speed. No speed is skipped for its price.
- A new task's demand is taken to be 128. A window in which a task didn't run doesn't change its estimate.
- A core runs strokes before fills, and fills before autosaves, and interrupts a less urgent task at once. Within a kind, the task that was placed first runs until it sleeps or is placed again.
- Tasks that wake together are placed by kind, and then by name. A task whose next job has already arrived keeps its core.
- Moving a task and changing speed are free and instant. An idle core draws its idle power at any speed.
- A job is done at a whole microsecond, rounded up. The rest of that microsecond goes to the task's next job if that had arrived before it ended. Otherwise it's billed as busy, but isn't measured as demand.
- A run's length in the report is rounded down to a millisecond.
- A file's last line needs no ending.
- One task's lines can't overlap: the next may start no earlier than the last job of the one before arrives.
- Each line counts as one stroke, fill or autosave. The report's delays are for single jobs, from arrival until done.
- In the report, the `frugal` and `fast` baselines always have 25% headroom, and the clusters that they don't use still draw idle power. The number of strokes that may be late is rounded down, and a tie for best or nearest goes to the earlier row.
- The "It spends" line compares the row that's named with the judged row that uses the least energy. Of two such rows, it takes the one with fewer late strokes, and then the earlier. It gives the gain in the worst dab only if the rows that it compares have as many late strokes.
- A baseline judges clusters by their top speeds, and of two that tie it uses the first in the chip file.
- A demand is rounded up, and battery life is rounded down to a minute. A mean delay is rounded to the nearest microsecond, or to the even one in a tie.
- To keep the arithmetic exact, a time in a file, `--boost-for`, `--from` or `--to` is at most 10^15 microseconds (31 years), a power at most 1,000,000 mW, and a battery at most 10^9 mWh. A cluster has at most 1,024 cores, and the base power is at least 1 mW.
