# Notes

## Rules that must always hold
1. A waking task goes to the core with the lowest predicted cost among those with room for its request, or to the roomiest core if none has room.
2. When a window ends, overload is judged once, before any task moves. Just the running tasks of the overloaded cores are placed again, each once, most urgent first, even if a move overloads another core. No other task is placed unless it wakes.
3. The cores of a cluster share one speed: the slowest that has room for the busiest of them.
4. The same work in a window measures as the same demand, whether a slow core or a fast one did it, and whatever the hints are.
5. A request is never below its kind's floor, and is above its cap only while the task is boosted. With no hints, it's the demand.
6. A boost lasts exactly its time, and raises no other task's request.
7. Every job in a session is done once, never before it arrives, and every late stroke is counted.
8. The reported energy is the exact sum over all simulated intervals, a row's closing idle time included. No moment is left out or billed twice.
9. All the rows of a report are billed for the same length of time, which is the shortest that covers the session's `end` and every row's work, even a row that's ruled out for a slow fill.
10. No row that's judged has fewer late strokes than the nearest, or as many and a shorter worst dab.
11. Asking for a span never changes the run. It shows every placing and finished job of that span, just as the whole trace does.
12. A span's energy is that of just its own microseconds, so spans that meet add up to the span that covers them both.
13. A file gives the same answer, or the same error at the same line, whichever line endings it has.
14. Unless two clusters tie, their order in a chip file changes no placing, delay or energy. They tie when their best cores have as much room, and either cost the same or have too little. For a baseline, they tie when they have the same top speed. A tie goes to the first in the file.

## Other rules

### Placing and running tasks
- A core has room when the requests of all its tasks, running or waiting, plus the headroom, are within its top speed. The roomiest core is the one with the most room left.
- A prediction counts no more load on a core than its top speed. A price is in whole microwatts.
- A new task's demand is taken to be 128. A window in which a task didn't run doesn't change its estimate.
- A core runs strokes before fills, and fills before autosaves, and interrupts a less urgent task at once. Within a kind, the task that was placed first runs until it sleeps or is placed again.
- Tasks that wake together are placed by kind, and then by name. A task whose next job has already arrived keeps its core.
- Moving a task and changing speed are free and instant.
- A job is done at a whole microsecond, rounded up. The rest of that microsecond goes to the task's next job if that had arrived before it ended. Otherwise it's billed as busy, but isn't measured as demand.

### Hints
- A boost that begins or ends changes its core's load at that microsecond, before any placing. That alone moves no task, but if a window ends then too, overload is judged by the new load.
- A boost's start or end begins a new interval only if it changes the request of a task that's on a core. So a stroke that starts just as its task's boost ends begins none, and no boost prolongs a run.
- A hint that changes no request, such as `--cap fill=1024`, still counts as a hint: it adds the `hinted` rows, and a baseline's trace refuses it.

### The report
- The `frugal` and `fast` baselines always have 25% headroom. A baseline judges clusters by their top speeds.
- The number of strokes that may be late is rounded down, and so is a run's length, to a millisecond. A mean delay that's halfway between two microseconds goes to the even one.
- A fill that takes just the fill deadline is within it, and so is a row with no fills.
- The "It spends" line compares the row that's named with the judged row that uses the least energy. Of two such rows, it takes the one with fewer late strokes, and then the earlier. It gives the gain in the worst dab only if the rows that it compares have as many late strokes.

### The trace
- Jobs that are done at the same moment are traced in the order of their cores in the chip file.
- A job that's done at the run's last moment is shown unless `--to` is that moment or earlier, or `--from` is later.
- `--to` is compared with the span's start once both are rounded down, but before they're cut to the run's end. So `--to 0s` and `--to 500ns` are always refused, and a span that's wholly after the run never is.

### Options
- `--deadline`, `--fill-deadline`, `--boost`, `--boost-for`, `--from` and `--to` use their last value if they're given twice.
