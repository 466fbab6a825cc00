# Notes

## Open questions
SPEC.md is a short brief, so these were decided here. The owner may want other answers.
- **When does a core have room?** When its tasks' demand, plus a headroom, is within its top speed. The headroom also sets the cluster's speed, so it's the knob that trades battery for delay.
- **When is a stroke late?** A stroke is a run of dabs, one for each pen sample. It's late if any dab takes longer than the deadline, which is 8 ms unless the user gives another.
- **What does the reported energy cover?** The cores, busy and idle. The screen and the rest of the tablet only count toward battery life.

## Rules that must always hold
1. A waking task goes to the core with the lowest predicted cost, among those with room for it.
2. If no core has room, the task goes to the roomiest one.
3. The same work measures as the same demand, whether a slow core or a fast one did it.
4. The reported energy is the exact sum over all simulated intervals. No moment is left out or billed twice.
5. The cores of a cluster share one speed: the slowest that has room for the busiest of them.
6. Every job in my session is done once, never before it arrives, and every late stroke is counted.
