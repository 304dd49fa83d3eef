# Notes

## Open questions
- **Does the quarantine lane run all of a suspect's jobs, or only trials?** Only trials. The rest wait, since running them all would stall the lane at once, and no other suspect could clear its name.
- **How many overruns make a culprit?** SPEC.md gives no numbers, for this or anything else, so each is a setting.
- **Can a customer leave, or change its workers?** SPEC.md doesn't say so, and it can't. An assignment lasts as long as the pool.

## Rules that must always hold
1. Unless I'm in quarantine, my jobs run only on my own workers.
2. No other customer shares more of my workers than the overlap limit.
3. Only my own overruns can put me in quarantine.
4. Each of my jobs is completed, rejected or reported as stuck, exactly once.
5. One other customer's hanging jobs never take all of my workers.
6. A customer in quarantine starts nothing on anyone's workers, and holds at most one of the lane's.
