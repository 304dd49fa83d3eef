# Reviews

## 2027-01-08, after `release` was added

**No bug found.** I read all of the package, and called it from programs of my own, on four cores.

- Two 15 s storms on real threads, each with about 900,000 accepted jobs that return, wait, spin, hang or panic, while customers were added, retired, evicted, released and reported on. Each job had one outcome, none ran twice, and no output went to the wrong job.
- Jobs that overflow the stack, use up a 500 MB memory limit, read a silent pipe, or keep retrying after they're canceled. Other customers' jobs all completed.
- 400 swings between tiny and slow jobs, with a tick only once a second, to look for a lost wake. No job waited over 7 ms. A hang among 1.6 million tiny jobs was reported after 1.02 s.
- Releasing a suspect whose workers are all stalled, and one whose trial hangs.
- Optional and unique job types, jobs submitted before `run`, time settings of `forever`, and the least and greatest customer numbers.
- Adding customers to 24 shapes of pool, until the first refusal or 100,000, and replacing 5,000 customers of a full default pool under three seeds. README.md's example, its figures for how many customers fit, and the demo.

### For the owner to decide

README.md or NOTES.md names each of these gaps, so I haven't counted them as bugs. I saw each one, and each could hurt a user. The worst is first, and settings are the defaults unless they're given.

1. **One customer's spinning jobs can get others quarantined.** Four customers each sent a job every 2 s that computes for 0.62 s, and all were completed. When a fifth sent four jobs that spin forever, the same jobs overran, and all five customers were quarantined. Time limits go by the clock, and shards divide the threads but not the cores. Is "leave slack for a busy machine" enough, given "only a customer's own overruns can quarantine it"?
2. **`release` can succeed and leave the suspect in quarantine for 11 s.** I released one just after its trial began to hang, and sent a good job every 10 ms. It was out after 10.8 s, and 815 of its 1,071 jobs were refused meanwhile, which is the loss that the ticket set out to end. This is the open question in NOTES.md.
3. **A prompt `release` throws away the held jobs.** Four jobs hung at 0 s. At 1.5 s the customer sent three good ones, which were held, and I released it. All three were rejected with `shard_stalled`, and so was its next job. Its workers weren't back until 11 s. The ticket's case 2 asks for this, but a release a few seconds later would have lost nothing.
4. **Retrying `add_customer` on a full pool hides a hang.** With 8,744 customers, I retried one more with a pause of 1 ms between tries. A hanging job was reported after about 9 s in place of 1 s, and with no pause only when it was stopped, at 11 s. Until then its worker is still given jobs, and those behind it aren't moved.
5. **A dozen bad suspects keep a mended one in quarantine for minutes.** With 12 suspects whose trials always hang, a thirteenth that sent only good jobs was out after 125 s, in place of about 15 s, and held jobs expired meanwhile. Each hanging trial keeps one of the two lane workers for 11 s.
6. **With other shapes of pool, `add_customer` can miss a shard that's free.** With shards of 6, it refused customer number 1009 with `search_limit_reached`, and then accepted another number. With shards of 8, it missed a place that had just been freed in 3 tries of 20. The refusal does say that there may be a shard. It never happened with the defaults.
