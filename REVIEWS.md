# Reviews

## 2027-01-07, after billing periods
I found one bug. In every run without it, routing, payers and bills were right.

### Bug: one tenant's stalled subscribers get other tenants and the operator disconnected
**Input.** Start with `STET_MEMORY=256M`. Add the tenants `hog` and `quiet` with ample allowances, and 12 partners with 32-character names. Everything below is within README.md's limits.
1. `hog` makes 64 exports to each partner and 64 imports from each. Every pattern and template is 16 words of 15 characters, so its `AGREEMENTS` listing is 651 KB.
2. It opens 215 more connections. Number n sends `SUB on` (`o0`, `o1`, …). Then each sends `AGREEMENTS` once, and stops reading.
3. Its first connection publishes 60,000 bytes to each of those topics, ten times over.
4. Meanwhile, for 6 seconds and without a pause, a client of `quiet` that has `SUB x` publishes `hello` to `x`, and the operator sends `RENEW quiet 1000`, in turn. Both read every reply, and reconnect if they have to.

**Right answer.** `quiet` gets `OK 1` every time and stays connected. Rule 7 in NOTES.md says that another tenant's stalled subscribers don't get my requests refused, at 256 MiB or more. Each `RENEW` gets its listing, or `ERR unavailable` with the period still open.

**What it did,** in 5 runs of 5, for about 1.5 seconds:
- `quiet`'s connection was reset, with no `ERR` or `BYE`. So were 11 to 15 attempts to sign in again, which NOTES.md says go on while memory is short.
- The operator's connection was reset at 13 to 17 `RENEW`s. In one of those runs, and in one like it, **a `RENEW` that got no reply had closed the period**, so that bill's lines were lost.

It also happened at 512M with 440 connections. At 1G with 885, `quiet` was reset 35 times, when its payloads were 60,000 bytes and `hog` also kept withdrawing and remaking an export. With 16 partners at 256M, a `quiet` subscriber that had paused with 3 MB waiting was reset too, and lost it. The sizes matter: I didn't see it with 8 partners or fewer, without step 3, or without the operator's steady `RENEW`s.

### Gaps for the owner to decide
The rules allow each of these, but it could hurt a user. I saw them all.
1. **A crash can lose a bill.** Killed amid a run of `RENEW`s, the broker had closed one more period than it had answered, in 3 runs of 3. Only that period's total can be had again. Should it keep the last listing?
2. **A tenant can carry its allowance over.** `shop` stalled its own subscriber with 99,995 copies waiting, and `RENEW shop 5` gave it an allowance of 99,995. It hung up, which cost nothing, and could then spend that on new messages. They're billed, but the operator sold 5, and has to notice and send `ALLOW`.
3. **An importer can spend an exporter's allowance, unless there's a cap.** With 64 imports and 1,000 connections that never read, one small publish cost `acme` 64,000 of its 100,000, and its next got `ERR allowance`. Four partners of about that size held up every tenant for 0.4 s with one publish.
4. **A spent cap stays spent after `RENEW`,** so its partner gets `GAP` in every later period until the cap is raised. A customer who buys by the month may expect a monthly cap.
5. **A subscriber that reads at once can be cut off as slow.** With 100 connections publishing 60,000 bytes flat out, one that was mostly idle got `BYE slow` in 0.3 s, since the broker took messages in faster than it sent them. Single bursts of 60 MB all arrived.
6. **A crash charges for copies that never arrive:** 71 and 233 copies of 1,000 bytes in two runs.
7. **A data folder that's swapped for a copy while in use isn't noticed at once.** Just after the swap, the broker confirmed a `RENEW`, which was missing after a restart on the copy.

### What else I tried, on the built program
- 30,000 random steps against a model of my own, with renamed imports, caps, covers, gaps, pipelined publishes, payloads that look like commands, about 2,200 renewals and 87 kills or shutdowns.
- Odd numbers and spacing in `RENEW`, lines and payloads at their limits, half-closed connections, the wrong kind of sign-in, and 300 strangers on a broker with 256 slots.
- 3,000 pipelined `RENEW`s across a shutdown. A `RENEW` with 10,000 partners while memory was full, and one while the disk took no writes.
- Readers of 10 KB to 1 MB a second that send requests meanwhile, pause for 35 s, are cut off, are revoked or meet a shutdown. All that was charged arrived in the runs that ended.
- A second broker on the same data, data behind a link, and each data file cut short. A damaged journal is refused, except that after a kill, a cut in its last write is taken for a torn write.

I couldn't fill a real disk here, so I didn't try the reserve, or README.md's gaps about it.
