# Reviews

## 2027-01-07, after billing periods
I found one bug. In every run without it, routing, payers and bills were right.

### Bug: one tenant's stalled subscribers get other tenants and the operator disconnected
**Input.** Start with `STET_MEMORY=256M`. Add the tenants `hog` and `quiet` with ample allowances, and 12 partners with 32-character names. Everything below is within README.md's limits.
1. `hog` makes 64 exports to each partner and 64 imports from each. Every pattern and template is 16 words of 15 characters, so its `AGREEMENTS` listing is 651 KB.
2. It opens 215 more connections. Number n sends `SUB on` (`o0`, `o1`, …). Then each sends `AGREEMENTS` once, and stops reading.
3. Its first connection publishes 60,000 bytes to each of those topics, ten times over.
4. Meanwhile, for 6 seconds and without a pause, a client of `quiet` that has `SUB x` publishes `hello` to `x`, and the operator sends `RENEW quiet 1000`, in turn. Both read every reply, and reconnect if they have to.

**Right answer.** `quiet` gets `OK 1` every time and stays connected. Rule 7 in NOTES.md says that another tenant's stalled subscribers don't get my requests refused, at 256 MiB or more. Each `RENEW` gets its listing, or `ERR unavailable` with the period still open.

**What it did,** in 5 runs of 5, for about 1.5 seconds:
- `quiet`'s connection was reset, with no `ERR` or `BYE`. So were 11 to 15 attempts to sign in again, which NOTES.md says go on while memory is short.
- The operator's connection was reset at 13 to 17 `RENEW`s. In one of those runs, and in one like it, **a `RENEW` that got no reply had closed the period**, so that bill's lines were lost.

It also happened at 512M with 440 connections. At 1G with 885, `quiet` was reset 35 times, when its payloads were 60,000 bytes and `hog` also kept withdrawing and remaking an export. With 16 partners at 256M, a `quiet` subscriber that had paused with 3 MB waiting was reset too, and lost it. The sizes matter: I didn't see it with 8 partners or fewer, without step 3, or without the operator's steady `RENEW`s.

### Gaps for the owner to decide
The rules allow each of these, but it could hurt a user. I saw them all.
1. **A crash can lose a bill.** Killed amid a run of `RENEW`s, the broker had closed one more period than it had answered, in 3 runs of 3. Only that period's total can be had again. Should it keep the last listing?
2. **A tenant can carry its allowance over.** `shop` stalled its own subscriber with 99,995 copies waiting, and `RENEW shop 5` gave it an allowance of 99,995. It hung up, which cost nothing, and could then spend that on new messages. They're billed, but the operator sold 5, and has to notice and send `ALLOW`.
3. **An importer can spend an exporter's allowance, unless there's a cap.** With 64 imports and 1,000 connections that never read, one small publish cost `acme` 64,000 of its 100,000, and its next got `ERR allowance`. Four partners of about that size held up every tenant for 0.4 s with one publish.
4. **A spent cap stays spent after `RENEW`,** so its partner gets `GAP` in every later period until the cap is raised. A customer who buys by the month may expect a monthly cap.
5. **A subscriber that reads at once can be cut off as slow.** With 100 connections publishing 60,000 bytes flat out, one that was mostly idle got `BYE slow` in 0.3 s, since the broker took messages in faster than it sent them. Single bursts of 60 MB all arrived.
6. **A crash charges for copies that never arrive:** 71 and 233 copies of 1,000 bytes in two runs.
7. **A data folder that's swapped for a copy while in use isn't noticed at once.** Just after the swap, the broker confirmed a `RENEW`, which was missing after a restart on the copy.

### What else I tried, on the built program
- 30,000 random steps against a model of my own, with renamed imports, caps, covers, gaps, pipelined publishes, payloads that look like commands, about 2,200 renewals and 87 kills or shutdowns.
- Odd numbers and spacing in `RENEW`, lines and payloads at their limits, half-closed connections, the wrong kind of sign-in, and 300 strangers on a broker with 256 slots.
- 3,000 pipelined `RENEW`s across a shutdown. A `RENEW` with 10,000 partners while memory was full, and one while the disk took no writes.
- Readers of 10 KB to 1 MB a second that send requests meanwhile, pause for 35 s, are cut off, are revoked or meet a shutdown. All that was charged arrived in the runs that ended.
- A second broker on the same data, data behind a link, and each data file cut short. A damaged journal is refused, except that after a kill, a cut in its last write is taken for a torn write.

I couldn't fill a real disk here, so I didn't try the reserve, or README.md's gaps about it.

## 2027-01-07, a second look
I looked where the review above didn't, and found one more bug. The code hasn't changed since, so the first one is still open.

### Bug: when one tenant's stalled subscribers hang up, others are refused, miss messages or pay in error
**Input.** Start with `STET_MEMORY=8G`, or with it unset on a 24 GB machine. Memory and disk are never short.
1. Set up these tenants. Each of `quiet`, `bolt` and `cog` has one client with `SUB x`.
   - `quiet` has an allowance of 1, and a second client to publish with.
   - `acme`, `bolt` and `cog` have 100 each. `acme` sends `EXPORT bolt x`, `CAP bolt 1`, `EXPORT cog x` and `CAP cog 1`. Both partners send `IMPORT acme x x`, and `cog` also sends `COVER acme 100`.
   - `hog` has an ample allowance, and no agreements.
2. 16 clients of `hog`, with 4 KB receive buffers, send `SUB o` and stop reading. Another publishes 60,000 bytes to `o` 8 times, and then `hello` 100,000 times. Nobody is cut off. The 16 then hang up.
3. A tenth of a second later, the subscribers of `quiet`, `bolt` and `cog` each hang up, sign in again and send `SUB x`. So each tenant still has just one.
4. A second after that, `acme` and `quiet` each publish `hello` to `x`.

**Right answer.** One copy is due in each tenant, and each fits. So `quiet` gets `OK 1`, by rules 3 and 7 in NOTES.md. `bolt` and `cog` each get the message, and `acme` pays for both under its caps, by rule 2 and README.md's "Who pays". That's what happened with 15 stalled clients, in 3 runs of 3, and with 16 that had only 100 `hello`s waiting.

**What it did,** in 6 runs of 6:
- **`bolt` never got the message.** It got `GAP acme`, though `acme`'s `BUDGETS` showed `cap bolt 1 0`.
- **`cog` was billed for a copy that was `acme`'s to pay.** Its `USAGE` showed `used 1` and `from acme 1`, while `acme` had `used 0` and `cap cog 1 0`.
- **`quiet` got `ERR allowance`,** while its `USAGE` showed `allowance 1`, `used 0` and `held 0`. That went on until about 3 seconds after it had hung up.

The connections that had closed were still being counted as subscribers. With 40 stalled clients that lasted 9 seconds. With 60,000 `hello`s at 4G it lasted 1.6, and with 14,000 at 1G, 0.3. I didn't see it at 256M. The limits needn't be as small as 1: with an allowance of 10, `quiet` was refused one copy after ten of its subscribers had left.

### More gaps for the owner to decide
README.md or NOTES.md names each of these, but it could hurt a user. I saw them all.

8. **An importer can slow its exporter to five publishes a second, even under a cap of 0.** `bolt` had no allowance, 64 imports of `orders.>` under different names, and 10,000 subscriptions like `*.w1` that matched none. 1,000 pipelined publishes by `acme` took 191 s, and the first reply took 44 s. Without `bolt` they took under 0.1 s. All got `OK 0`, and neither `USAGE` nor `BUDGETS` showed which partner was the cause. `UNEXPORT` ended it. Should an importer's matching count toward its own turn?
9. **Listings take no turns.** A tenant with 2,000 exports and 2,000 imports, all of the longest kind, sent one `AGREEMENTS` on each of 999 connections. Another tenant's publish, and the operator's `REVOKE` of that tenant's key, waited 6 to 7 s, in 3 runs of 3. When each connection sent many, a publish waited 17 s.
10. **One tenant can use up a full disk's reserve in about 20 requests,** where NOTES.md says about 100. From lists of 64 of the longest terms, its 20th `UNIMPORT` was refused, and in another run its 66th `UNEXPORT`. After three or four shorter withdrawals, another tenant's `UNEXPORT` and the operator's `ALLOW a 0` got `ERR unavailable` too. `REVOKE` and signing in still worked. This was on the pretend disk below.

### What else I tried, on the built program
- A disk that fills. It was a pretend one: a tracer failed the broker's writes past a quota, and reported the space left. Copies waited and later all arrived, `RENEW` was refused, and withdrawals worked and survived a kill. Thirty seconds of publishes to 100 subscribers got no sign-in or withdrawal refused.
- Writes and syncs that fail now and then, and syncs that take up to 7 s, amid publishes and renewals. The listings always added up to `earlier`, also after a kill. A failed sync ends the connection that was waiting for it with no `BYE`, even a subscriber's.
- Memory filled with 192,400 saved terms, and then three restarts, which kept them all. With memory full, the largest `AGREEMENTS` listing, and a covered backlog of 60,000 copies.
- Stalled subscribers that join one at a time, at 256M and 1G, which got nobody refused. 12,000 idle clients through a revocation and a shutdown.
- Readers of 2 to 100 KB a second that publish up to 64 KiB while they're behind. Only those at 2 KB a second were dropped, as having read nothing for a minute.
- Odd bytes and spaces in requests, requests sent a byte at a time or right behind `LOGIN`, and odd operator's tokens. A token with a space in it is accepted at startup, but can never sign in.
- Each data file removed in turn, and the last broker without periods on renewed data. Each start either had the right usage or was refused.
