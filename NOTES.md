# Notes

## Open questions
None.

## Rules that must always hold
1. **My messages stay in my tenant,** unless, as I publish, I export that topic to another tenant and it imports it from me.
2. **I get what I subscribed to, and nothing else:** once, in order, and under the name that my import gives it, so long as someone pays for it. I'm never silently skipped. If I fall too far behind I'm told, and if nobody would pay I'm told at the place where I missed the messages.
3. **I never go over my allowance for the period.** A publish is refused whole, before any copy goes out, if the copies that fall to me don't fit. If they do, it isn't refused for it.
4. **Every copy that goes out is paid for once, by exactly one tenant, in the period in which it goes out.** That tenant is its publisher, or its receiver under a cover. Nothing else is paid for, even when a client is cut off.
5. **Whatever a partner does, it never costs me more than my cap or my cover for it.**
6. **Only someone with a current key of mine can act as me,** and only the operator can change my allowance or renew me. Nobody else sees or changes my caps and covers.
7. **What was confirmed survives a crash.** A withdrawn export or key doesn't come back, and usage, renewals, caps and covers aren't forgotten.
8. **Once a period has closed, the operator can have its whole listing until the next one closes,** even after a crash.
9. **Another tenant's clients don't disrupt mine,** in a broker with 256 MiB or more. Its stalled subscribers don't get my requests refused. Whatever its clients ask for, leave unread or leave behind, I stay connected, get my messages and pay only what's mine to pay. Several tenants together can still fill the memory.
10. **I'm cut off as slow only if my backlog or my tenant's is really over its limit.**
11. **However much is published while the disk is full, I can still withdraw a key or an export,** and it stays withdrawn.

## Other rules
### Agreements and copies
- A subscription in the importer's names gets the exporter's matching messages, renamed. That's what SPEC.md's "translates subscriptions" asks for.
- An export and an import needn't have the same pattern, and can be made in either order. What crosses is what both match.
- A message crosses once. An imported message isn't exported again, to a third tenant or back.
- A connection gets one copy of a message for each name that it has in that tenant, however many of its subscriptions or imports match. A publisher that subscribes gets its own messages, and pays for them.
- A withdrawal has to repeat the pattern, and the template, exactly. Others that overlap it stay in force. Repeating a `SUB`, `EXPORT` or `IMPORT` is harmless.
- Copies that were made before an `UNSUB`, `UNEXPORT` or `UNIMPORT` still arrive.
- An agreement has to name another tenant that exists, so that a typo can't offer data to a future customer. So a client can find out whether a name is taken. A tenant is never removed.
- Changing a subscription or an agreement doesn't bring a second `GAP` for the same run of misses. A `GAP` waits in line as a copy does, also while the disk is full, and it too can get a client cut off as slow.

### Paying
- A copy's payer is fixed at its publish. A held copy that never goes out costs nothing, and no longer counts as spent.
- A publish that makes no copies is free, and succeeds even when the allowance is spent.
- The count in a publish's reply lets an exporter tell how many copies its importers take, and when one stops paying.
- Caps and covers need no agreement, outlast one, and let nothing cross by themselves.
- Only the operator's `RENEW` ends a period, and what was left of its allowance doesn't carry over. A tenant's first period has all that it used before its first renewal.
- If held copies kept an allowance high at an `ALLOW` or a `RENEW`, it stays that high when they're dropped.
- A period that closed before there was `BILL` has no listing kept.

### Connections
- Any of a tenant's keys may do all that the tenant can, including change its agreements.
- After a key is revoked, its clients are handed no more copies. Each has 2 seconds to read what it's already been handed and `BYE revoked`, and is then dropped.
- A slow client never holds up a publisher. Once it's too far behind, no more copies are made for it, and it gets those that are waiting and then `BYE slow`. One that reads nothing for 60 seconds is dropped.
- A connection has 10 seconds to sign in, and 30 to finish a request that it has begun. After that a client may be silent for good, and an operator for 10 minutes.
- A connection that has ended stops counting toward publishes at once, before its copies are released. Tenants take turns at that release, and so do each one's departed clients.
- A client that closes its sending side while its publish or listing is in line stops counting too, once that has waited a tenth of a second. It's still answered, and the copies that were already waiting for it stay held until then.

### Turns and batches
- Processor time has turns of 50 ms, however many connections a tenant has, and no quota. A publish or a renewal is never split. A publish's time counts toward its tenant's turn however it ends, even if it's refused for lack of memory, and so does the time to build a listing.
- A tenant's listings are built one at a time, in the order that its clients asked. After 2 ms of them with no pause, the next waits for everyone who's in line. The operator's listings take no turns, and have no limit.
- A listing counts in full as unread until TCP has taken all of it, or its connection has ended.
- A batch is less than the usual 256 KiB for a tenant with many connections in a small broker. A larger one is no more than its client has lately been reading in half a second, and a tenant's large batches come to about one more share at most.
- The broker remembers each `GAP` until its client gets a copy from that publisher, or departs. That takes about 50 bytes, which no backlog counts.

### Shortages
- While memory or disk is short, a request that adds to it gets `ERR unavailable`, and so may a `RENEW`, or any change to a cap or a cover. Signing in, `UNSUB`, `UNEXPORT`, `UNIMPORT`, `ALLOW` and `REVOKE` go on, for as long as the store's reserve lasts.
- A full disk's reserve is shared by all withdrawals, and none of it is kept for the operator. Withdrawals from long lists of the longest terms use it up fastest, and the twentieth of those can be refused. Further ones get `ERR unavailable` until there's space.
- While the disk is full, publishes are accepted. Their copies wait, held and uncharged, within the usual backlog limits, and go out in order once there's space. While only memory is short, deliveries go on.
- Before each batch the broker looks at the disk's free space, and under 64 MiB it makes a trial write, which takes one more sync. A batch that's already in line as the disk fills still goes out. So can up to 1,000 more if the disk reports space that it won't give, as under some quotas. The reserve has room for about 11,000.
- While the disk takes no writes at all, nothing that's saved can be withdrawn either.
