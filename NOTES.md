# Notes

## Open questions
None.

## Rules that must always hold
1. **My messages stay in my tenant,** unless, as I publish, I export that topic to another tenant and it imports it from me.
2. **I get what I subscribed to, and nothing else:** once, in order, and under the name that my import gives it, so long as someone pays for it. If I fall too far behind I'm told, and never silently skipped.
3. **I never go over my allowance for the period.** A publish is refused whole, before any copy goes out, if the copies that fall to me don't fit. If they do, it isn't refused for it.
4. **Every copy that goes out is paid for once, by exactly one tenant:** its publisher, or its receiver under a cover. Nothing else is paid for.
5. **Only someone with a current key of mine can act as me,** and only the operator can change my allowance or renew me. Nobody else sees or changes my caps and covers.
6. **What was confirmed survives a crash.** A withdrawn export or key doesn't come back, and usage, renewals, caps and covers aren't forgotten.
7. **Another tenant's stalled subscribers don't get my requests refused,** in a broker with 256 MiB or more. Several tenants together can still fill the memory.
8. **I'm cut off as slow only if my backlog or my tenant's is really over its limit,** and just the copies that went out are paid for.
9. **However much is published while the disk is full, I can still withdraw a key or an export,** and it stays withdrawn.
10. **Whatever a partner does, it never costs me more than my cap or my cover for it.**
11. **If I miss messages because nobody would pay, I'm told at the place where I missed them.**
12. **Every copy that I pay for is billed in exactly one period,** the one in which it goes out.
13. **Whatever another tenant's clients ask for, leave unread or leave behind, I stay connected, get my messages and pay only what's mine to pay,** in a broker with 256 MiB or more. Several tenants together can still fill the memory.
14. **Once a period has closed, the operator can have its whole listing until the next one closes,** even after a crash.

## Other rules
- All the copies that one publish would make for one partner go together. The publisher pays if they fit under its cap for that partner, or it has none. Otherwise the partner pays, if they fit both its cover and its allowance. Otherwise none is made, and the publish goes on for everyone else.
- A cover doesn't rescue a publish whose own tenant's copies, and those under its caps, don't fit its allowance. That one is refused, and nobody gets a copy or a `GAP`.
- A cap or a cover doesn't renew, and is never set below what's spent under it, which is what's used and held. Both count all periods, so after a `RENEW` they can show more spent than `USAGE` does. A cap counts what was paid before it was set. They need no agreement, outlast one, and let nothing cross by themselves.
- A connection gets one `GAP` for a run of misses from one publisher, and another only after a copy from that publisher. Changing a subscription or an agreement doesn't end the run.
- A `GAP` is free. It waits in line as a copy does, also while the disk is full, and counts toward backlogs as an empty message with no topic. So it too can get a client cut off as slow.
- A copy's payer is fixed at its publish. It's held then, and charged at its hand-over, without acknowledgements. One that never gets that far costs nothing, and no longer counts as spent. A batch that's in flight at a crash or a broken connection is charged and may not arrive, even if the connection is an importer's.
- An allowance is for one period, which only the operator's `RENEW` ends. What was left doesn't carry over. A tenant's first period has all that it used before its first renewal.
- Copies that are waiting at a `RENEW` stay held, so the new allowance is never below them. As after `ALLOW`, it stays that high if they're then dropped.
- Only a tenant's latest closed period has its listing kept. Of the others there's just the total, as part of `earlier`. A period that closed before there was `BILL` has none.
- Renaming each message is what SPEC.md's "translates subscriptions" asks for. A subscription in the importer's names gets the exporter's matching messages, under those names.
- Processor time has turns, and no quota. A publish's time counts toward its tenant's turn however it ends, and so does the time to build its listings. The operator's listings take no turns, and have no limit.
- A connection gets one copy of a message for each name that it has in that tenant, however many of its subscriptions or imports match. A publisher that subscribes gets its own messages, and pays for them.
- A message crosses once. An imported message isn't exported again, to a third tenant or back.
- An export and an import needn't have the same pattern, and can be made in either order. What crosses is what both match.
- Copies that were made before an `UNSUB`, `UNEXPORT` or `UNIMPORT` still arrive. After a key is revoked, its clients are handed no more, and those that were waiting cost nothing. Each has 2 seconds to read what it's already been handed and `BYE revoked`, and is then dropped.
- A withdrawal has to repeat the pattern, and the template, exactly. Others that overlap it stay in force. Repeating a `SUB`, `EXPORT` or `IMPORT` is harmless.
- An agreement has to name another tenant that exists, so that a typo can't offer data to a future customer. So a client can find out whether a name is taken. A tenant is never removed.
- Any of a tenant's keys may do all that the tenant can, including change its agreements.
- A publisher is told how many copies it made, whoever pays, so an exporter can tell how many its importers take, and when one stops paying.
- A publish that makes no copies is free, and succeeds even when the allowance is spent.
- A connection that has ended stops counting toward publishes at once, before its copies are released. Tenants take turns at that release, and so do each one's departed clients.
- A client that closes its sending side while its publish or listing is in line stops counting too, once that has waited a tenth of a second. It's still answered, and the copies that were already waiting for it stay held until then.
- A slow client never holds up a publisher. Once it's too far behind, no more copies are made for it, and it gets those that are waiting and then `BYE slow`. One that reads nothing for 60 seconds is dropped.
- While memory or disk is short, a request that adds to it gets `ERR unavailable`, and so may a `RENEW`, or any change to a cap or a cover. Signing in, `UNSUB`, `UNEXPORT`, `UNIMPORT`, `ALLOW` and `REVOKE` go on, for as long as the store's reserve lasts.
- A full disk's reserve is shared by all withdrawals, and none of it is kept for the operator. Withdrawals from long lists of the longest terms use it up fastest, and the twentieth of those can be refused. Further ones get `ERR unavailable` until there's space.
- While the disk is full, publishes are accepted but no copies go out. They wait, held and uncharged, within the usual backlog limits, and go out in order once there's space. While only memory is short, deliveries go on.
- While the disk takes no writes at all, nothing that's saved can be withdrawn either. At a shutdown, copies that are waiting are dropped, and cost nothing.
- A connection has 10 seconds to sign in, and 30 to finish a request that it has begun. After that a client may be silent for good, and an operator for 10 minutes.
