# Shared broker for tenants
A message broker that gives each customer, or *tenant*, a private topic space. Two tenants can agree to share topics: one exports a wildcard pattern, and the other imports it under names of its own. Each tenant has an allowance for its billing period, and pays one from it for each copy of its messages that a subscriber is sent. It can cap what a partner costs it, and the partner can pay for the rest. SPEC.md is the brief, and NOTES.md has the rules and the open questions.

## Running it
    stet build
    export TOKEN=$(python3 -c 'import secrets; print(secrets.token_hex(16))')
    OPERATOR_TOKENS=root:$TOKEN tmp/main --listen 127.0.0.1:7400 --data data

`OPERATOR_TOKENS` is a list of `name:token` pairs, with commas between them. A token has to fit in an `OPERATOR` request, so it's one word of at most 1,015 bytes. If one isn't, the broker says whose and why, and exits with 2. Tenants, keys, agreements, caps, covers, usage and each tenant's latest bill are saved in the data folder. Once a cap or a cover has been set, a broker from before those existed won't open it. The same goes for a broker from before `BILL`, once a period has closed. Messages and subscriptions aren't saved. There's no TLS, so on a network that you don't trust, put a TLS proxy in front.

Here the operator sets up two tenants, and one shares its orders with the other. Each column is a TCP connection, and `->` marks what the broker sends. `TOKEN` and the secrets stand for real ones.

    operator            acme                      bolt
    OPERATOR TOKEN
    -> OK
    TENANT acme
    -> OK
    TENANT bolt
    -> OK
    ALLOW acme 1
    -> OK 1
    KEY acme main
    -> OK SECRET1
    KEY bolt main
    -> OK SECRET2
                        LOGIN acme SECRET1        LOGIN bolt SECRET2
                        -> OK                     -> OK
                        EXPORT bolt orders.*.*    IMPORT acme orders.*.* acme.$2.$1
                        -> OK                     -> OK
                                                  SUB acme.new.*
                                                  -> OK
                        PUB orders.eu.new 5
                        hello
                        -> OK 1                   -> MSG acme acme.new.eu 5
                                                  -> hello
                        PUB orders.eu.new 5
                        again
                        -> ERR allowance

## The protocol
A request is a line of words, which ends with LF or CR LF. The first has to be `LOGIN tenant secret` or `OPERATOR token`. Requests are answered in order, and a client needn't wait for one reply before it sends the next, as long as it goes on reading.

| The broker sends | Meaning |
|-|-|
| `OK …` | It's done, and on disk if it's something that is saved. A *listing* is `OK n` and then n lines |
| `ERR reason` | It was refused, and nothing changed: `bad`, `missing`, `exists`, `many`, `allowance` or `unavailable` |
| `MSG from topic size` | A copy of a message that the tenant `from` published. Then come that many bytes, and LF. It may arrive between any two replies |
| `GAP from` | This client has missed copies from that tenant here, because nobody would pay for them. Another comes only after a copy from the same tenant. It's free, and may arrive between any two replies |
| `BYE reason` | The connection is ending: `denied`, `revoked`, `slow`, `unknown`, `unframed`, `too_long`, `many`, `unavailable`, `full`, `idle` or `stopping` |

src/refusal.stet explains the reasons, apart from the last two. If a connection ends before a reply, that request may or may not have happened.

| A tenant's client | |
|-|-|
| `SUB pattern`, `UNSUB pattern` | Starts or ends one of this connection's subscriptions |
| `PUB topic size` | Then come that many bytes, and a line ending. The reply is `OK` and the number of copies made, whoever pays |
| `EXPORT tenant pattern`, `UNEXPORT …` | Offers those topics to that tenant, or withdraws the offer |
| `IMPORT tenant pattern template`, `UNIMPORT …` | Takes those of that tenant's topics that it exports to this one, and renames them |
| `AGREEMENTS` | Lists this tenant's exports and imports |
| `CAP tenant copies`, `UNCAP tenant` | Sets the most of this tenant's copies to that one that it will ever pay for, or removes the limit. The reply to `CAP` has the new limit, which is never below what's spent |
| `COVER tenant copies` | The same for that tenant's copies to this one. It starts at 0 |
| `BUDGETS` | Lists `cap tenant limit spent` for each cap, and then `cover tenant limit spent` for each cover above 0. *Spent* is what's used and held under it, in all periods, even from before a cap was set |
| `USAGE` | Lists `allowance n`, `used n`, and `held n` for the copies that are still waiting, of those that this tenant pays for in its current period. The used ones follow: `to tenant n` for each receiver of its own, and `from tenant n` for each publisher that it has covered. Last is `earlier n`, the total used in all closed periods, unless that's 0 |
| `PING` | Replies `OK` |

| An operator | |
|-|-|
| `TENANT name`, `TENANTS` | Adds a tenant with an allowance of 0, or lists them |
| `ALLOW tenant copies` | Sets how many copies it may use in its current period. The reply has the new allowance, which is never below what's used in that period and held, so `ALLOW acme 0` stops a tenant where it is |
| `RENEW tenant copies` | Closes its period, and starts the next with that allowance, or with what's held if that's more. The reply is what `USAGE` would have listed as the period closed |
| `BILL tenant` | Lists exactly what that tenant's latest `RENEW` did, or gets `ERR missing` if none is kept. It changes nothing, and works on a full disk |
| `KEY tenant label` | Makes a key, in place of any with that label. The reply has its secret, which can't be had again |
| `REVOKE tenant label`, `KEYS tenant` | Ends a key and the connections that signed in with it, or lists the labels |
| `USAGE tenant` | The same as a client's |

**Who pays.** All the copies that one publish would make for one partner go together:
1. If they all fit under the publisher's cap for that partner, or it has none, the publisher pays.
2. Otherwise, if they all fit both the partner's cover and its allowance, the partner pays.
3. Otherwise none is made, and the clients that miss them are told by `GAP`. The publish goes on for everyone else.

If the copies for the publisher's own clients and those under 1 don't all fit its allowance, the publish gets `ERR allowance`, and nothing happens for anyone.

**Periods.** A copy counts in the period in which it goes out. A renewal leaves clients connected and waiting copies held, and it doesn't refill a cap or a cover. `BILL` gives its reply again, until the next renewal replaces that. So if the connection ends before the reply arrives, look at `BILL` before you repeat the `RENEW`. If that has changed, the period closed.

**Listings.** A tenant's `AGREEMENTS`, `BUDGETS` and `USAGE` are built one at a time, in the order that its clients asked. One gets `ERR unavailable` if its tenant then has more than a 64th of the memory in listings that are still unread. A listing counts in full until TCP has taken all of it, or its connection has ended. So one that's asked for alone is never refused for this.

A **topic** is words with dots between them, and a word is printable ASCII other than space and `.*>$`. In a **pattern**, `*` stands for one word, and a last `>` for one or more. In a **template**, `$1` is what the pattern's first `*` matched, and so on, and a last `>` is what its `>` matched. A capture may be left out, but not used twice. A tenant's name or a key's label is 1 to 32 of `a-z`, `0-9` and `-`.

| Limit | |
|-|-|
| A line, a payload | 1,024 bytes, 64 KiB |
| A topic, pattern or template | 256 bytes and 16 words. A renamed topic may be up to twice that |
| A tenant's connections, subscriptions | 1,000, 10,000 |
| All connections | One for each MiB of memory (`STET_MEMORY`, or the machine's), within three quarters of the limit on open files. The last eighth are for tenants that have fewer than 8, and the last 4 for operators |
| A tenant's exports, and its imports | 64 for each partner, and 2,000 in all |
| Copies waiting for one client | 32 MiB, counting each copy's payload and topic, and 256 bytes extra. A `GAP` counts as 256, here and below. Past that it's cut off as slow |
| Copies waiting for one tenant | Its *share*, which is a sixteenth of the memory. Each copy counts its 256 bytes and its topic, and a payload counts once, however many copies of it are waiting. While a tenant has more than its share, a client is cut off past 256 KiB, or past the share divided by the tenant's connections if that's less |

## How sure it is
Below, a *change* is one step that the broker takes whole or not at all. A *hand-over* charges for a batch of waiting copies and passes it to its client's connection. A *departure* cuts off a client that has gone, and clears up after it.

The proofs begin at a request that has been read, and end before anything is written to a connection. So a charged copy can still be lost on the way.

**Proved,** taking the store and the other libraries on trust:
- **Privacy.** Each copy that a publish makes has its payload and its publisher's name. It's either for that same tenant under the same topic, or it's for a tenant that the topic is exported to at that moment, under a name that one of that tenant's imports gives it. The lines of `AGREEMENTS`, `BUDGETS` and `USAGE` come only from the client's own tenant.
- **Agreements.** Making or withdrawing an export or an import changes that one term, and leaves all the others as they were, whoever's they are. Withdrawing one that exists removes it. A publish, a hand-over or a client's leaving changes no agreement, key, cap or cover.
- **Delivery.** A publish that's accepted makes one copy for each agreed name that a client has a matching subscription to, unless that client has been cut off or nobody pays, and makes no others. A hand-over gives a client only copies and gaps that were made for it, and at least one if any is waiting. That many of its oldest then stop waiting. A client's leaving doesn't touch another's copies.
- **Subscriptions.** A `SUB` that's accepted records its pattern, unless the client has one that's written the same way. `UNSUB` ends that one, and a departure is finished only when the client has no subscriptions, copies or gaps left. None of them touches any other subscription.
- **Allowance.** A publish is refused for its allowance exactly when the copies that fall to its own tenant don't all fit, and then it changes nothing. One that's accepted makes as many copies as it reports, and holds each from its payer's allowance. No change takes a tenant over its allowance.
- **Caps and covers.** Each copy's payer is the one that the three rules above give. No change takes what a tenant has used and holds for a partner past its cap or its cover. Setting or removing one changes no other, and the new limit is the one asked for, or what's spent if that's more. A copy that's dropped stops counting as spent.
- **Gaps.** A publish that's accepted makes a `GAP` for a client exactly when it would have had copies but nobody pays, and it has had no `GAP` from that publisher since its last copy from it. It makes just one, which names the publisher and costs nothing.
- **Usage.** A hand-over adds each copy to its payer's usage for the current period, and nobody else's. It's counted as `to` the tenant that got it or, if it's covered, `from` the one that published it. Nothing else charges: a publish or a departure changes only what's held. A tenant's usage over all its periods never goes down.
- **Periods.** Each copy that's charged is in exactly one period's `used`. `USAGE` and `RENEW` list the tenant's `allowance`, `used`, `held` and `earlier`, and its count for each partner. That those counts add up to `used` is only tested.
- **Renewing.** `RENEW` adds the `used` that it lists to `earlier`, and starts `used` and each partner's count again at 0. The new allowance is the one asked for, or what's held if that's more. It doesn't change what's held, what's spent under a cap or a cover, or another tenant's account.
- **Bills.** `RENEW` keeps the lines that it lists, and changes no other tenant's. No change adds to `earlier` without keeping that period's listing, or replaces a kept listing with anything but that of the period which it ends. `BILL` gives the lines that are kept, and is refused exactly when there are none.
- **Keys.** A secret is at least 128 newly drawn bits. It opens a tenant exactly when its hash is that of one of the tenant's current keys. Revoking a key ends that one and no other.
- **Acting for a tenant.** Each sign-in, publish, hand-over, `SUB`, `UNSUB` and change to an agreement, a cap or a cover follows a check, inside the same change, that a key of that tenant is current. Any other kind of change, apart from the operator's and a departure, also succeeds only if its client's key is found current.
- **The operator.** The code that adds a tenant, sets an allowance, renews a tenant, or makes or revokes a key runs only for a connection whose operator's token was accepted. A tenant is added exactly when its name is free.
- **Room for others.** A sign-in leaves four of the broker's connections free of clients, and an eighth of them if its tenant already has 8. How many the broker has is only tested.
- **When memory or disk is short.** A sign-in, `UNSUB`, `UNEXPORT`, `UNIMPORT`, `REVOKE`, `ALLOW`, a hand-over and a departure each ask for the room that the store keeps in reserve. That they then succeed is only tested. `RENEW` and changes to caps and covers don't ask for it, and may be refused. A departure goes in steps of at most 1,024 copies and 50 subscriptions. Every hand-over follows a check that found room on the disk. That the check is right is only tested.

A new kind of change needs its own lines in src/main.stet to say which tenant it acts for, that it's the operator's alone, or that it asks for the reserve.

**Checked on every change,** which is refused if it would break one: a tenant's allowance covers what it has used and holds, its usage over all periods never goes down, a period is billed whole and once, and a tenant holds one for each waiting copy that it pays for. The last is proved of a publish, a hand-over and a departure, but not of every change. A publish also stops if it meets an export from a tenant to itself, which `EXPORT` refuses to make.

**Only tested:**
- Reading requests, patterns and templates, writing replies and copies, and that each command is passed what its request said.
- That a valid `SUB`, export or import is accepted, and that a listing other than a tenant's usage leaves nothing out.
- That a waiting copy leads to a hand-over, that copies and gaps arrive in order and none is sent twice, and when a slow client is cut off.
- That a change which is queued behind a revocation sees it, and that a revoked client is signed out and gets no more answers.
- That a tenant's other replies and refusals don't depend on what others do in private. Past a cap, though, a publish's count shows whether the partner could pay.
- That one tenant's waiting copies and unread listings leave memory for the others.
- That a client which has hung up is promptly cut off and cleared up, whoever else has left.
- That the broker starts just when every operator's token can sign in.
- That a full disk's reserve is left for withdrawals.
- That tenants' publishes and listings take turns, and that a batch suits its reader's pace.
- The limits and time limits, and what survives a crash, a bad disk or a shutdown.

Routing, accounting, periods, bills, gaps and who is cut off are also compared with a plain model, and test/load.py runs the built program at its limits, beside a noisy tenant, and short of memory or connections. test/backlog.py runs it with subscribers that fall behind, and slow/backlog.py, which the gate doesn't run, has more such cases. test/budgets.py runs the widest capped publishes, and opens data from before there were budgets. test/periods.py renews under load and with 2,000 partners, kills the broker amid renewals, and opens data from before there were periods or bills. test/catching_up.py has one read its backlog with the memory full, and test/turns.py has a `REVOKE` wait behind slow publishes, however they end. test/departures.py has crowds hang up on their backlogs, test/listings.py leaves listings unread, and test/listing_turns.py asks for them on 999 connections. slow/unread.py and slow/full_memory.py have more of those.

A copy's charge reaches the disk before the copy is written to its socket. So no copy goes out free, but if the broker crashes or a connection breaks, what was in flight has been charged and may not arrive. That's at most one batch for each subscriber, along with whatever TCP still held. A batch is about 256 KiB, or less for a tenant with many connections in a small broker. For a client that's behind it's up to half the backlog, but no more than that client has lately been reading in half a second, and a tenant's large batches come to about one more share at most. So a shutdown or a revocation normally leaves time for it to arrive. They can still cut one short if the client reads under 200 KB a second, has just slowed down, or gets a sudden burst before its pace has shown.

While the disk is full, copies wait, so that the store's reserve is left for withdrawals. Before each batch the broker looks at the disk's free space, and under 64 MiB it makes a trial write, which takes one more sync. A batch that's already in line as the disk fills still goes out. So can up to 1,000 more if the disk reports space that it won't give, as under some quotas. The reserve has room for about 11,000.

The broker remembers each `GAP` until its client gets a copy from that publisher, or leaves. That takes about 50 bytes, which no backlog counts.

All tenants share one core, which delivers over 100,000 small copies a second. Their publishes take turns of 50 ms, however many connections each has. But their processor time has no quota, and a publish is never split: one that makes 64,000 copies, or tries 64 imported names on 10,000 subscriptions, holds up the others for a few tenths of a second. A publish counts toward its tenant's turn even if it's refused for lack of memory. So does the time to build a listing, which is about 5 ms for the longest `AGREEMENTS`. After 2 ms of a tenant's listings with no pause, its next one waits for everyone who's in line. A renewal isn't split either, and one with 25,000 partners takes about 0.2 s.

## The code
- **broker.stet** is the heart: a publish, a hand-over and a departure, each as one change to the state. **settling.stet** turns what a publish is due to make into paid copies and gaps.
- **state.stet** has that state and the rules on every change. Its parts are **accounts**, **keyring**, **agreements**, **budgets**, **subscriptions**, **outboxes** and **turns**. **extras.stet** helps the outboxes to count a shared payload once.
- **main.stet** has the claims about who may make each change.
- **topics.stet** and **renaming.stet** have patterns and templates, and **messages.stet** has a copy or a gap as it waits.
- **talk.stet** signs a connection in, and passes it to **client.stet** or **operator.stet**. **requests.stet** and **wire.stet** read what they send, **pace.stet** sizes a client's batches, **headroom.stet** stops its deliveries while the disk is full, and **listings.stet** limits a tenant's listings. **tokens.stet** reads the operators' tokens.
- **roster.stet** cuts off a client that has gone and clears up after it, in the order that **departures.stet** gives.
