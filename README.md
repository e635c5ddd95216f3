# Shared broker for tenants
This is a message broker for a company that hosts messaging for many customers. Each customer, or *tenant*, has a private topic space, so they can all use the same topic names. Two tenants can agree to share topics: one *exports* a wildcard pattern, and the other *imports* it under names of its own.

Tenants pay by the *copy*, which is one message sent to one subscriber. The *operator*, who runs the broker, gives each tenant an *allowance* of copies for its billing period. A publisher can set a *cap* on what a partner costs it, and the partner can offer a *cover* to pay for the rest.

## Try it
Run `stet build`, and then paste this into a shell in the same folder. It starts a broker, talks to it over TCP, and stops it. What it prints is beside each line, after `->`.

```sh
python3 - <<'END'
import secrets, socket, subprocess, tempfile

def send(connection, request):
    connection.write(request.encode() + b"\n")
    connection.flush()

def show(connection, lines):
    for _ in range(lines):
        print(connection.readline().decode().strip())

def ask(connection, request, lines=1):
    send(connection, request)
    show(connection, lines)

def connect(sign_in):
    connection = socket.create_connection(("127.0.0.1", 7400)).makefile("rwb")
    ask(connection, sign_in)
    return connection

def new_secret(tenant):
    send(operator, f"KEY {tenant} main")
    return operator.readline().decode().split()[1]

token, data = secrets.token_hex(16), tempfile.TemporaryDirectory()
broker = subprocess.Popen(
    ["tmp/main", "--listen", "127.0.0.1:7400", "--data", data.name],
    env={"OPERATOR_TOKENS": f"root:{token}"},
    stdout=subprocess.PIPE, stderr=subprocess.DEVNULL, text=True)
try:
    print(broker.stdout.readline().strip())             # -> listening on 127.0.0.1:7400

    # The operator sets up two tenants, and gives each a key.
    operator = connect(f"OPERATOR {token}")             # -> OK
    ask(operator, "TENANT shop")                        # -> OK
    ask(operator, "TENANT bolt")                        # -> OK
    ask(operator, "ALLOW shop 1")                       # -> OK 1
    shop = connect(f"LOGIN shop {new_secret('shop')}")  # -> OK
    bolt = connect(f"LOGIN bolt {new_secret('bolt')}")  # -> OK

    # The shop shares its orders, and bolt renames them.
    ask(shop, "EXPORT bolt orders.*.*")                 # -> OK
    ask(bolt, "IMPORT shop orders.*.* shop.$2.$1")      # -> OK
    ask(bolt, "SUB shop.new.*")                         # -> OK
    ask(shop, "PUB orders.eu.new 5\nhello")             # -> OK 1
    show(bolt, lines=2)                                 # -> MSG shop shop.new.eu 5
                                                        # -> hello
    ask(shop, "PUB orders.eu.new 5\nagain")             # -> ERR allowance

    # The operator closes the shop's period, and gets its bill.
    ask(operator, "RENEW shop 100", lines=5)            # -> OK 4
                                                        # -> allowance 1
                                                        # -> used 1
                                                        # -> held 0
                                                        # -> to bolt 1
finally:
    broker.terminate()
    broker.wait()
END
```

## Running it
    export TOKEN=$(python3 -c 'import secrets; print(secrets.token_hex(16))')
    OPERATOR_TOKENS=root:$TOKEN tmp/main --listen 127.0.0.1:7400 --data data

Any TCP client can then connect, such as `nc 127.0.0.1 7400`. There's no TLS, so on a network that you don't trust, put a TLS proxy in front.

`OPERATOR_TOKENS` is a list of `name:token` pairs, with commas between them. A token is one word of at most 1,015 bytes. `STET_MEMORY`, as in `STET_MEMORY=256M`, limits the broker's memory, which is otherwise the machine's.

The data folder keeps tenants, keys, agreements, caps, covers, usage and each tenant's latest bill. Once a cap or a cover has been set, a broker from before those existed won't open it. The same goes for a broker from before `BILL`, once a period has closed.

| Exit code | Meaning |
|-|-|
| 0 | It shut down cleanly, after SIGTERM or SIGINT |
| 1 | It failed for a reason that isn't below, such as a port that's in use |
| 2 | A setting is missing or wrong, or this build can't use the data. For a token that can't be sent, it says whose and why |
| 3 | Another broker has the data folder open |
| 4 | The data is damaged |
| 101, 102, 143 | It met a bug, it ran out of memory, or a shutdown interrupted a write |

## The protocol
A request is a line of words, which ends with LF or CR LF. The first has to be `LOGIN tenant secret` or `OPERATOR token`. Requests are answered in order, and a client needn't wait for one reply before it sends the next, as long as it goes on reading.

A **topic** is words with dots between them, and a word is printable ASCII other than space and `.*>$`. In a **pattern**, `*` stands for one word, and a last `>` for one or more. In a **template**, `$1` is what the pattern's first `*` matched, and so on, and a last `>` is what its `>` matched. A capture may be left out, but not used twice. A tenant's name or a key's label is 1 to 32 of `a-z`, `0-9` and `-`.

| The broker sends | Meaning |
|-|-|
| `OK …` | It's done, and on disk if it's something that is saved. A *listing* is `OK n` and then n lines |
| `ERR reason` | It was refused, and nothing changed |
| `BYE reason` | The connection is ending |
| `MSG from topic size` | This is a copy of a message that the tenant `from` published. Then come that many bytes, and LF. It may arrive between any two replies |
| `GAP from` | This client has missed copies from that tenant here, because nobody would pay for them. Another comes only after a copy from the same tenant. It's free, and may arrive between any two replies |

| A tenant's client sends | What it does |
|-|-|
| `SUB pattern`, `UNSUB pattern` | Starts or ends one of this connection's subscriptions |
| `PUB topic size` | Publishes the payload that follows, which is that many bytes and then a line ending. The reply is `OK` and the number of copies made, whoever pays |
| `EXPORT tenant pattern`, `UNEXPORT …` | Offers those topics to that tenant, or withdraws the offer |
| `IMPORT tenant pattern template`, `UNIMPORT …` | Takes those of that tenant's topics that it exports to this one, and renames them |
| `AGREEMENTS` | Lists this tenant's exports and imports |
| `CAP tenant copies`, `UNCAP tenant` | Sets the most of this tenant's copies to that one that it will ever pay for, or removes the limit. The reply to `CAP` has the new limit, which is never below what's spent |
| `COVER tenant copies` | Does the same for that tenant's copies to this one. It starts at 0 |
| `BUDGETS` | Lists `cap tenant limit spent` for each cap, and then `cover tenant limit spent` for each cover above 0. *Spent* is what's used and held under it, in all periods, even from before a cap was set |
| `USAGE` | Lists `allowance n`, `used n`, and `held n` for the copies that are still waiting, of those that this tenant pays for in its current period. The used ones follow: `to tenant n` for each receiver of its own, and `from tenant n` for each publisher that it has covered. Last is `earlier n`, the total used in all closed periods, unless that's 0 |
| `PING` | Replies `OK` |

| An operator sends | What it does |
|-|-|
| `TENANT name`, `TENANTS` | Adds a tenant with an allowance of 0, or lists them |
| `ALLOW tenant copies` | Sets how many copies it may use in its current period. The reply has the new allowance, which is never below what's used in that period and held, so `ALLOW acme 0` stops a tenant where it is |
| `RENEW tenant copies` | Closes its period, and starts the next with that allowance, or with what's held if that's more. The reply is its *bill*, which is what `USAGE` would have listed as the period closed |
| `BILL tenant` | Lists exactly what that tenant's latest `RENEW` did, or gets `ERR missing` if none is kept. It changes nothing, and works on a full disk |
| `KEY tenant label` | Makes a key, in place of any with that label. The reply has its secret, which can't be had again |
| `REVOKE tenant label`, `KEYS tenant` | Ends a key and the connections that signed in with it, or lists the labels |
| `USAGE tenant` | Lists what that tenant's own `USAGE` does |

### Who pays
All the copies that one publish would make for one partner go together:
1. If they all fit under the publisher's cap for that partner, or it has none, the publisher pays.
2. Otherwise, if they all fit both the partner's cover and its allowance, the partner pays.
3. Otherwise none is made, and the clients that miss them are told by `GAP`. The publish goes on for everyone else.

If the copies for the publisher's own clients and those under 1 don't all fit its allowance, the publish gets `ERR allowance`, and nothing happens for anyone.

A copy is *held* from its payer's allowance while it waits, and becomes *used* in the period in which it goes out. A renewal leaves clients connected and waiting copies held, and it doesn't refill a cap or a cover.

### Refusals
| Reply | Meaning |
|-|-|
| `ERR bad` | An argument is missing, malformed or out of range, or a tenant named itself as its partner |
| `ERR missing` | What the request names doesn't exist |
| `ERR exists` | A tenant already has that name |
| `ERR many` | The tenant has as many subscriptions, exports or imports as it may |
| `ERR allowance` | The copies that fall to the publisher are more than it has left |
| `ERR unavailable` | The broker is short of memory or disk, or the tenant has too much of its listings unread. Try again later |
| `BYE denied` | The first line wasn't a valid sign-in |
| `BYE many`, `BYE full` | The tenant has as many connections as it may, or the broker has no room for this one |
| `BYE unavailable` | The broker can't take this sign-in just now, as after too many wrong tries from one address |
| `BYE unknown` | There's no such command for this kind of connection. Commands are in capitals |
| `BYE too_long` | A line or a payload is over its limit |
| `BYE unframed` | A payload's size is missing or wrong |
| `BYE revoked` | The key that the client signed in with was revoked or replaced |
| `BYE slow` | The client fell too far behind, and has missed what came next |
| `BYE idle` | A sign-in or a request took too long to arrive, or an operator was silent for too long |
| `BYE stopping` | The broker is shutting down |

### Limits
| What | Its limit |
|-|-|
| A line | 1,024 bytes |
| A payload | 64 KiB |
| An allowance, a cap or a cover | 10^18 copies, written in digits alone |
| A topic, pattern or template | 256 bytes and 16 words. A renamed topic may be up to twice that |
| A tenant's connections | 1,000 |
| A tenant's subscriptions | 10,000 |
| All connections | One for each MiB of memory, within three quarters of the limit on open files. The last eighth are for tenants that have fewer than 8, and the last 4 for operators |
| A tenant's exports, and its imports | 64 for each partner, and 2,000 in all |
| Copies waiting for one client | 32 MiB, counting each copy's payload and topic, and 256 bytes extra. A `GAP` counts as 256, here and below. Past that it's cut off as slow |
| Copies waiting for one tenant | Its *share*, which is a sixteenth of the memory. Each copy counts its 256 bytes and its topic, and a payload counts once, however many copies of it are waiting. While a tenant has more than its share, a client is cut off past 256 KiB, or past the share divided by the tenant's connections if that's less |
| A tenant's unread listings | A 64th of the memory. While it has more than that, its next listing is refused, so one that's asked for alone never is |

All tenants share one core, which delivers over 100,000 small copies a second. They take turns, but a very wide publish or renewal can hold up the others for a few tenths of a second. An importer with thousands of subscriptions can make each of its exporter's publishes that slow.

## What can be lost
- **Messages and subscriptions aren't saved.** A restart loses them, and the copies that were waiting cost nothing.
- **A copy that's been charged for may not arrive.** Its charge reaches the disk before it's sent, so none goes out free. But there are no acknowledgements, and a crash or a broken connection, even an importer's, can lose one batch for each subscriber, along with whatever TCP still held. A batch is about 256 KiB, or up to half the backlog of a client that's behind. A shutdown or a revocation can cut one short too, if the client reads under 200 KB a second, has just slowed down, or gets a sudden burst.
- **A reply can be lost.** If a connection ends before its reply, that request may or may not have happened. Only the latest bill is kept, so look at `BILL` before you repeat a `RENEW`. If that has changed, the period closed.
- **While the disk is full, copies wait,** so that the store's reserve is left for withdrawing keys and agreements. That reserve can run out.
- **Without a cap, an importer can spend its exporter's whole allowance.**
- **Don't swap the data folder while the broker runs.** It can confirm changes that the new folder won't have.

## How sure it is
**These are proved,** taking the store and the other libraries on trust. The proofs begin at a request that has been read, and end before anything is written to a connection.
- **Privacy.** A copy stays in its publisher's tenant, or crosses by a current export and import, under a name that the import gives it. A client's listings come only from its own tenant.
- **Delivery.** An accepted publish makes one copy for each agreed name that a client has subscribed to, unless that client is cut off or nobody pays, and makes no others. It makes a `GAP` exactly when a client starts to miss copies that nobody pays for. A client is handed only what was made for it, in batches of limited size.
- **Paying.** Each copy's payer is the one that the three rules give, and each charge counts in exactly one period. A publish is refused for its allowance exactly when the copies that fall to its tenant don't fit. No tenant goes past its allowance, a cap or a cover.
- **Bills.** `USAGE` and `RENEW` list the tenant's recorded counts. No period's usage becomes `earlier` without its bill being kept, and `BILL` gives the one that's kept.
- **Access.** A secret has at least 128 random bits, and opens a tenant only if its hash is that of a current key. Each change that a client asks for follows a check of its key, and the operator's follow a check of the token.
- **Independence.** Changing one subscription, export, import, cap, cover or key leaves the others alone. Clearing up a departed client touches no other's copies, and goes in steps of at most 1,024 copies and 50 subscriptions.

**These are checked as it runs.** A change is refused unless each tenant holds one for each waiting copy that it pays for. A publish stops if it meets an export from a tenant to itself, which `EXPORT` refuses to make.

**These are only tested:**
- Requests are read, and replies and copies are written, as this page says. Valid requests are accepted, listings are complete, and a bill's lines add up to its `used`.
- Waiting copies do go out, in order and once. Slow, revoked and departed clients are cut off when they should be.
- A tenant's replies don't depend on what others do in private. Past a cap, though, a publish's count shows whether the partner could pay.
- Tenants take turns, and one's backlog and unread listings leave memory for the others.
- The limits and time limits hold, withdrawals work when memory or disk is short, and what was confirmed survives a crash.

The tests also compare the broker with a plain model, and the scripts in test/ and slow/ run the built program at its limits. SPEC.md is the brief, NOTES.md has the finer rules, and AGENTS.md is a guide to the code.
