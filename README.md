# Turning Away Whole Visits

This is a TCP relay that stands between a shop's shoppers and the workers who run its services, such as
the cart and payment. Its job is to keep purchases finishing when the shop has more shoppers than it can
serve.

If six services each drop a tenth of their requests at random, nearly half of all purchases fail partway,
and the work that was done for them is wasted. The relay instead refuses the same shoppers at every service,
usually before their first step, so that those it lets in can finish. A report counts the finished
purchases and the wasted work.

## Run it
A *visit* is one shopper's way through the shop, and a *journey* is a kind of visit. Give the relay each
journey's name, its importance from 0 to 9, and the services that it needs in order. Here a checkout
matters more than a gift, and both need the cart and then payment. The two long times are only there so
that you can take this example slowly.

    stet build
    export TOKENS=shopper:demo-shopper-token,worker:demo-worker-token,report:demo-report-token
    tmp/main --listen 127.0.0.1:9000 --window 1h --job-timeout 1h \
      checkout:9:cart,payment gift:5:cart,payment

In a second terminal, play two workers and three shoppers from bash. The comments show what each hears.

    relay=/dev/tcp/127.0.0.1/9000
    exec 3<>$relay 4<>$relay 5<>$relay 6<>$relay 7<>$relay
    cart=3 payment=4 ann=5 bo=6 cy=7
    say() { echo "$2" >&$1; }
    hear() { read -r line <&$1; echo "$line"; }
    say $cart 'worker demo-worker-token cart';       hear $cart     # welcome
    say $payment 'worker demo-worker-token payment'; hear $payment  # welcome
    say $ann 'shopper demo-shopper-token ann';       hear $ann      # welcome
    say $bo 'shopper demo-shopper-token bo';         hear $bo       # welcome
    say $cy 'shopper demo-shopper-token cy';         hear $cy       # welcome

Ann makes a purchase of two steps. The number in place of `RANK` changes every hour.

    say $cart ready; say $payment ready
    say $ann 'begin checkout';                       hear $ann      # begun RANK
    say $ann 'ask cart two socks';                   hear $cart     # job ann RANK two socks
    say $cart 'done added';                          hear $ann      # answer added
    say $ann 'ask payment card 42';                  hear $payment  # job ann RANK card 42
    say $payment 'done receipt 7';                   hear $ann      # finished receipt 7

Now payment falls behind, since its worker doesn't say `ready` again. Bo waits a second for it, and is
refused. That tells the relay that payment is overloaded.

    say $cart ready
    say $bo 'begin checkout';                        hear $bo       # begun RANK
    say $bo 'ask cart a hat';                        hear $cart     # job bo RANK a hat
    say $cart 'done added';                          hear $bo       # answer added
    say $bo 'ask payment card 43';                   hear $bo       # refused overloaded payment

Cy's gift matters less than Bo's checkout, so Cy is turned away early, before the cart does any work.

    say $cy 'begin gift';                            hear $cy       # refused overloaded payment
    exec 8<>$relay; say 8 'report demo-report-token'; cat <&8

The report has `finished=1`, `cut_short=1` and `wasted_jobs=1` for checkouts, and `turned_away=1` and
`wasted_jobs=0` for gifts. Ctrl-C stops the relay.

Outside a demo, make each token from 16 random bytes. There's no TLS, so use a private network. The relay
exits with 2 for a bad option, and with 1 for any other failure, such as a port that's taken.

## How it chooses
- Each visit has a **rank**, which says who comes first. A more important journey always ranks higher.
  Within a journey, the shopper's *group* decides. It comes from the shopper's name and changes every hour,
  so that nobody is always last. The rank is 128 times the importance, plus a group from 0 to 127.
- Each service has a **cutoff**, the lowest rank that it admits, and serves high ranks first. When a
  request has queued for too long, the cutoff rises just past it. It falls while the workers keep up.
- A visit is refused as soon as it asks for anything while **any service that it still needs** has no
  workers, or a cutoff above its rank. A queued request is checked again when its turn comes.
- With `--max-hold`, a visit that's partway through is **held** for a while instead, so that a short
  stall or a restart doesn't cut it short.

NOTES.md has the rules that must always hold, and the finer points.

## Options
| Option | Default | Meaning |
|-|-|-|
| `--max-delay` | 1s | The queue delay at which a cutoff rises. Make it many times a job's length |
| `--window` | 1s | The least time between two falls of a cutoff |
| `--job-timeout` | 10s | How long a worker has to answer |
| `--max-hold` | 0s | How long a visit may be held, in all. With `0s`, nothing is held |
| `--rotate-every` | 1h | How often shoppers change groups |
| `--max-connections` | as many as fit | The relay's *limit* is this, or as many connections as fit if that's fewer |
| `--keep-places` | a tenth of the limit, rounded down | How many places signed-in shoppers can't take, from 0 to one less than the limit |

The relay lets in only as many as it can serve, whatever they send ahead. It allows each connection
224 KiB, out of half of its memory, so 1,170 *fit* in 512 MiB, if there are enough file descriptors. Its
memory is `STET_MEMORY`, or else the container's or the machine's. A container's limit also counts what
the kernel keeps for sockets, so there set `STET_MEMORY` to about two thirds of it.

**Set `--keep-places` above the number of workers' connections,** with some to spare for restarts, the
report and callers who are still signing in. Workers and the report may use any free place, kept or
not. A shopper who gets no place hears `bye full` in place of `welcome`, and counts as no visit.

A shopper who has no visit, and has been silent for 5 s, makes room with `bye idle`. It does so for any
newcomer when the relay is full, and for a new shopper when the shoppers' places are. Only one goes for
each newcomer, and one whose step has failed first gets 2 minutes to retry. If the relay is full and
nobody can go, even a worker hears `bye full`.

## Holding
**Make `--max-hold` longer than a restart of a service's workers, and shorter than the front end will
wait for a reply.** Holding adds no capacity, so lasting overload still cuts visits short, only later.

- A visit is *under way* once one of its requests has gone to a worker. Wherever its request would be
  refused `overloaded` or `no_workers`, it's held instead, in no queue, and its shopper hears nothing
  yet. Other visits are refused at once, and so is any request for any other reason.
- A held request is *clear* while every service that its visit still needs has a worker, and a cutoff
  that admits it. Clear requests use spare workers: a ready worker takes one unless a request of equal
  or higher importance is queued for it. The highest rank goes first, and then the earliest hold.
- A visit's holds add up. When they reach `--max-hold`, its request is treated as if just asked, and
  so is queued or refused. That visit is never held again.

## Protocol
Lines are UTF-8, with no byte below a space. The relay reads lines of up to 16 KiB, and writes lines
of up to 32 KiB, since a job has both a name and a request. `TEXT` is optional, and is relayed as it
is. A caller may end its lines with LF or CR LF, and the relay ends its own with LF. A line that a close
cuts short is ignored.

**A shopper** says `shopper TOKEN NAME`, and hears `welcome`. Then each command gets one reply, in
order: `begin JOURNEY` starts a visit, `ask SERVICE TEXT` requests its next step, and `retry` takes up
a visit that failed. A connection has one visit at a time, and two with the same name have separate visits.

| Reply | Meaning | The visit |
|-|-|-|
| `begun RANK` | The visit is admitted, or taken up again | goes on |
| `answer TEXT` | The step is done | goes on |
| `finished TEXT` | The last step is done | ends |
| `failed TEXT` | The worker said no, as to a declined card | ends, but may be retried |
| `refused REASON SERVICE` | With `overloaded`, `no_workers` or `shutting_down`, no worker saw the request. With `timed_out`, `worker_lost` or `left`, one may have acted on it | ends |
| `error WHAT` | `unknown_journey`, `visit_in_progress`, `no_visit` or `wrong_service` | is unchanged |

**To abandon a visit,** and any that were sent ahead, close the connection, or just its sending side while
a request is queued, held or with a worker. That request and each of those visits then get `refused left`.
There are two cases in which a worker may still get a job of the shopper's, and charge a card:

- The relay sees a close only while it waits. So **an `ask` that arrives together with the close may still
  go to a worker who is ready.**
- A close can't be seen behind enough unread input. So **closing works only while at most 60,000 bytes that
  the shopper sent have no reply yet.** Nothing is refused for being over that limit, and a front end that
  waits for each reply is always within it.

**A connection's visits are turned away at most once a second,** so that shoppers who come straight
back don't crowd out the admitted. A `begin` is judged and counted when it's read. If it's refused
`overloaded` or `no_workers` within 1 s of the last such reply to a `begin` on that connection, its reply
waits out that second. No other reply waits, except behind that one, and a shopper whose reply is waiting
isn't silent. **This can't slow a front end that dials afresh each time,** so keep each shopper's
connection, or pause before dialing again.

**To try another card,** say `retry`, alone on its line, after `failed`. The same visit goes on at the
step that failed, with the same rank and whatever is left of its `--max-hold`. The reply is `begun RANK`,
and the shopper then asks for that step again, with any text. Any step may be retried, as often as it fails.

- `retry` is never refused or held, even in a shutdown or after a half close, and starts no job. The `ask`
  that follows is admitted, held or refused like any other of a visit that's under way.
- It works while this connection's last visit is one that ended with `failed`. An `error` changes nothing,
  but a `begin` that starts another visit ends the chance, even if it's refused.
- During a visit, the reply is `error visit_in_progress`. With nothing to take up, it's `error no_visit`.
  That includes after `finished`, and after any `refused`, since a card may already have been charged.
- For 2 minutes after each `failed`, while it may still retry, the shopper makes room for nobody. Its 5 s
  of silence count only from the end of those minutes. It can still retry later, if it's still connected.
- **Say `retry` once the new card is in hand.** If it's said sooner, a shopper who gives up counts as
  `abandoned` and not `failed`, and the search for a card can keep a service's cutoff up.

**A worker** says `worker TOKEN SERVICE`, and hears `welcome`. For each job it says `ready`, hears
`job SHOPPER RANK TEXT`, and says `done TEXT` or `failed TEXT`. To do several jobs at once, it opens
several connections. **Send one outcome for each job, and never repeat it.** Jobs have no numbers, so
the first outcome to arrive after the relay sends a job is that job's, and a repeat could become the
next shopper's answer.

**The report** answers `report TOKEN`, and closes with `end`. It has a line for each journey:

| Field | Counts |
|-|-|
| `visits` | Every visit, which is also one of the next six |
| `open`, `finished`, `failed`, `abandoned` | In progress, completed, ended by a worker, or left by its shopper |
| `turned_away`, `cut_short` | Refused before, or after, any of its requests went to a worker |
| `useful_jobs`, `useful_ms` | Workers' jobs and time, for visits that finished |
| `wasted_jobs`, `wasted_ms` | The same, for visits that ended in any other way |
| `held` | Requests that are held now. Their visits are also `open` |
| `saved` | Visits that were ever held, and are also `finished` |

A visit that's retried still counts once. It goes from `failed` back to `open`, and its work leaves the
wasted counts, so those can fall. All of its jobs, the failed ones too, count again when it ends.

A line for each service follows, with its `cutoff`, `workers`, `idle` workers, `waiting` requests,
and the longest of their delays as `delay_ms`. A worker that has hung isn't counted, and nor is a held
request. Last comes `blocking`, the held requests for which this is the first service on their remaining
route that would refuse them.

**When the relay drops a caller,** it says `bye` and one of these reasons:

| Reason | Meaning |
|-|-|
| `denied` | The token is wrong, or is for another role |
| `try_later` | This public address has tried too many wrong tokens. A token of 16 bytes or more is checked anyway |
| `unknown_service` | No journey needs this worker's service |
| `bad_line` | The line is malformed, or a worker spoke out of turn |
| `too_long` | The line is over 16 KiB |
| `full` | There's no place for this caller, or it was partway through a line when a full relay needed its place |
| `idle` | The caller was silent for too long, or was silent and made room for a newcomer |
| `shutting_down` | The relay is stopping |

## What's proved, and what's only tested
The proofs cover the relay's state and its decisions, for every input. What surrounds those is only tested,
for every rule: reading and writing lines, passing the options on, keeping time, counting a service's
workers, and putting the shopper's name and text in a job. The numbers are those of the rules in NOTES.md.

| Rule | Proved | Only tested |
|-|-|-|
| 1. One rank | A visit keeps its rank, whether its request is queued, held, retried or with a worker. | |
| 2. Fair refusals | Under the same cutoff, a new request that a service admits outranks any new one that it refuses for overload. No request stays queued below the cutoff, and a rising cutoff takes no others out. | |
| 3. One reply | A command never gets two replies. A waiting request is in just one queue, hold or job, and is never dropped while its shopper stays. None of those names a shopper who isn't waiting for it. A worker's outcome goes only to the shopper who waits for that worker. | A reply does come. |
| 4. No doomed work | A request is queued or given to a worker only if every service that its visit still needs has a worker, and a cutoff that admits it. | Every such request is let in, and none waits while a worker is ready. |
| 5. No job twice | Once a worker has a request, it's never queued, held or given to another. | A request that's refused for overload went to no worker. |
| 6. Taking turns | No shopper is in the lower half of the groups for three periods in a row. | The group comes from the name and the time, and a shopper has every group in turn. |
| 7. The report | `visits` is the sum of `open` and the five endings. A visit that ends with a reply counts as finished exactly if that reply is `finished`. Its work counts as useful if so, and otherwise as wasted. | Each visit and job is counted once, under the right ending. Work is measured correctly, a retry takes its failure back, and `held`, `saved` and `blocking` are right. |
| 8. Kept places | No more shoppers are signed in than there are places for them. | The number of places follows from the options and the memory. |
| 9. No lost place | Removing a shopper frees its place. A free place is never refused, if the relay has room for the connection. | A shopper is removed however its connection ends. |
| 10. Making room | If the relay has room for the connection, a new shopper displaces at most one other, and only if the shoppers' places are all taken. | Room is made at the right time, and by the right shopper when the whole relay is full. |
| 11. Holds | Only a visit that's under way, and has time left, is held. Its holds add up, and each check ends those whose time has run out. | A request is held whenever it may be, and held requests go on in the right order. |
| 12. Steps | A step that's done moves its visit on by one, and gets `finished` exactly if it's the last. A retry goes on at the step that failed, with the visit's held time, and starts no job. | Nothing else moves a visit on, and an `ask` for another service gets `error`. |
| 13. Who may retry | A shopper has something to retry only after its own worker said `failed`. Otherwise `retry` gets its `error`. | A refused `begin` ends the chance, and errors and waiting don't. |
| 14. Prompt admission | | An admitted `begin` is answered at once, and only a repeated refusal waits. |
| Queues | Importance always outweighs group, and the first in a queue has its highest rank. | Workers get requests in that order, and equal ranks in order of arrival. |
| Cutoffs | A cutoff rises just past the best request that has queued for too long, and no further. | It's shown every queued request, and it falls as NOTES.md says. |

These are **checked on every call,** and not proved:
- A request that's refused for overload is below the cutoff of the service that the refusal names
  (rule 2).
- A shopper's last reply was taken before its next command, and a worker that asks for a job has none
  (rule 3).
- A retry takes no count below 0 (rule 7).
- A shopper whose place a new shopper takes has no visit, and isn't in its 2 minutes to retry (rule 10).
- A held request goes to a worker of its next service (rule 12).
- The library's queue holds the key that it says is first.

**How well it works is only tested,** in simulated sales of six services (src/sale.tests).
- At 1.1 and 2 times capacity, and after the first 10 s, purchases finish at over 80% of capacity. At
  most 6 are cut short for each 100 that finish, and at most 3% of jobs are wasted. Those are three runs
  of each, whose shoppers pause for 0.1 s or 1 s between steps. With pauses of 10 s, a trial reached only
  75 to 85%.
- With `--max-hold 10s`, at least 95% as many purchases finish. At half capacity, it leaves at most a
  tenth as many visits cut short when payment stalls for 1.5 s or restarts for 2 s.

`stet prove` proves the claims, and `stet test --scripts` runs the tests. src/relay_rules.tests checks
the relay against a model while shoppers and workers act in any order. Other tests in src/ run the whole
program on a simulated network. The scripts in test/ run the built relay on real sockets, with up to
7,000 shoppers, the longest lines, half closes and as little as 32 MiB of memory.
