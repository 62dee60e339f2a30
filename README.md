# Turning Away Whole Visits

A TCP relay between shoppers and the workers of a shop's services. Under overload it refuses the
same shoppers at every service, as early as it can, so that those it admits finish.

- Each visit has a **rank**: 128 × its importance (0 to 9) + its shopper's group (0 to 127). The
  group comes from the shopper's name, and rotates every hour.
- Each service has a **cutoff**, the lowest rank that it admits, and serves high ranks first. When a
  request has queued for too long, the cutoff rises just past it. It falls while the workers keep up.
- A visit is refused as soon as it asks for anything while below the cutoff of **any service that it
  still needs**. Usually that's before its first step.

## Run it
Each operand is a *journey*: a kind of visit, its importance, and the services that it needs in order.
Outside a demo, make each token from 16 random bytes. There's no TLS, so use a private network.

    stet build
    export TOKENS=shopper:demo-shopper-token,worker:demo-worker-token,report:demo-report-token
    tmp/main --listen 127.0.0.1:9000 checkout:9:cart,payment browse:1:cart

Then play a worker and a shopper from bash, and read the report:

    exec 3<>/dev/tcp/127.0.0.1/9000 4<>/dev/tcp/127.0.0.1/9000 5<>/dev/tcp/127.0.0.1/9000
    printf 'worker demo-worker-token cart\nready\n' >&3;         head -1 <&3
    echo 'shopper demo-shopper-token ann' >&4;                   head -1 <&4
    echo 'begin browse' >&4;                                     head -1 <&4
    echo 'ask cart what is in it?' >&4;                          head -1 <&3
    echo 'done two socks' >&3;                                   head -1 <&4
    echo 'report demo-report-token' >&5;                         cat <&5

| Option | Default | Meaning |
|-|-|-|
| `--max-delay` | 1s | The queue delay at which a cutoff rises. Make it many times a job's length |
| `--window` | 1s | The least time between two falls of a cutoff |
| `--job-timeout` | 10s | How long a worker has to answer |
| `--rotate-every` | 1h | How often shoppers change groups |
| `--max-connections` | as many as fit | |

## Protocol
Lines are UTF-8, of up to 16 KiB, with no byte below a space. `TEXT` is optional, and is relayed as
it is. When the relay ends a connection, it says `bye REASON`.

**A shopper** says `shopper TOKEN NAME`, and hears `welcome`. Then each command gets one reply, in
order: `begin JOURNEY` starts a visit, and `ask SERVICE TEXT` requests its next step.

| Reply | Meaning | The visit |
|-|-|-|
| `begun RANK` | The visit is admitted | goes on |
| `answer TEXT` | The step is done | goes on |
| `finished TEXT` | The last step is done | ends |
| `failed TEXT` | The worker said no, as to a declined card | ends |
| `refused REASON SERVICE` | With `overloaded`, `no_workers` or `shutting_down`, no worker saw the request. With `timed_out`, `worker_lost` or `left`, one may have acted on it | ends |
| `error WHAT` | `unknown_journey`, `visit_in_progress`, `no_visit` or `wrong_service` | is unchanged |

**A worker** says `worker TOKEN SERVICE`, and hears `welcome`. For each job it says `ready`, hears
`job SHOPPER RANK TEXT`, and says `done TEXT` or `failed TEXT`. To do several jobs at once, it opens
several connections.

**The report** answers `report TOKEN`, and closes with `end`. It has a line for each journey:

| Field | Counts |
|-|-|
| `visits` | Every visit, which is also one of the next six |
| `open`, `finished`, `failed`, `abandoned` | In progress, completed, ended by a worker, or left by its shopper |
| `turned_away`, `cut_short` | Refused before, or after, any of its requests went to a worker |
| `useful_jobs`, `useful_ms` | Workers' jobs and time, for visits that finished |
| `wasted_jobs`, `wasted_ms` | The same, for visits that ended in any other way |

A line for each service follows, with its `cutoff`, `workers`, `idle` workers, `waiting` requests,
and the longest of their delays as `delay_ms`.

## What's proved, and what's tested
**Proved**
- No change to a shopper alters the rank of a visit in progress, and each request is queued and made
  into a job at that rank. Importance always outweighs group. Reading and writing lines is only tested.
- The step that queues a request is reached only if every service that the visit still needs has a
  worker, and a cutoff that admits it.
- Under the same cutoff, a new request that a service admits outranks any new request that it
  refuses for overload. Refusing queued requests when a cutoff rises is only tested.
- An adjustment puts the cutoff above every overdue request that it's shown, and raises it no further.
  Collecting those requests, and how a cutoff falls, are only tested.
- Three rotations in a row never all leave a shopper in the lower half of the groups. Getting the
  group from a name and the time is only tested.
- Handling a command sends at most one reply, and sends one if it ends normally. That it ends, and
  that the reply is the right shopper's, are only tested.
- A journey's counts of visits add up, and counting an ended visit adds its work to either useful
  or wasted. That each visit and job is counted just once is only tested.

**Checked on every call:** only a queued request is given to a worker, and no reply replaces another.

**Tested**
- All of the rules in NOTES.md but the rotation, while shoppers and workers come, go and act in any
  order (src/relay_rules.tests), and the protocol, timeouts and shutdown (src/main.tests).
- Simulated sales of six services at 1.1 and 2 times capacity (src/sale.tests). After the first
  10 s, purchases finish at over 80% of capacity, at most 6 are cut short for each 100 that finish,
  and at most 3% of jobs are wasted.
- The built relay, with 600 shoppers who send the longest lines (test/run.stet).
