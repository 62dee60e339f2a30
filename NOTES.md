# Notes

## Open questions
None.

## Rules that must always hold
1. My rank stays the same from the first step of my purchase to the last, held, retried or not.
2. A service never refuses me for overload while it admits someone of lower rank under the same
   cutoff.
3. Each of my requests gets exactly one answer or refusal, however full the relay is.
4. No work is started for me if a later step of my purchase would be refused at that moment.
5. No request of mine is given to a worker twice, and one that's refused for overload goes to none.
6. I'm not always the one who is turned away.
7. The report counts each visit once, and each piece of work as useful or wasted, never both.
8. Signed-in shoppers never hold more than the limit less the kept places, whatever they send, and
   however many dial at once.
9. No place is ever lost: once shoppers have gone, as many can sign in as at the start.
10. I never lose my visit to make room for anyone.
11. I'm never held for longer than `--max-hold` in one visit, give or take the relay's 25 ms check.
12. A retry never has me repeat a step that was done, or skip the one that failed.
13. I can only retry a step that a worker said no to.
14. A `begin` that's admitted is answered as soon as it's read, however often I was refused before.
15. For 2 minutes after I'm declined, I never lose my retry to make room for anyone.

## Other rules
- An early refusal is the later service's, and names it. So the catalog may turn one shopper away for
  payment, and still admit a lower-ranked one whose visit doesn't need payment.
- A visit that has begun is refused if a cutoff rises above its rank, unless it can be held.
- Being held is no refusal, so it doesn't keep a cutoff from falling to 0. Held time counts neither as
  queue delay nor in how long visits take to reach a service. A request that's held before it's queued
  reaches its service when it goes on.
- Requests that are held in the same instant keep the order that they had in their queue. Those whose
  time runs out at the same check are asked again in the order in which their holds began, after that
  check has moved the cutoffs.
- A visit that's retried is the same visit. It keeps its rank through a rotation, it's under way even at
  its first step, and its holds go on adding up.
- A retry takes back what the report counted at the failure, so `failed` and the wasted work can fall.
  All of the visit's jobs, the failed ones too, then count by how it ends.
- The time from `failed` to `retry` doesn't count in how long visits take to reach a service.
- The chance to retry goes with the shopper's connection. The 2 minutes after `failed` only stop it from
  making room, and add nothing to the time for which it may be silent.
- `retry` hears `begun` even in a shutdown, or after a half close. It's the `ask` that's refused.
- Importance belongs to the visit, and not to a step.
- The first outcome to arrive after the relay sends a job is that job's.
- A shopper's name is taken on trust from whoever holds the shopper token, which is meant to be the
  shop's front end. Someone who could choose names freely could choose a good group.
- Groups depend only on the name and the date and time, so restarts and other relays agree on them.
- A connection has one visit at a time, and closing it is the way to abandon one. Closing just the
  sending side while a request waits, or is held, counts too. The reply is `refused left`, and so is
  that to any visit that was sent ahead. This holds while at most 60,000 bytes that the shopper sent have
  no reply yet. Beyond that, a worker may still get its jobs.
- A refusal that's waiting out its second stands, and still waits, through a close, a shutdown or its
  service's return. Closing meanwhile abandons only the visits that were sent ahead.
- A shopper is disconnected after 15 silent minutes, or 60 silent seconds partway through a line. It
  hears `bye idle`, and a visit that it had counts as `abandoned`.
- When only the shoppers' places are full, it's the longest silent who makes room. A silence counts
  from the shopper's last byte, the relay's last reply or the end of a declined shopper's 2 minutes,
  whichever is latest.
- When the whole relay is full, a shopper with no visit also makes room if it has spent 5 s on one
  line, and then hears `bye full`. Those 5 s also count only from the end of a declined shopper's
  2 minutes.
- A command that crosses `bye idle` isn't acted on, and counts as no visit.
- The relay hangs up at once only on a shopper who gets no place. After any other `bye`, a caller that
  goes on sending may keep its connection for up to 8 s, since its last replies matter more.
- A service with no workers refuses its queue, and every visit that needs it, but for those that can
  be held.
- A worker is never disconnected for silence, even with a job or partway through a line. If it times
  out, its late answer is dropped, and its time counted as wasted.
- A worker that owes an outcome or a `ready` for `--job-timeout`, or `--max-delay` if that's longer,
  has hung, and doesn't count as one until it sends that line.
- Delays, timeouts and holds are checked every 25 ms.
- A cutoff falls after a window in which no delay passed half of `--max-delay`. It lets in 1, 4, 16 or
  128 ranks, by how idle the workers were, counting down from the best rank that it refused. If it
  refused nobody, it falls to 0.
- While a service is over half busy, its window lasts at least as long as visits take to reach it.
- On SIGTERM, held, queued and new requests are refused, and jobs in progress get 2 s to finish.
- Nothing is saved. A restart empties the report, and after a crash there are no replies.
- The relay undoes nothing that workers did for a visit that didn't finish.
