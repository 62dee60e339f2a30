# Notes

## Open questions
None.

## Rules that must always hold
1. My rank stays the same from the first step of my purchase to the last, held, retried or not.
2. A service never refuses me for overload while it admits someone of lower rank under the same
   cutoff.
3. Each of my requests gets exactly one answer or refusal, however full the relay is.
4. No work is started for me if a later step of my purchase would be refused at that moment.
5. No request of mine is given to a worker twice, and one that's refused for overload goes to none.
6. I'm not always the one who is turned away.
7. The report counts each visit once, and each piece of work as useful or wasted, never both.
8. Signed-in shoppers never hold more than the limit less the kept places, whatever they send, and
   however many dial at once.
9. No place is ever lost: once shoppers have gone, as many can sign in as at the start.
10. I never lose my visit to make room for anyone, nor my retry in the 2 minutes after I'm declined.
11. I'm never held for longer than `--max-hold` in one visit, give or take the relay's 25 ms check.
12. A retry never has me repeat a step that was done, or skip the one that failed.
13. I can only retry a step that a worker said no to.
14. A `begin` that's admitted is answered as soon as it's read, however often I was refused before.

## Other rules
**Ranks and cutoffs**
- A shopper's name is taken on trust from whoever holds the shopper token, which is meant to be the
  shop's front end. Someone who could choose names freely could choose a good group.
- Groups depend only on the name and the date and time, so restarts and other relays agree on them.
- An early refusal is the later service's, and names it. So the catalog may turn one shopper away for
  payment, and still admit a lower-ranked one whose visit doesn't need payment.
- A queued request is held or refused as soon as its service's cutoff rises past it, or that service
  loses its last worker.
- A cutoff falls after a window in which no delay passed half of `--max-delay`. It lets in 1, 4, 16 or
  128 ranks, by how idle the workers were, counting down from the best rank that it refused. If it
  refused nobody, it falls to 0. Being held is no refusal, and held time is no delay.
- While a service is over half busy, its window lasts at least as long as visits take to reach it. That
  leaves out their holds, and the time from `failed` to `retry`. A request that's held before it's queued
  reaches its service when it goes on.
- Delays, timeouts and holds are checked every 25 ms.
- Requests that are held in the same instant keep the order that they had in their queue. Those whose
  time runs out at the same check are asked again in the order in which their holds began, after that
  check has moved the cutoffs.

**Shoppers**
- A shopper's silence counts from its last byte or the relay's last reply, whichever is later. After 15
  silent minutes, or 60 silent seconds partway through a line, it hears `bye idle`, and a visit that it had
  counts as `abandoned`. When only the shoppers' places are full, it's the longest silent who makes room.
  When the whole relay is full, 5 s spent on one line count as silence too, and that shopper hears
  `bye full`. For making room alone, nothing counts before the end of a declined shopper's 2 minutes.
- A command that crosses `bye idle` isn't acted on, and counts as no visit.
- A refusal that's waiting out its second stands, and still waits, through a close, a shutdown or its
  service's return. Closing meanwhile abandons only the visits that were sent ahead.

**Workers**
- A worker is never disconnected for silence, even with a job or partway through a line. If it times
  out, its late answer is dropped, and its time counted as wasted. Once it has owed an outcome or a `ready`
  for `--job-timeout`, or `--max-delay` if that's longer, it has hung, and doesn't count as a worker until
  it sends that line.
- The relay undoes nothing that workers did for a visit that didn't finish.

**Closing and stopping**
- The relay hangs up at once only on a shopper who gets no place. After any other `bye`, a caller that
  goes on sending may keep its connection for up to 8 s, since its last replies matter more.
- A first line that looks like HTTP is closed with no `bye`, which keeps browsers out. That includes the
  greeting of a shopper named `HTTP/1.1` or `HTTP/2`.
- On SIGTERM, held, queued and new requests are refused, and jobs in progress get 2 s to finish.
- Nothing is saved. A restart empties the report, and after a crash there are no replies.
