# Reviews

## 2027-01-08, at 01db19b
I found no bug. Three things below are for the owner to decide.

**Tried,** on the built relay over real sockets:
- 233,000 visits on five journeys, by up to 300 shoppers at once, with `--max-hold` at 0s, 400ms and 2s.
  They retried, left and half closed, while groups rotated and workers failed, stalled, hung and
  restarted. Every reply was the shopper's own, no job was given twice or at a wrong step or rank, and
  the report's counts of visits and jobs were exact.
- 13,000 retried shoppers held with 16 KB requests, and then served, expired, reset or shut down. They
  were served in order of rank in 2 s, at about 630 MB.
- Sales of 150 s at about 1.1 and 2 times payment's capacity. Holding cut short no more visits in all.
- Odd names and text, CR LF, the longest lines, lines cut short by a close, a service twice in a journey,
  wrong tokens, one name on two connections, a restart, extreme options and few file descriptors.
- A shutdown with jobs and retries in progress, a 70 s hold, an 80 s job on a full relay, and one
  shopper's flood of commands beside another's hold.

The only oddity was that a shopper named `HTTP/1.1` or `HTTP/2` is closed with no `bye`. That's the
server library keeping browsers out.

**For the owner**
1. **Should a declined shopper keep its place for a while?** Run `--max-connections 10 --keep-places 9
   buy:9:pay`. Ann hears `failed declined`, and is silent for 5 s while she looks for a card. Bo signs
   in, and Ann hears `bye idle`. Her retry is gone, so at the height of a sale she repeats every step.
   NOTES.md says so, but it's the waste that `retry` was meant to end.
2. **Is README's way around that, to say `retry` at once, worth its two costs?** It mentions neither.
   - A declined shopper who then gives up counts as `abandoned`, and not `failed`. A front end that
     always follows the advice leaves `failed` at about 0, however many cards are declined.
   - The search for a card then counts in how long visits take to reach payment, which keeps its cutoff
     up. One worker was kept busy with 200 ms jobs, and Ann offered her second card after 120 s, just as
     the cutoff rose. It first fell after 6 s if she had said `retry` at once, and after 1 s if she said
     it with the card.
3. **Should there be a limit on what a shopper sends ahead?** NOTES.md says that closing abandons a visit
   and any that were sent ahead. That held with 160 KB sent ahead, but not with 190 KB, since TCP keeps
   the close behind unread input. Run `--max-delay 5s buy:9:cart,pay`, with cart's worker not yet ready.
   Ann sends six whole purchases with 16,000 bytes in each `ask`, reads `begun`, and closes. Half a second
   later cart's worker says `ready`. It gets her job, and then so does pay's, so her card is charged after
   she left. After a half close, three of the six finished. A front end that waits for each reply is safe.

## 2027-01-08, at a0288c9
I found one bug, by looking where the review above didn't. Two more things are for the owner to decide.

**Bug: on a small machine, a full relay resets held shoppers, with no answer or refusal.**
- *Input.* Run with `STET_MEMORY=512M`, which stands for a container of that size, and `--max-hold 10s
  --keep-places 50 buy:9:a,b,c,d,e,f`. Each service has one worker, who answers at once with the request's
  text. Shoppers sign in until one hears `bye full`, which lets in 4,046. Each begins `buy`, and has a's
  answer. Then f's worker closes, and each shopper sends its five remaining `ask` lines together, with
  16,000 bytes of text in each. The report has `held=4046`. Two seconds later, a worker for f is ready.
- *Right answer.* Each of those requests gets one answer or refusal (SPEC.md, and rule 3). The lines are
  within README's 16 KiB, NOTES.md allows sending ahead, and the relay itself chose how many shoppers
  "fit". Nobody left, so `abandoned` is 0.
- *What it did.* In three runs, 372, 328 and 359 shoppers had their connections reset, with no reply and
  no `bye`, and the rest finished. The report counted them as `abandoned`, with `cut_short=0`, so it
  blames the shoppers. The log says `task stopped: Memory`.
- *Also seen.* With the default `--keep-places` and the longest lines, 72 to 91 of 3,687 were reset. It
  happens with `256M` and `1G` too. Without holds, at `1G` and `--max-delay 1m --job-timeout 1m`, 7,373
  shoppers queued for a with all six lines sent, and it was the report's connection that was reset.
- *Not seen* with 8,000 bytes in each `ask`, or when shoppers wait for each reply. The relay never exited.

**Also tried,** on the built relay over real sockets, with no wrong answer:
- A hold, a queued request and a job of over 15 minutes each, a retry after 14, and the 15 minute silence.
- 1.2 million shoppers who each dialed, made one visit and reset. Memory stayed at 13 MB.
- 3,000 journeys over 3,000 services with a request held on each, and journeys of 500 steps.
- Strangers who fill the relay, and stay silent, drip bytes or talk on after `bye`. A worker always got
  in, and no visit was lost.
- Each timing option from 1 ms to 292 years, with a job, a hold and a shutdown in progress.
- Freezing the relay for longer than `--job-timeout`, IPv6, SIGINT, and a restart on the same port.

**For the owner**
1. **Should refused shoppers who come straight back be slowed down?** Once they keep the relay's one core
   busy, admitted shoppers and workers wait among them, and few purchases finish. Run `buy:9:a,b,c` with
   four workers for each service, whose jobs take 20 ms, so 200 purchases a second could finish. 5,000
   shoppers say `begin` again after each visit. If they pause for 1 s first, about 190 a second finish. With
   0.1 s it's about 90, and with no pause about 30, at some 40,000 refusals a second (two runs of each, with
   the load on the same four cores). With 12,000 and no pause, a 1 s hold was refused after 1.2 s, where
   rule 11 allows 25 ms more. README doesn't tell a front end to pause.
2. **Should NOTES.md give the limit on a pause in the middle of a line?** It says that a shopper is
   disconnected after 15 silent minutes. One who had a visit, and had sent half of an `ask`, heard
   `bye idle` after 60 s, and counted as `abandoned`.

## Since then
The ticket "Admitted shoppers lose out when the relay itself is crowded" had that bug fixed, and settled
all five questions above. README.md and NOTES.md have the rules.
