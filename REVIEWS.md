# Reviews

## 2027-01-08, at 01db19b
I found no bug. Three things below are for the owner to decide.

**Tried,** on the built relay over real sockets:
- 233,000 visits on five journeys, by up to 300 shoppers at once, with `--max-hold` at 0s, 400ms and 2s.
  They retried, left and half closed, while groups rotated and workers failed, stalled, hung and
  restarted. Every reply was the shopper's own, no job was given twice or at a wrong step or rank, and
  the report's counts of visits and jobs were exact.
- 13,000 retried shoppers held with 16 KB requests, and then served, expired, reset or shut down. They
  were served in order of rank in 2 s, at about 630 MB.
- Sales of 150 s at about 1.1 and 2 times payment's capacity. Holding cut short no more visits in all.
- Odd names and text, CR LF, the longest lines, lines cut short by a close, a service twice in a journey,
  wrong tokens, one name on two connections, a restart, extreme options and few file descriptors.
- A shutdown with jobs and retries in progress, a 70 s hold, an 80 s job on a full relay, and one
  shopper's flood of commands beside another's hold.

The only oddity was that a shopper named `HTTP/1.1` or `HTTP/2` is closed with no `bye`. That's the
server library keeping browsers out.

**For the owner**
1. **Should a declined shopper keep its place for a while?** Run `--max-connections 10 --keep-places 9
   buy:9:pay`. Ann hears `failed declined`, and is silent for 5 s while she looks for a card. Bo signs
   in, and Ann hears `bye idle`. Her retry is gone, so at the height of a sale she repeats every step.
   NOTES.md says so, but it's the waste that `retry` was meant to end.
2. **Is README's way around that, to say `retry` at once, worth its two costs?** It mentions neither.
   - A declined shopper who then gives up counts as `abandoned`, and not `failed`. A front end that
     always follows the advice leaves `failed` at about 0, however many cards are declined.
   - The search for a card then counts in how long visits take to reach payment, which keeps its cutoff
     up. One worker was kept busy with 200 ms jobs, and Ann offered her second card after 120 s, just as
     the cutoff rose. It first fell after 6 s if she had said `retry` at once, and after 1 s if she said
     it with the card.
3. **Should there be a limit on what a shopper sends ahead?** NOTES.md says that closing abandons a visit
   and any that were sent ahead. That held with 160 KB sent ahead, but not with 190 KB, since TCP keeps
   the close behind unread input. Run `--max-delay 5s buy:9:cart,pay`, with cart's worker not yet ready.
   Ann sends six whole purchases with 16,000 bytes in each `ask`, reads `begun`, and closes. Half a second
   later cart's worker says `ready`. It gets her job, and then so does pay's, so her card is charged after
   she left. After a half close, three of the six finished. A front end that waits for each reply is safe.
