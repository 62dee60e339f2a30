# Notes

## Open questions
- **Whose refusal is an early one?** When a request for the catalog is refused because payment would
  refuse a later step, the refusal counts as payment's, and names it. So the catalog may still admit
  a lower-ranked shopper whose visit doesn't need payment.
- **May a visit that has begun still be refused?** Yes, if a cutoff rises above its rank. Exempting
  it would admit a lower rank while refusing a higher one, which rule 2 forbids.
- **Does importance belong to a step or to a visit?** To the visit, since rule 1 wouldn't hold
  otherwise.

## Rules that must always hold
1. My rank stays the same from the first step of my purchase to the last.
2. A service never refuses me for overload while it admits someone of lower rank under the same
   cutoff.
3. Each of my requests gets exactly one answer or refusal.
4. No work is started for me if a later step of my purchase would be refused as I ask.
5. No request of mine is given to a worker twice, or after I've been told that it was refused.
6. I'm not always the one who is turned away.
7. The report counts each visit once, and each piece of work as useful or wasted, never both.
