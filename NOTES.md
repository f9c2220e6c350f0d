# Notes

## Open questions about the spec
- **May a referee find an exchange early when its pad failed?** We assume so, on what they saw and with a reason. The times alone never do it, and the exchange's own ruling stays `referred`.
- **Which rulings are doubtful?** We take those with a missing or failed reading, and any that an official doubts. A close margin isn't doubtful by itself.
- **What are "final results"?** The spec records no finish times, so a result is `legal` or `disqualified`, with no time or place. A relay that isn't settled is listed as `pending`, so that it can't go missing unnoticed.
- **What if the starting block gives no reading?** The spec only speaks of the pad. We send that to a referee too.

## Rules that must always hold
1. An exchange is ruled early exactly when touch minus departure is more than the meet's tolerance. A difference equal to the tolerance is legal.
2. A missing or failed pad reading never produces an early ruling. It goes to a referee.
3. An overruled ruling keeps the original ruling, the official who changed it and the reason.
4. Only a referee overrules a ruling or exports results.
5. The scoreboard never disqualifies or clears a team on an exchange that's unrecorded or still waiting for a referee.
6. Once the head referee has signed out the tablets, only the one that they used still works.
