# Notes

## Open questions
- **What should the page do when every supplier of a region is failing?** The spec says that failing suppliers are benched, so the table then lists nobody to ask. That also happens if the tuner's own network is down. The table names the benched suppliers, so a page can choose to ask them anyway.
- **Is a quota the tuner's alone?** The tuner can't see the page's searches, so the quota in the config is taken to be the share that's set aside for sampling.
- **How are real suppliers asked?** The spec gives no protocol. The tuner has one of its own, with no sign-in, so a real supplier needs an adapter in front of it.

## Rules that must always hold
1. No supplier gets more searches than its quota allows. Trials and retries count, and so do the searches of other regions and of earlier runs.
2. An offer is only compared with offers for the same trip in the same round.
3. The only working supplier for a region is never benched for slowness, or left out of the table.
4. A supplier that keeps failing is taken out of the table, is tried again now and then, and comes off the bench when it answers.
5. The report never says that waiting longer forfeits more savings.
6. The search page never reads a half-written table.
