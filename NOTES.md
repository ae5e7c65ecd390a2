# Notes

## Open questions
- **May a rescued rack resume its recipe?** Half an etch can't safely be repeated without a
  person's say. So a rescued rack is rinsed and unloaded, with a count of the steps that it
  finished, and the caller may send it in again with the rest.
- **Can a move be called back?** The spec has only completed moves, so it can't. If a bath fails
  while a rack is on its way there, the rack is lowered into it, and then rescued.
- **What if no rinse bath works?** An endangered rack is then unloaded wet, and reported as
  unrinsed, rather than left to be ruined.

## Rules that must always hold
1. A rack is admitted only with a complete plan that keeps it, and every rack already inside,
   within its soaking limits.
2. The robot is never asked for a move that it can't reach in time, counting its empty travel.
3. A bath holds one rack at a time, and no rack is sent to a bath that's known to have failed.
4. Every overstay is reported, with its exact length.
5. After a fault or a late move there's still a plan for every rack inside, and one that can't
   finish its recipe leaves by way of rinse water.
6. No rack is lost, and none is called completed unless each of its soaks was within its limits.
