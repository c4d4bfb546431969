# Notes

## Open questions
- **What if the model crashes on the same grasp every time?** There's then no verdict for it, and a ranking without it could be a different ranking. So the command names every such grasp, prints no report and exits with 3.
- **What if the fingers leave the grid?** Nothing is known about the space outside it. A contact inside the grid still rejects the grasp. With no contact, it's listed as not checked, and isn't ranked.
- **Where is the grasp, and which way do the jaws close?** A grasp has no position or roll. So the cell file gives one target for them all, and the jaws close horizontally, across the approach. For a vertical approach, they close along x.
- **What is clearance?** It's taken to be the narrowest gap between a swept voxel and a voxel that the fingers may not meet at that step.

## Rules that must always hold
1. A grasp whose fingers meet anything before the jaws close is rejected.
2. As the jaws close, the fingers may meet the part, and nothing else.
3. A rejection names the first step with a contact, and the first voxel in that step.
4. A grasp's clearance is the real narrowest gap, and is never overstated.
5. Every usable grasp is ranked once, by decreasing clearance, and ties keep their input order.
6. A crash of the model never changes a verdict or the ranking.
7. No verdict rests on a voxel outside the grid.
