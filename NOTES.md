# Notes

## Open questions
- **What ends a suspension?** Here, a later pass that is at least as hard as the failed check. That
  also brings back the harder clearances that the student had before, without retaking each.
- **What is a long gap, and how does it narrow a clearance?** Here it is 90 days, which a manager can
  change, without being given keys for something at least as hard. A pass survives one such period at
  its own level, two at the level below, and three at the level below that. So an unused road pass
  becomes escorted after 90 days, yard after 180, and nothing after 270.
- **Should a beginner be sent straight to the hardest test?** The spec asks for the assessment that
  lifts the most restrictions, and often that is the hardest one. No pass requires an earlier one.
- **Should a suggestion choose the conditions?** Nobody can book the weather, so here the caller gives
  the conditions, and the restrictions in those conditions are counted.

## Rules that must always hold
1. Nobody gets keys without one passed assessment that was at least as hard in every respect. Two
   easier passes never add up.
2. After a failed check, nobody gets keys for that combination or a harder one until they have made
   it good with a later pass.
3. A clearance that a long gap has narrowed comes back only by passing again.
4. Every refusal names the features that caused it, and nobody is refused who meets rules 1 to 3.
5. The suggested assessment lifts as many restrictions as it says, and no other would lift more.
6. What an instructor recorded is never lost or rewritten, even when a truck is refitted or sold.
7. Students can't clear themselves, and can't see each other's records.
