# Notes

## Rules that must always hold
These go by the school's present ranking and policy, and gaps by the machine's clock.

1. No student gets keys without one passed assessment that was at least as hard in every respect. Two
   easier passes never add up.
2. After a failed check, a student gets no keys for that combination or a harder one until they have
   made it good with a later pass.
3. A clearance that a long gap has narrowed comes back only by passing again, and never by returning keys.
4. Every refusal names the features that caused it, and nobody is refused who meets rules 1 to 3.
   Having to wait for a vehicle, a student or an escort that's out isn't a refusal.
5. The suggested assessment lifts as many restrictions as it says, and no other would lift more.
6. What an instructor recorded is never lost or rewritten, even when a truck is refitted or sold.
7. Students can't clear themselves, and can't see each other's records.
8. No assessment is newly saved with a date over 30 days old, unless its instructor said that it's an
   old record.
9. Every vehicle and route has a feature in each required respect that describes it.
10. The school always has an active owner, even if two owners try to shut each other out at once.
11. No vehicle, student or escort is ever held by two handovers at once, even when requests arrive
    together or the service crashes.
12. Keys that come back undriven keep no clearance alive.
13. A handover is never lost or altered, except to be returned once.
14. A truck is never free between the two handovers of a change of escort, even when another request
    arrives at that moment or the service crashes. If the change isn't made, the old one stays open.
15. The log shows who the escort was at each moment of an outing.
16. Unless a manager said that it's intended, saving a respect loses no ranking between two features that
    it keeps. A feature that's dropped takes its rankings with it, and can be added back without them.
17. Unless a manager said that it's intended, redescribing a truck or a route never lets a student repeat
    the very outing of a failed check that's open at the time. One that has been made good isn't
    protected, even if voiding the pass later reopens it.
18. The board recalls a student who isn't cleared for their outing as it was granted or, so long as its
    route exists, with its truck and its route as they're described now. Both go by the conditions of
    the grant, so a failure that names a respect of conditions added since doesn't recall them.

## Other rules
The school:
- A school has at most 32 respects of 32 features each, 200 vehicles and 100 routes. Its longest gap is
  1 to 36,500 days.
- The name of a respect, a feature, a vehicle or a route is 1 to 40 lower-case letters, digits or hyphens.
  A PUT with any other gets 400, and a DELETE 404. A feature belongs to one respect, and can't be called
  yard, escorted or road.
- A feature can't be dropped, or moved to another respect, while a vehicle or a route has it, or once an
  assessment or a granted request has named it, even if those keys came back undriven. Otherwise dropping
  it, or deleting its respect, needs no `is_intended`.
- A vehicle or a route changes when it's deleted or given any other description, even the same features
  in another order. That goes for both `changed_since` and `ends_suspension`. Its first description also
  stands for the time before it was added.
- An inactive student's records count for `ends_suspension` and `strands_passes`, and so does a lapsed pass.
- A record copies the features that its vehicle and its route have when it's recorded, so an old pass
  doesn't cover a respect that's added later. But a new ranking or a new longest gap applies to old records
  too, even where that ends a lapse or a suspension with no new pass.

Clearances:
- A failed check suspends even what was never passed, and doesn't wear off. Making it good also brings
  back the harder clearances that the student had before, without retaking each.
- A failure suspends only outings that have all of its features, or harder ones. So one with a trailer
  doesn't suspend a truck that lists none, and one in a yard suspends the road only on routes that are
  as hard as that yard.
- Assessments count in the order they were taken, which can be backdated but not in the future. A pass
  that's backdated to the very moment of a failure doesn't make it good.
- An assessment with no `taken_at` comes after all that are on the record, even if the clock was set back.
- Setting the clock back can end a lapse, and a pass from while it was fast lasts that much longer, unless
  a manager voids it.
- A restriction is one vehicle on one route at one level, and a suggestion counts only those in the
  caller's conditions. If suggestions tie, the lower level wins, and then the one that covers fewer
  features. No pass requires an earlier one, so a beginner may be sent straight to the hardest test.

Keys:
- Nothing but a return frees what's held. Holds stop other handovers and the vehicle being deleted, and
  affect nothing else, such as clearances, suggestions, assessments, voids or shutting someone out.
- Grants from before there were handovers count as drives, but hold nothing and can't be returned.
- The log goes by a vehicle's name, so a new vehicle with an old one's name carries on its log.

People:
- Accounts are never removed, and two people's names may look the same. An inactive person can't log in.
  An inactive student gets no keys, though their clearances are still listed.
- A manager gives roles up to their own. They can reset the password of anyone below them, which would also
  let them log in as that person, and let any such person back in, even one whom an owner shut out.
- An owner can let another owner back in. Nobody can shut themselves out, or reset an owner's password. If
  owners shut each other out at once, whoever is saved first wins. Shutting someone out leaves the accounts
  that they added, even other owners.
