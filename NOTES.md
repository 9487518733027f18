# Notes

## Rules that must always hold
These go by the school's present ranking and policy, and gaps by the machine's clock.

1. No student gets keys without one passed assessment that was at least as hard in every respect. Two
   easier passes never add up.
2. After a failed check, a student gets no keys for that combination or a harder one until they have
   made it good with a later pass.
3. A clearance that a long gap has narrowed comes back only by passing again.
4. Every refusal names the features that caused it, and nobody is refused who meets rules 1 to 3.
   Having to wait for a vehicle, a student or an escort that's out isn't a refusal.
5. The suggested assessment lifts as many restrictions as it says, and no other would lift more.
6. What an instructor recorded is never lost or rewritten, even when a truck is refitted or sold.
7. Students can't clear themselves, and can't see each other's records.
8. No assessment is newly saved with a date over 30 days old, unless its instructor said that it's an
   old record.
9. Every vehicle and route has a feature in each required respect that describes it.
10. The school always has an active owner, even if two owners try to shut each other out at once.
11. No vehicle, student or escort is ever held by two handovers at once, even when requests arrive
    together or the service crashes.
12. Keys that come back undriven keep no clearance alive, and no return brings back one that has lapsed.
13. A handover is never lost or altered, except to be returned once.
14. A truck is never free between the two handovers of a change of escort, even when another request
    arrives at that moment or the service crashes. If the change isn't made, the old one stays open.
15. The log shows who the escort was at each moment of an outing.
16. Unless a manager said that it's intended, saving a respect loses no ranking between two features that
    it keeps. A feature that's dropped takes its rankings with it, and can be added back without them.
17. Unless a manager said that it's intended, redescribing a truck or a route never lets a student repeat
    the very outing of a failed check that's open at the time. One that has been made good isn't
    protected, even if voiding the pass later reopens it.
18. The board recalls a student who isn't cleared for their outing as it was granted or, so long as its
    route exists, with its truck and its route as they're described now. Both go by the conditions of
    the grant, so a failure that names a respect of conditions added since doesn't recall them.

## Other rules
- A name is 1 to 40 lower-case letters, digits or hyphens. A PUT with any other gets 400, and a DELETE
  404. A feature belongs to one respect, and can't be called yard, escorted or road. People's names
  aren't limited like this, so two may look the same.
- A feature is harder than those that it lists, and than all that they are harder than. Dropping a
  feature that isn't in use, or deleting its respect, takes its rankings with it and needs no `is_intended`.
- A vehicle or a route has at most one feature in a respect. Leaving out one that isn't required counts
  as easier than any of its features, so a failure with a trailer doesn't suspend a truck that lists none.
- Conditions can't be left out: each respect of conditions needs exactly one feature, whatever its
  `is_required` says.
- Requiring a respect changes no record and no clearance, and isn't a change for `changed_since`.
  Describing a vehicle or a route so that it can be required is one.
- A yard route is driven at the yard level. A public one needs escorted if an escort is named, and
  otherwise road. An escort is an active member of staff.
- The level is part of a combination: a road pass also clears escorted and yard driving, and a failed
  yard check also suspends the road, where the features are at least as hard. So a failure in a yard
  suspends nothing on a route that lacks one of that yard's features.
- A failed check suspends even what was never passed, and doesn't wear off.
- A later pass that's at least as hard as the failed check ends the suspension. That also brings back
  the harder clearances that the student had before, without retaking each.
- A gap is a time without a drive in something at least as hard. The longest is 90 days by
  default, and each costs one level. So an unused road pass becomes escorted after 90 days, yard after
  180, and nothing after 270.
- Gaps go by the machine's clock. So setting it back can end a lapse, and a pass from while it was fast
  lasts that much longer, unless a manager voids it.
- Assessments count in the order they were taken, which can be backdated but not in the future. A pass
  that's backdated to the very moment of a failure doesn't make it good.
- An assessment with no `taken_at` comes after all that are on the record, even if the clock was set
  back. So does a failure that's dated within the last minute. A pass that's dated ahead of the clock
  when a failure is recorded never makes it good.
- A record copies the features that its vehicle and route have when it's recorded. So an old pass
  doesn't cover a respect that is added later. Any pass that isn't void counts for `strands_passes`, even
  one that has lapsed or whose student is inactive.
- For `changed_since`, a vehicle or a route changes when it's deleted or given any other description.
  Its first description also stands for the time before it was added.
- For `ends_suspension` too, any other description is a new one, even the same features in another order.
  The failed checks of inactive students count.
- Changing the ranking of features or the longest gap (1 to 36,500 days) applies to old records too,
  even where that ends a lapse or a suspension with no new pass.
- A feature can't be dropped, or moved to another respect, while a vehicle or a route has it, or once
  an assessment or a granted request has named it, even if those keys came back undriven.
- A void assessment stays on the record, and counts for nothing.
- Each granted request for keys counts as a drive at the time of its grant, until its keys come back
  undriven. Nothing else is a drive. So keys that are still out count, in the board's reasons too.
- A student's handover holds the vehicle and the student, and the escort if the route was public when it
  was granted. An escort in a yard isn't held, but the keys should be recalled if they're inactive.
- A member of staff's handover holds only the vehicle. So they can have several, and escort meanwhile.
- Nothing but a return frees what's held. Keys that are out stop their vehicle being deleted, but never
  stop an assessment, a void, shutting someone out or any other change to the school.
- A change of escort is a return and a new request for keys, made together. The request is decided as
  if the old keys were already back, so if they weren't driven, they don't keep the student cleared for it.
  The new handover counts as a drive of its own. So a student who has failed a check since setting out
  can't even swap one escort for another.
- A change of escort that's refused isn't listed among the student's requests. Like any error, it saves
  nothing.
- Clearances, suggestions and assessments ignore what's held.
- Grants from before there were handovers count as drives, but hold nothing and can't be returned.
- The log goes by a vehicle's name, so a new vehicle with an old one's name carries on its log.
- A write that repeats an `Idempotency-Key` within a day gets the first answer, even if the student has
  failed a check or the keys have come back since. So each handover needs a new key. An error such as
  `vehicle_out` saves nothing, not even its key, so a repeat of that request is decided afresh.
- The exception is a write with a password, such as adding a person. Its repeat gets 409 `already_done`,
  and isn't made again.
- Accounts are never removed. An inactive person can't log in. An inactive student gets no keys, though
  their clearances are still listed.
- A manager gives roles up to their own, and can shut out or reset the password of anyone below them,
  which would also let them log in as that person. They can let back in someone whom an owner shut out.
- An owner can also shut out another owner, and let them back in. Nobody can shut themselves out, or
  reset an owner's password. If owners shut each other out at once, whoever is saved first wins. Shutting
  someone out leaves the accounts that they added, even other owners.
- The caller gives a suggestion's conditions, and only the restrictions in those are counted. No pass
  requires an earlier one, so a beginner may be sent straight to the hardest test.
- A restriction is one vehicle on one route at one level. If suggestions tie, the lower level wins,
  and then the one that covers fewer features.
- A school has at most 32 respects of 32 features each, 200 vehicles and 100 routes.
