# Reviews

## 2027-01-08, of 8a39a2e

I found one small bug. I saw no wrong clearance, lost record, double hold, leak between students or panic.

### What I tried

All of it ran on the built server, except for changes of the clock, which ran in a scene.

- 25 random schools, with features that aren't all comparable, and backdated, tied and voided assessments.
  At each of 625 steps, the clearances, a request for keys and the suggestion matched a model written from
  NOTES.md.
- Each side of 90, 180 and 270 days, and undriven returns and changes of escort across a lapse.
- Ten desks asking for keys, changing escorts and returning keys at once, through 15 kills, with retries.
  Of 4,397 handovers, none was lost, doubled or overlapped, and each change of escort left no gap.
- Strangers, students, another student's cursor, odd ids, names, dates and JSON, the quota of vehicles, a
  second server on the same data, and README.md's example.
- 200 varied vehicles on 100 routes, where a suggestion took at most 0.6 s. With 200 students out who had
  150 to 200 drives each, the board took at most 0.1 s.

### Bugs

1. **Small: a retry of a write that has a password doesn't get its first answer.**
   - Input: an owner sends `POST /people` with `{"name":"zed","password":"a long password","role":"student"}`
     and `Idempotency-Key: k1`, twice.
   - Right answer: the same 201 and id both times. NOTES.md says that a write which repeats its key within a
     day gets the first answer, and makes an exception only for errors.
   - What it did: 201, and then 409 `already_done` with no id. `PUT /people/:id/password` likewise gives 204
     and then 409. Neither write is made again, so the harm is a retry that looks like a failure.

### For the owner to decide

Each of these follows README.md or NOTES.md, so I don't count it as a bug. I saw each, and each could hurt
someone. The worst come first.

1. **A replayed grant looks live.** Ann is granted rig with an `Idempotency-Key`, returns it and fails a
   check, and Bob takes rig. Repeating her request with that key says `is_granted` and `is_out` are true. A
   desk that reuses a key would hand a suspended student keys that the board doesn't show as hers.
2. **The board doesn't recall a student whose truck or route turns out to be harder.** Ann has passed only in
   an automatic, and is out alone in pup when its description is corrected to manual. `should_recall` stays
   false, though a change of escort gets `not_cleared`. It also stays false when a yard-only student's route
   is corrected to public.
3. **Correcting a truck's description can end a suspension in that same truck.** Cat has passed in rig, and
   fails in a second truck that's described as manual and long. Once that's corrected to short, she gets its
   keys with no retest.
4. **A wrong or missing date can cancel a failure, with no warning.** With a pass from three days ago, a
   failure that's dated seven days ago suspends nothing. And an earlier pass that's entered after a failure,
   with no `taken_at`, makes it good.
5. **A respect that isn't required can still be forgotten.** A student who has just failed in the school's
   easiest truck gets the keys to one that's described with no gearbox. Not required is the default.
6. **A refused change of escort can happen on its retry.** One got 409 `escort_out`, and the same request with
   the same key got 201 once that escort was back. The ticket says that a retry gets its first answer.
7. **A student who fails a check while out can't be given another escort.** The change gets `not_cleared`, so
   the log can't show who really brought them back, and the old escort stays held until the return.
8. **Adding a respect of conditions stops the whole school.** After adding weather, a student with a road
   pass is cleared for nothing, even in the dry, until assessed again. A change of escort for keys that are
   out gets `missing_condition`, while the board shows no recall. The PUT gives no warning.
9. **An escort can be in two places.** While Ida escorts Ann on the road, she can be named as Bob's escort in
   the yard, and can take another truck.
10. **A manager can sign as an instructor.** After resetting Ida's password, a manager logged in and recorded
    a pass in her name.
11. **Setting the clock back misdates the log, and can end a lapse.** After a step back of two hours, a change
    of escort left a handover that began at 09:00 and was returned at 07:00. After a step back of five days,
    a student who had been refused as `lapsed` was granted keys, which counts as a drive.
