# Reviews

The owner has since settled everything in these two reviews. NOTES.md and README.md say what holds today.

## 2027-01-08, of 8a39a2e

I found one small bug. I saw no wrong clearance, lost record, double hold, leak between students or panic.

### What I tried

All of it ran on the built server, except for changes of the clock, which ran in a scene.

- 25 random schools, with features that aren't all comparable, and backdated, tied and voided assessments.
  At each of 625 steps, the clearances, a request for keys and the suggestion matched a model written from
  NOTES.md.
- Each side of 90, 180 and 270 days, and undriven returns and changes of escort across a lapse.
- Ten desks asking for keys, changing escorts and returning keys at once, through 15 kills, with retries.
  Of 4,397 handovers, none was lost, doubled or overlapped, and each change of escort left no gap.
- Strangers, students, another student's cursor, odd ids, names, dates and JSON, the quota of vehicles, a
  second server on the same data, and README.md's example.
- 200 varied vehicles on 100 routes, where a suggestion took at most 0.6 s. With 200 students out who had
  150 to 200 drives each, the board took at most 0.1 s.

### Bugs

1. **Small: a retry of a write that has a password doesn't get its first answer.**
   - Input: an owner sends `POST /people` with `{"name":"zed","password":"a long password","role":"student"}`
     and `Idempotency-Key: k1`, twice.
   - Right answer: the same 201 and id both times. NOTES.md says that a write which repeats its key within a
     day gets the first answer, and makes an exception only for errors.
   - What it did: 201, and then 409 `already_done` with no id. `PUT /people/:id/password` likewise gives 204
     and then 409. Neither write is made again, so the harm is a retry that looks like a failure.

### For the owner to decide

Each of these follows README.md or NOTES.md, so I don't count it as a bug. I saw each, and each could hurt
someone. The worst come first.

1. **A replayed grant looks live.** Ann is granted rig with an `Idempotency-Key`, returns it and fails a
   check, and Bob takes rig. Repeating her request with that key says `is_granted` and `is_out` are true. A
   desk that reuses a key would hand a suspended student keys that the board doesn't show as hers.
2. **The board doesn't recall a student whose truck or route turns out to be harder.** Ann has passed only in
   an automatic, and is out alone in pup when its description is corrected to manual. `should_recall` stays
   false, though a change of escort gets `not_cleared`. It also stays false when a yard-only student's route
   is corrected to public.
3. **Correcting a truck's description can end a suspension in that same truck.** Cat has passed in rig, and
   fails in a second truck that's described as manual and long. Once that's corrected to short, she gets its
   keys with no retest.
4. **A wrong or missing date can cancel a failure, with no warning.** With a pass from three days ago, a
   failure that's dated seven days ago suspends nothing. And an earlier pass that's entered after a failure,
   with no `taken_at`, makes it good.
5. **A respect that isn't required can still be forgotten.** A student who has just failed in the school's
   easiest truck gets the keys to one that's described with no gearbox. Not required is the default.
6. **A refused change of escort can happen on its retry.** One got 409 `escort_out`, and the same request with
   the same key got 201 once that escort was back. The ticket says that a retry gets its first answer.
7. **A student who fails a check while out can't be given another escort.** The change gets `not_cleared`, so
   the log can't show who really brought them back, and the old escort stays held until the return.
8. **Adding a respect of conditions stops the whole school.** After adding weather, a student with a road
   pass is cleared for nothing, even in the dry, until assessed again. A change of escort for keys that are
   out gets `missing_condition`, while the board shows no recall. The PUT gives no warning.
9. **An escort can be in two places.** While Ida escorts Ann on the road, she can be named as Bob's escort in
   the yard, and can take another truck.
10. **A manager can sign as an instructor.** After resetting Ida's password, a manager logged in and recorded
    a pass in her name.
11. **Setting the clock back misdates the log, and can end a lapse.** After a step back of two hours, a change
    of escort left a handover that began at 09:00 and was returned at 07:00. After a step back of five days,
    a student who had been refused as `lapsed` was granted keys, which counts as a drive.

## 2027-01-08, a second review, of 03c7bb9

I found no new bug. The code hasn't changed since the review above, and its bug is still there.

### What I tried

I looked where that review didn't, all on the built server.

- A school that changes while keys are out. In 40 random runs, with kills, I reranked, moved, dropped and
  required features, redescribed and deleted trucks and routes, voided assessments and shut people out. All
  22,729 answers, and the board after each, matched my own model. Those runs had no lapses or backdating.
- Data from four earlier builds, opened directly and through each in turn, after a kill and after a clean
  stop. Every record and clearance was kept, and the oldest build refused data that it would have had to drop.
- Each data file missing, cut short or with a byte changed, a linked data folder, and a limit on file size
  in place of a full disk. Only item 7 below lost a record.
- Writes whose caller was shut out, or had their password reset, while the body was still arriving. Each got
  401. Also changing a password, and restarting with a student's name as `OWNER_NAME`, which promotes nobody.
- Mistyped and repeated JSON fields, other spellings of an escort's id, page sizes, the quotas of respects
  and routes, and a longest gap of 1 day and of 36,500.
- Long histories on 200 vehicles and 100 routes, with up to 4,000 drives or 400 assessments. Clearances and
  suggestions took under 1 s. While a student asked for 60 suggestions at once, keys took at most 0.03 s.
  After 48,000 handovers and a kill, it started in 0.3 s, and every page of every log was in order.

### For the owner to decide

These add to the list above. I saw each, and neither README.md nor NOTES.md rules any out. The worst come first.

1. **Editing a respect can end a suspension, with no warning.** Ann has passed in rig, and is suspended from
   it by a failure in mule. A manager adds a trailer by sending short, long and double, easiest first, but
   leaves out `harder_than`. That gets 200, and Ann gets rig. Likewise a PUT that leaves out `is_required`
   lets trucks be described with no gearbox again.
2. **Failing a reversing test can leave the road clearance whole.** If a yard has a feature that town lacks,
   such as reversing, a student who fails there in the easiest truck still gets rig alone in town.
3. **An owner who is shut out can come back through a spare account.** Oz adds another owner, and Olga shuts
   Oz out. With the spare he lets himself in and shuts her out, and a restart with her `OWNER_NAME` doesn't
   let her back. `GET /people` doesn't say who added an account.
4. **A respect of conditions that's added by mistake can't be taken back once it's used.** After one
   assessment names dry, deleting weather gets 409 `feature_in_use`, even if that assessment is voided. So
   every earlier pass in the school stays useless, where item 8 above could otherwise be undone.
5. **An assessment goes around the clearances and the board.** A student with no record is advised to take the
   road test in rig at night, and a pass in it is accepted. The truck's log shows nothing of it.
6. **A slip in the policy ends lapses at once.** With 900 for 90, a student whose only pass is 400 days old
   gets rig alone on the road. Putting it right brings the lapse back.
7. **A journal that's cut short after a crash loses its last records, and the server still starts.** With 20
   bytes cut off, a failed check was gone and the student got keys. Only the server's log says so. After a
   clean stop, it refuses to start instead. This is the store's way, and matters if data is copied carelessly.
8. **A wrong `was_driven: false` can't be corrected.** Keys that were granted just inside 90 days and came back
   just outside left the student `lapsed` for the road. A second return gets 409, so it takes another test.
9. **A student who has been shut out still shows as cleared.** Looking up a clearance says `is_cleared` is
   true, though a request for keys gets 409 `inactive_student`.
10. **A manager can let back in an instructor whom an owner shut out.**
11. **Two people can have names that look the same,** such as ann with a Latin and with a Cyrillic a. NOTES.md's
    rule for a name isn't applied to people, who can also be called "Ann Smith".
