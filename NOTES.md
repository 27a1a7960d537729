# Days in the Vase: the rules

## Open questions
There are none.

## Rules that always hold
Who may see and do what:
- A **grower** sees their own batches, vases and promises, and nobody else's. They see how many voted each way on each day, and the flaws that were named, but never a judge's name.
- A **judge** sees each standing vase's number and kind of flower, and their own votes for today. They never see its grower, its variety or its lot, or another judge's vote.
- A **keeper** sets up batches, closes the day, withdraws vases, invites growers and judges, and sees all results. A keeper doesn't vote.
- An **admin** is a keeper who also changes people's roles.
- No account that has kept the room or had a batch in it can ever become a judge's, since its owner knows who grew what.
- Nobody is given a batch if they have a vote on any of its vases, on any day. A vote that was taken back doesn't count.
- Nobody is made a keeper or an admin while they have a batch, standing or finished, whether by a change of role or by another invitation.
- Once an admin is removed, no invitation that was waiting then makes anyone a keeper or an admin, and no invitation blocks the removal. To remove an admin is to disable or demote one who has accepted their invitation, even if they were already disabled. That withdraws the waiting invitation of everyone whose role is keeper or admin, whoever sent it, and of nobody else. But someone who has a batch stays invited, as a grower, since a new account could judge their own vases. A notice names them all.

Votes and days:
- Only a judge votes, in their own name, and has at most one vote on each vase each day.
- A vote is for today and for a standing vase. It can be changed or taken back until the day is closed, and never after, whatever the clock does.
- A day closes at midnight in Amsterdam, with the votes that it has. Only a keeper can close it early.
- A *record* is a vote (even one taken back), a batch (even one since deleted), a withdrawal or a keeper's closing, and nothing else. None is made for a day that the server's clock hasn't reached.
- The room goes by the server's clock, but never back past the latest day with a record. Once that day is closed, by a keeper or by the clock, it stays closed, and so does every earlier day. Any later day is open whenever the clock shows it, even if the clock has passed it before. So once a wrong clock is put right, the room waits at most until midnight, unless something was recorded while it was ahead. Then the room stays on that day until the clock reaches it, and refuses records and new certificates, giving both dates.

Lives and promises:
- A vase's life ends on the first day that more than half of those who voted on it chose to discard it.
- Its life runs only through its last earlier day with a keep verdict, and is 0 if it had none.
- A vase that has ended is never revived, and its record never changes.
- A vase that most of today's voters would discard is never withdrawn, even after an accident, unless they take back their votes.
- A grower's *promise* for a variety is the longest life that at least four in five of their finished vases of it reached.
- No two vases ever have the same number.
- A batch is *complete* once none of its vases is standing, and *running* until then. A grower's *recent batches* of a variety are their complete ones, highest number first and each whole, until they hold ten finished vases. One whose vases were all withdrawn is taken like any other. The *recent figure* is their four-in-five life. With fewer than ten, no batch is recent and there's no figure.

Certificates:
- Only its grower issues a certificate, and only while their role is grower. It's for 1 day up to the lower of the promise and the recent figure. It's refused if there's no recent figure, if a recent batch was set up more than 180 days ago, or while the room waits for its clock.
- A grower issues at most 50 certificates with the same date, counting those that have ended. However many they ask for, the day closes and the panel can vote.
- At least four in five of the finished vases behind a certificate reached its days. What it states never changes.
- It's valid while the room's day is from its date through the 90th day after, unless it has ended. Once it has ended, it's never valid again.
- It ends as soon as its grower or a keeper revokes it, the variety's recent figure falls below its days, or a correction moves a batch that it rests on to another grower or variety. That goes even while it's outside its dates or the room waits, since a wrong clock may be put right. Nothing else ends it, not even a fall in the promise, or its grower's being disabled or given another role.
- No correction ends a valid certificate that the keeper wasn't warned of. They're told how many would end and whose, and that correcting it back won't restore them. Cancelling saves nothing and keeps what they typed. They're asked again if by then it would end another, even in place of one that has gone, but not if it would just end fewer. A correction that ends no valid certificate saves with no question.
- After it's issued, no vote, verdict or withdrawal in a batch changes what its link shows until that batch is complete.
- Its *later tests* are the complete batches that are now labeled with its grower and variety, and have a higher number than every batch that it rests on, even if they were running when it was issued. Just while it's valid, its link has one line on them, which nobody can hide, and which isn't printed. That says how many of their finished vases reached its days, or else "No later results yet.", and how many were withdrawn, if any were. Those counts make no difference to what it states or to whether it's valid.
- Anyone who has its link can open it, even a judge. The link gives no vase or batch number, lot, set-up date or flaw, and no reason why it isn't valid.
- Without the link, only its grower and the keepers can learn of it. They can always find it, even once the grower has no batch left.

## Other rules
People:
- A grower sees nothing until a keeper sets up a batch for them. The keeper picks a grower by their email address, which comes before their name, since only the address has been checked.
- The sign-in page says to ask the keeper for an invitation, and a direct request to join is refused.
- An invitation can't be withdrawn while its grower has a batch.
- A vote that was cast still counts if its judge is disabled or given another role later that day.

Batches and vases:
- A batch has 1 to 24 vases, and is set up on the day that it's entered. Its vases can be judged that same day, unless it has been closed. Batches and vases are numbered in order across the room.
- Two batches are of the same variety if they have the same flower and the same name, ignoring case, extra spaces, invisible characters and whether an apostrophe is curly.
- A keeper can correct a batch's grower, flower, variety and lot at any time, and its results move with it. Correcting a lot, or respelling a name as the same variety, doesn't move it.
- A batch can only be deleted while none of its vases has a vote or has been withdrawn.
- A keeper can withdraw a standing vase, as when it's knocked over, and has to say why. That's final, and needs no second person. The grower sees the reason, and the vase counts toward no promise.
- A vase that has ended stays on the keeper's list to clear away for three more days.

Votes and lives:
- A judge who discards a vase may name its main flaw, from a fixed list.
- The day that a vase is set up is its day 0. One that's set up on Monday, last kept on Thursday and discarded on Friday lived 3 days.
- A tie, or a day with no votes, is no keep verdict. The vase stays in the room, but the day only counts toward its life if a later day is kept.
- A keeper is asked again before closing the day if the vases that would end have changed since they looked.

What a grower reads:
- One finished vase is enough for a promise, which is marked as an early figure, and drawn small and gray, until there are five.
- Wherever a promise is shown, so is the recent figure if there is one. Each says how many vases reached it, and how many of its vases were withdrawn and so don't count, if any were.
- A report's chart may scroll sideways, but the page doesn't.
- A certificate spells the variety as the report did when it was issued.
