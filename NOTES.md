# Days in the Vase: the rules

## Open question
- **When an admin is removed, should an invited keeper or admin who has a batch lose their invitation too?** Only an earlier release allowed such a person. The ticket withdraws every such invitation. But inviting them again would give them a new account, which could be made a judge or a keeper of their own vases, and the rules below forbid that. So they stay invited, as a grower, and the notice says so.

## Rules that always hold
Who may see and do what:
- A **grower** sees their own batches, vases and promises, and nobody else's. They see how many voted each way, but never a judge's name.
- A **judge** sees each standing vase's number and kind of flower, and their own votes for today. They never see its grower, its variety or its lot, or another judge's vote.
- A **keeper** sets up batches, closes the day, withdraws vases, invites growers and judges, and sees all results. A keeper doesn't vote.
- An **admin** is a keeper who also changes people's roles.
- No account that has kept the room or had a batch in it can ever become a judge's, since its owner knows who grew what.
- Nobody is given a batch if they have a vote on any of its vases, on any day. A vote that was taken back doesn't count.
- Nobody is made a keeper or an admin while they have a batch, standing or finished, whether by a change of role or by another invitation.
- Once an admin is removed, no invitation that was waiting then makes anyone a keeper or an admin. No invitation blocks the removal.

Votes and days:
- Only a judge votes, in their own name, and has at most one vote on each vase each day.
- A vote is for today and for a standing vase. It can be changed or taken back until the day is closed, and never after.
- The room goes by the server's clock, but never back past the latest day with a record: a vote (even one taken back), a batch, a withdrawal or a keeper's closing. Once that day is closed, by a keeper or by the clock, it stays closed. Any later day is open whenever the clock shows it, even if the clock has passed it before.
- No vote is added, changed or removed on a day whose votes have been counted or that a keeper has closed, or on any earlier day, whatever the clock does. Only a keeper can close a day early.
- Once a wrong clock is put right, the room waits at most until midnight, if nothing was recorded meanwhile.
- No vote, batch, withdrawal or closing is recorded for a day that the server's clock hasn't reached.

Lives and promises:
- A vase's life ends on the first day that more than half of those who voted on it chose to discard it.
- A vase that most of today's voters would discard is never withdrawn, even after an accident, unless they take back their votes.
- A vase that has ended is never revived, and its record never changes.
- Its life runs only through its last earlier day with a keep verdict, and is 0 if it had none.
- A grower's promise for a variety is the longest life that at least four in five of their finished vases of it reached.
- No two vases ever have the same number.
- A batch is complete once none of its vases is standing, and running until then. A grower's recent batches of a variety are their complete ones, highest number first and each whole, until they hold ten finished vases. The recent figure is their four-in-five life. With fewer than ten, no batch is recent and there's no figure.

Certificates:
- Only its grower issues a certificate, for 1 day up to the lower of the promise and the recent figure. It's refused if there's no recent figure, if a recent batch was set up more than 180 days ago, or while the room waits for its clock.
- A grower issues at most 50 certificates with the same date, counting those that have ended. A room that already holds more keeps them.
- However many certificates a grower asks for, the day closes and the panel can vote.
- At least four in five of the finished vases behind a certificate reached its days. What it states never changes.
- It's valid while the room's day is from its date through the 90th day after, unless it has ended. Once it has ended, it's never valid again.
- It ends as soon as its grower or a keeper revokes it, the variety's recent figure falls below its days, or a correction moves a batch that it rests on to another grower or variety. A fall in the promise alone doesn't end it.
- No correction ends a valid certificate that the keeper wasn't warned of.
- After it's issued, no vote, verdict or withdrawal in a batch changes what its link shows until that batch is complete.
- While it's valid, its link also gives the results of later tests: how many of their finished vases reached its days, and how many vases were withdrawn. Later tests are the complete batches that are now labeled with its grower and variety, and have a higher number than every batch that it rests on. So they include no vase of another grower or variety, and none that it rests on.
- Later tests' counts make no difference to what it states or to whether it's valid, and nobody can hide them. The link of one that isn't valid gives none of them.
- Anyone who has its link can open it, even a judge. The link gives no vase or batch number, lot, set-up date or flaw, and no reason why it isn't valid.
- Without the link, only its grower and the keepers can learn of it. They can always find it, even once the grower has no batch left.

## Other rules
- Days follow the clock in Amsterdam. A day that the keeper hasn't closed closes by itself at midnight, with the votes that it has.
- If something was recorded while the clock was ahead, the room waits for that day, and no admin can undo it. Votes, batches, withdrawals, closing and new certificates are refused meanwhile, with both dates. Certificates are valid or not by that day, and can still be revoked.
- A room that an earlier release left waiting for a day with no record is freed at this release's first start, and works from the next midnight. That release kept no trace of the empty days that a keeper had closed, so the day of the upgrade stays closed in case it's one. In any other room, the day that it had reached counts as having a record.
- A batch that's since been deleted still counts as a record. Correcting a label isn't one, and nor is taking back a vote that was never cast, or issuing or revoking a certificate.
- A batch has 1 to 24 vases, and is set up on the day that it's entered. Its vases can be judged that same day, unless it has been closed.
- The day that a vase is set up is its day 0. One that's set up on Monday, last kept on Thursday and discarded on Friday lived 3 days.
- A tie, or a day with no votes, is no keep verdict. The vase stays in the room, but the day only counts toward its life if a later day is kept.
- One finished vase is enough for a promise, which is marked as an early figure, and drawn small and gray, until there are five.
- Growers see each day's vote counts, so a unanimous day, or a panel of one, shows how each voter voted.
- Batches and vases are numbered in order across the room. A gap tells a grower how many others were set up, and a judge can often tell which vases share a batch.
- Nobody creates their own account, and the sign-in page says to ask the keeper for an invitation. An account that its owner once created works like any other.
- A grower sees nothing until a keeper sets up a batch for them. The keeper picks a grower by their email address, which comes before their name, since only the address has been checked.
- A person's past follows their account, and not their address. So someone whose invitation is withdrawn starts afresh if they're invited again. An invitation can't be withdrawn while its grower has a batch.
- Disabling or demoting an admin withdraws every unaccepted invitation of someone whose role is keeper or admin, whoever sent it, and a notice says whose. That goes for an admin who was already disabled too, but not for one who is still only invited. Accepted accounts stay, and so do growers' and judges' invitations, whose roles an admin can still change. Someone who has a batch stays invited, as a grower.
- A keeper or an admin who already has a batch keeps their role, and can only be changed to a grower. Until then they can't issue a certificate for it.
- A judge who discards a vase may name its main flaw, from a fixed list. The grower sees the flaws, without the judges' names.
- A vote that was cast still counts if its judge is disabled or given another role later that day.
- A keeper can withdraw a standing vase, as when it's knocked over, and has to say why. That's final, and needs no second person. The grower sees the reason, and the vase counts toward no promise.
- Wherever a promise is shown, it says how many of that grower's vases of the variety were withdrawn, if any were, and that they don't count.
- A keeper can correct a batch's grower, flower, variety and lot at any time, and its results move with it. Someone who already has a batch that they voted on keeps it. A batch can only be deleted while none of its vases has a vote or has been withdrawn.
- Two batches are of the same variety if they have the same flower and the same name, ignoring case, extra spaces, invisible characters and whether an apostrophe is curly.
- Every row of a table stays within reach as its list shrinks, and the chart's numbers stand apart on any screen. The chart may scroll sideways, but the page doesn't.
- A vase that has ended stays on the keeper's list to clear away for three more days.
- A keeper is asked again before closing the day if the vases that would end have changed since they looked.
- Wherever a promise is shown, so is the recent figure if there is one, with how many reached it and how many of those batches' vases were withdrawn. There's a warning if it's two or more days below the promise.
- A complete batch whose vases were all withdrawn is recent like any other, so its withdrawals and its age count.
- A certificate spells the variety as the report did when it was issued. Correcting a lot, or respelling a name as the same variety, doesn't move a batch.
- Before a correction ends valid certificates, the keeper is told how many and whose, and that correcting it back won't restore them. Cancelling saves nothing and keeps what they typed. They're asked again if by then it would end another, even in place of one that has gone, but not if it would just end fewer. Any other correction saves with no question.
- A certificate that's outside its dates can still end, with no warning, since a wrong clock may be put right. One that was issued while the clock was ahead isn't valid until its date comes.
- A certificate stays valid if its grower is disabled or given another role. A keeper can revoke it.
- A valid certificate's page has one line on later tests, apart from what it states, and it isn't printed. With no finished vase to count it reads "No later results yet." Withdrawn vases are in neither count, and it says how many there were, if any.
- A batch that was running when a certificate was issued is a later test only if its number is higher than all of the certificate's. Even its vases that had already finished wait until it's complete.
