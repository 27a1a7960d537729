# Days in the Vase: the rules

## Open questions
The brief leaves these open. The first two are decided in the way that gives the shorter life, so that a grower never promises too much.
- **Is a tie a keep verdict?** Here it isn't. The vase stays in the room, since most of its voters didn't discard it, but the day only counts toward its life if a later day is kept. A day with no votes works the same way.
- **Is the day that a vase is set up day 0 or day 1?** Here it's day 0. A vase that's set up on Monday, last kept on Thursday and discarded on Friday lived 3 days.
- **How few vases are enough for a promise?** Here one finished vase is, and a promise that rests on fewer than five is marked as an early figure.
- **May a keeper take a bad vase out of a promise?** The brief has no withdrawals. Here one is refused while most of today's voters would discard the vase, even after an accident, unless they take back their votes. A keeper can still withdraw a drooping vase before anyone votes, which can lengthen a promise. The alternative is to need a second person's consent, or to have no withdrawals.
- **Should an admin be able to undo a wrong clock?** Here nobody can, since a closed day is never reopened. If the server's clock jumps a month ahead and is put right, the room takes no votes or batches for that month, unless a backup is restored. Votes that are cast while the clock is wrong count for the day that it shows.
- **Should growers see each day's vote counts?** Here they do. A unanimous day shows how each voter voted, and with a panel of one, every day does. The alternative is to show only the verdict.
- **May numbers run in order across the room?** Here they do. A gap tells a grower how many other vases were set up, and a judge can often tell which vases share a batch. The alternative is to draw them at random.
- **Should anyone be able to join as a grower?** Here they can, so a rival can join with a grower's name and a similar address, and hope that the keeper picks them. `anyone_may_join` in share/joining.stet turns that off.
- **Should a person's past follow their email address?** Here it follows their account. If an invited grower's batch is moved to someone else and their invitation is withdrawn, a keeper can invite them as a judge while those vases still stand. The alternative is to remember the address.
- **May someone have results that they had a hand in?** Here an admin can make a judge a grower, who can then be given a batch that they voted on. An admin can also make a grower a keeper, who can then withdraw their own vases. The alternative is to refuse both.

## Rules that always hold
Who may see and do what:
- A **grower** sees their own batches, vases and promises, and nobody else's. They see how many voted each way, but never a judge's name.
- A **judge** sees each standing vase's number and kind of flower, and their own votes for today. They never see its grower, its variety or its lot, or another judge's vote.
- A **keeper** sets up batches, closes the day, withdraws vases, invites growers and judges, and sees all results. A keeper doesn't vote.
- An **admin** is a keeper who also changes people's roles.
- No account that has kept the room or had a batch in it can ever become a judge's, since its owner knows who grew what.

Votes and days:
- Only a judge votes, in their own name, and has at most one vote on each vase each day.
- A vote is for today and for a standing vase. It can be changed or taken back until the day is closed, and never after.
- A day that's closed is never reopened. Only a keeper can close it early.
- No vote, batch, withdrawal or closing is recorded for a day that the server's clock hasn't reached.

Lives and promises:
- A vase's life ends on the first day that more than half of those who voted on it chose to discard it.
- A vase that most of today's voters would discard is never withdrawn.
- A vase that has ended is never revived, and its record never changes.
- Its life runs only through its last earlier day with a keep verdict, and is 0 if it had none.
- A grower's promise for a variety is the longest life that at least four in five of their finished vases of it reached.
- No two vases ever have the same number.

## Other rules
- Days follow the clock in Amsterdam. A day that the keeper hasn't closed closes by itself at midnight, with the votes that it has.
- A batch has 1 to 24 vases, and is set up on the day that it's entered. Its vases can be judged that same day, unless it has been closed.
- Anyone who creates an account is a grower, and sees nothing until a keeper sets up a batch for them. The keeper picks a grower by their email address, which comes before their name, since only the address has been checked.
- Someone whose invitation is withdrawn starts afresh if they're invited again, since they never signed in. An invitation can't be withdrawn while its grower has a batch.
- A judge who discards a vase may name its main flaw, from a fixed list. The grower sees the flaws, without the judges' names.
- A vote that was cast still counts if its judge is disabled or given another role later that day.
- A keeper can withdraw a standing vase, as when it's knocked over, and has to say why. That's final. The grower sees the reason, and the vase counts toward no promise.
- A keeper can correct a batch's grower, flower, variety and lot at any time, and its results move with it. A batch can only be deleted while none of its vases has a vote or has been withdrawn.
- Two batches are of the same variety if they have the same flower and the same name, ignoring case, extra spaces, invisible characters and whether an apostrophe is curly.
- A vase that has ended stays on the keeper's list to clear away for three more days.
- A keeper is asked again before closing the day if the vases that would end have changed since they looked.
