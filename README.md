# Days in the Vase

A web app for a flower auction's test room. The keeper sets up numbered vases from growers' batches, and each day a panel votes, blind, to keep or discard each one. For each variety, a grower gets a lifespan that they can promise: the longest that at least four in five of their finished vases reached. Beside it is the same figure for just their recent batches, on which they can issue a certificate for buyers. While that's valid, its page also says how their later tests have gone. NOTES.md has the rules.

    ADMIN_EMAIL=you@example.com ADMIN_PASSWORD=a-long-password stet run --watch

That serves it at http://127.0.0.1:8081, and needs Node 22.15 or later. Sign in as that admin, invite a judge and a grower under People, and set up a batch. Nobody can create their own account. `stet run` prints the invitations in place of mailing them. `stet test` runs the tests, and `stet prove` the proofs.

## What's proved
- **Votes.** A vote is accepted just when it's a judge's, for today while that's open, on a vase that's still in the test. It's saved as it was cast, and changes no other vote. A judge's round has every standing vase and no other, each with their own saved vote.
- **Verdicts and lives.** Closing a day ends a standing vase just when more than half of the votes that are saved for that vase and day are to discard it. It credits the day just when more than half are to keep it. A life is counted in calendar days from the set-up, and runs through the last keep verdict and never through the day that ended it. With no keep verdict, it's 0. Telling the date in Amsterdam is only tested.
- **Promises.** The overview lists each of a grower's varieties once. Its figure, and a report's, is the longest life that at least four in five reached, out of all the finished vases whose batch is labeled with that grower and variety, and no others. Each comes with the number of that grower's vases of the variety that were withdrawn. A report lists that grower's vases of the variety, each once and with its own life. Its chart, its flaws and each vase's days are only tested, and so is which names count as the same variety.
- **Recent figures.** Each promise comes with the four-in-five life of just that grower's recent batches of the variety, and with how many of their vases reached it, finished and were withdrawn. There's none just when the complete batches hold fewer than ten finished vases, and a warning just when it's two or more days below the promise. The report's table of batches is only tested.
- **Issuing a certificate.** Once the batch has been found to be the caller's and still of the variety that they saw, it's refused for just the reasons in NOTES.md. Otherwise it has the days that they chose, the room's date and a last day 90 days on. Its counts are those of the recent batches, in which at least ten vases finished and four in five of those reached its days. Issuing and revoking never move the room's day. The name and address on it, the spelling of its variety, and the limit that the form shows are only tested. That its link can't be guessed rests on the store's ids, which have 72 random bits.
- **Ending a certificate.** A closing or a withdrawal ends just those certificates whose variety has had a batch completed by it, and whose days are now above the recent figure or whose batches have moved. A correction does the same for the varieties that the batch left and joined. A vote changes none. If a vote, a withdrawal or anything else finds yesterday still open, it closes that first, and how the two steps add up is only tested. So is the reason that the grower is given. Just its grower and the keepers can revoke one.
- **A certificate's link** gives what it states, whether it's valid on the room's day and, just when it is, the three counts of its later tests. It gives nothing else, and those counts have no say in the first two. The list has all of a grower's certificates and no others, and is given to just that grower and the keepers. Nobody's certificates make any difference to a judge's round, or to a grower's overview or report.
- **Later tests.** The counts are how many vases finished, reached the certificate's own days and were withdrawn, in just the complete batches that are labeled with its grower and variety and have a higher number than all of its own. A given saved certificate's link is the same on a given day whatever is in a running batch, in another grower's or variety's, or in the batches that it rests on (src/blindness.stet). The line's wording, that an open page keeps it up to date and that it isn't printed are only tested.
- **Labels.** A batch that's set up or corrected gets the label that the keeper entered. A correction changes no other batch, and no vase or vote. That a valid batch or correction is accepted, and gets its vases, is only tested.
- **Growers see only their own results** (src/privacy.stet). The overview and the report are given to just that grower and the keepers. For a grower, both replies and their refusals depend only on the clock, the room's latest day with a record, and that grower's own name, batches and vases. Closing a day leaves those the same whichever judge cast each vote. Batches and vases are numbered across the room, so a gap still shows how many others were set up, and a unanimous verdict shows how each voter voted.
- **Blind judging** (src/blindness.stet). A judge's round is the same whoever grew a batch, whatever its variety and lot, and whatever another judge has voted. It depends on nothing but the day, who is asking, the standing vases' numbers and flowers, and their own votes. A batch's vases have consecutive numbers, so a judge can often tell which belong together.
- **Roles.** Only one function can give a role, apart from adding the first admin. It records every keeper and admin as an insider, refuses to make an insider a judge, and refuses to make anyone who has a batch a keeper or an admin. The first admin's record is checked at run time.
- **No mutation or job can break these rules** (src/rules.stet):
  - Only a judge who isn't an insider changes a vote. It's their own, on a standing vase, and for today while that's open.
  - No batch moves to someone who has a vote on any of its vases, on any day.
  - Any account that has had a batch is an insider, and stays one. That doesn't cover a new account for the same address, after a withdrawn invitation.
  - The room saves the latest day on which something was recorded, and nothing but a record moves it, so the clock alone can't. Once that day is closed it's never reopened, and nor is any earlier one. The one exception is for a room that an earlier release left waiting (src/upgrade.stet), and telling which rooms those are is only tested. Only a keeper closes a day early. No vote, vase, withdrawal or closing is recorded for a day that the server's clock hasn't reached.
  - Closing a day counts its votes on every standing vase, and nothing else writes a verdict. No vase has a verdict for a day that's still open.
  - A vase that has ended or been withdrawn never changes. One that has a vote today or a verdict on record is never deleted, and no vase's number is used again.
  - Only a keeper changes a batch, or adds, deletes or withdraws a vase, and every vase belongs to a batch. No vase is withdrawn while most of today's voters would discard it.
  - Only its grower adds a certificate, and only they or a keeper revoke it. What it states never changes, it's never deleted, and once it has ended it stays so.

The proofs are about calls that return, so they don't rule out a panic. They stop at what an export returns, and take the store's and the sign-in library's word for how they work. Rows that another release saved are only held to `State.invariants`, which a new release tests as it starts.

## What's checked at run time
A change is refused if it breaks any rule in src/rules.stet. These ones are checked there, but not proved:
- Only a keeper sets someone else's name.
- Whoever is made a keeper, or makes a change as one, is an insider, no insider is made a judge, and nobody who has a batch is made a keeper. This backs up the proof about roles.
- A new certificate rests on complete batches of its grower and variety, four in five of whose finished vases reached its days. It ends in the change that completes or corrects a batch and so takes away its grounds, and unless it's revoked, it ends in no other. These back up the proofs about certificates, for any route that's added later.

## What's only tested
- That no other route gives a judge or a grower anything that's hidden from them. The tests play scenes twice with a different secret, and compare every reply. For a certificate as the secret, they compare a list of an outsider's calls before and after it's issued.
- That certificates fare as NOTES.md says over a whole history. src/certificate_model.tests draws runs of closings, withdrawals, corrections, revocations and restarts, and compares every link, with its later results, with a model.
- That a certificate fits one A4 sheet, with the longest names too.
- That the chart's "4 in 5" is clear of every count, on a phone too.
- That a day closes by itself at midnight in Amsterdam, and that a keeper can close it early. src/wrong_clock.tests draws runs of jumps, restarts and records, and compares the room with a model.
- That an earlier release's data still opens and works. src/earlier_release.journal is a store that one wrote.
- Crashes, races, lost replies and screens that are out of date.
- Accounts, including who may invite people and change roles, and that a stranger can't join. The request search can't read a mailed code, so it never sets a password, and says so. It says the same of joining, which is always refused. src/people.tests draws runs of invitations, links, roles and batches in its place.
- What the keeper's screens are sent, and everything that the page shows. All that's proved of the page is that each choice of grower begins with that grower's address.

The app can't stop a judge from recognizing the flowers, or someone who has a second email address from being invited under it.

## What a judge with a link could still infer
Anyone can open a certificate's link, so a grower shouldn't give one to a judge. It names no vase or batch, and doesn't change for anything that happens in a batch that's still running. But a judge could work out these:
- **That this grower has this flower tested.** If few growers bring it, that's a good guess at who grew the standing vases of it.
- **Which finished batches were theirs,** by matching the counts, the withdrawals and the date with vases that the judge remembers. They may then recognize the variety when it comes again.
- **Whose batch has just been completed.** If the line on later tests grows by a batch's vases as its last one leaves the round, that batch was almost surely this grower's and of this variety, and so may be the standing ones that were set up with it. If nothing changes, a later batch wasn't. If the link turns to "Not valid" just then, it probably was, though a revocation or a correction looks the same. The line leaves out running batches, so that a judge never learns this while the batch still has a vase to vote on.
- **That a running batch is doing badly.** The promise counts a running batch's finished vases, and limits a new certificate. So one for far fewer days than an earlier one, with the same batches behind it, hints that the vases which have just failed are this grower's.

## Reading the code
Start with src/vase.stet, src/promise.stet, src/recent.stet and src/certificate.stet, which are the arithmetic. src/state.stet has the tables, which are private to it and its parts: access.stet says who may see what, changes.stet makes each change, and rules.stet guards them all. upgrade.stet is only for an earlier release's data. terms.stet defines the words that the claims use, and results_proofs.stet and recent_proofs.stet those for a grower's figures. The other files in src/ export what the screens in site/src/ call.

The page uses Stet's look, data tables, dialogs, menus, toasts, tooltips and comboboxes. It leaves these:
- The round and the shelves are cards and not data tables, since a judge needs large buttons in a fixed order and the keeper a picture of the room.
- There are no tabs, since each screen has an address, and no shortcuts, since judges work by touch.
- Stet has no part for charts here, so the one chart is plain markup.

## Putting it online
Stet's pages are experimental, and `stet doc KNOWN.pages` lists their known bugs.

For a hosting service, run `stet release --verify --target x86_64-linux-gnu` and then `stet deploy docker`, which adds a Dockerfile and out/backup. Ship everything in out/, and give it these settings. `stet doc DEPLOY BACKUPS` has the rest.
- HOST=0.0.0.0 serves other machines, and PORT is 8080 by default. HOSTS lists the names that people call it by, separated by commas, such as notes.example.com or a router's nas.lan or nas.fritz.box. The server refuses any other, apart from an address or a local name such as localhost.
- STET_BEHIND_PROXY=https says that a proxy in front of it handles TLS. With no proxy, as on a local network, set it to `none`. Passwords and cookies then travel unencrypted.
- DATA is the folder that it saves in, which has to be on a disk that lasts. After the first start, set DATA_THERE=1, so that it won't start empty if that disk is missing. Back it up with `out/backup --from FOLDER --to NEW_FOLDER`, and never with cp.
- ADMIN_EMAIL and ADMIN_PASSWORD add an admin, who keeps the room and gives roles. Any admin can demote or disable another. Use an address that's yours, since its mail can reset the password. If no admin can sign in, a new address adds another.
- SMTP is the mail relay's HOST:PORT, and SMTP_LOGIN is user:password@HOST if it needs a login. MAIL_FROM is the sender's address, and SITE_URL is where a mail's links lead. A certificate's link uses the address that its page was opened at, so growers should use one that buyers can reach.

### If the server's clock goes wrong
Put it right. If nothing was recorded while it was ahead, the room works again at once, or at midnight if the jump closed a day that already had a record. A jump of 30 days or more may sign people out, and one of a week may end their invitations' links.

**If a vote, a batch, a withdrawal or a closing was recorded while the clock was ahead, the room waits for that date, and no admin can undo it.** Restore a backup from before the jump (`stet doc BACKUPS`), which loses whatever was saved since. Certificates go by the room's day, so they may read "Not valid" until then. After a restore, the link of one that was issued since finds nothing, and one that was revoked since has to be revoked again.

Earlier releases waited even if nothing had been recorded. This one frees such a room as it first starts, from the next midnight on, so check the clock before you upgrade. Take a backup too, since an earlier release won't start on this one's data without `--force` (`stet doc STORE-MIGRATIONS.back`). Forcing it drops the certificates.
