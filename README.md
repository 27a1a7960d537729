# Days in the Vase

A web app for a flower auction's test room. The keeper sets up numbered vases from growers' batches, and each day a panel votes, blind, to keep or discard each one. For each variety, a grower gets a lifespan that they can promise: the longest that at least four in five of their finished vases reached. Beside it is the same figure for just their recent batches, on which they can issue a certificate for buyers. While that's valid, its page also says how their later tests have gone. NOTES.md has the rules.

    ADMIN_EMAIL=you@example.com ADMIN_PASSWORD=a-long-password stet run --watch

That serves it at http://127.0.0.1:8081, and needs Node 22.15 or later. Sign in as that admin, invite a judge and a grower under People, and set up a batch. Nobody can create their own account. `stet run` prints the invitations in place of mailing them. `stet test` runs the tests, and `stet prove` the proofs.

## Good to know
- A grower can issue at most 50 certificates with the same date, counting those that have ended.
- A vote that can't reach the server within about a minute has to be cast again.
- A name can't be changed once its invitation is accepted, and a grower's certificates carry it. So check the spelling before you send one.
- **If you remove an admin, look over the accounts under People.** Disabling or demoting them withdraws every unaccepted invitation of a keeper or an admin, and the screen says whose. But accounts that were already accepted stay, and one may be their own under another address. If an admin was removed before this release, look over the invitations too.

## What's proved
NOTES.md defines the words. Here a *keeper* includes an admin, and an *insider* is an account that has kept the room or had a batch in it, and so knows who grew what.

**Votes and lives**
- A vote is accepted just when a judge casts it on a standing vase, for today, while today is open. It's saved as it was cast, and changes no other vote. Only that judge can change it or take it back, on the same terms. No insider can vote.
- A judge's round has every standing vase and no other, each with that judge's own vote.
- Closing a day counts the votes on every standing vase. It ends a vase just when more than half of that day's votes on it are to discard it, and credits the day just when more than half are to keep it. Nothing else writes a verdict, and a day that's still open has none.
- A life is counted in calendar days, from the set-up through the last keep verdict. It never includes the day that ended it, and is 0 if there was no keep verdict.
- A vase that has ended or been withdrawn never changes. No vase is withdrawn while most of today's voters would discard it, or deleted once it has a vote today or a verdict.

**Days**
- Only a keeper closes a day early. Once the latest day with a record is closed, it's never reopened, and nor is any earlier day. The one exception frees a room that an earlier release left waiting (src/upgrade.stet). Telling which rooms those are is only tested.
- No vote, batch, withdrawal or closing is recorded for a day that the server's clock hasn't reached. A wrong clock can't make the room wait for a later day unless someone records one of those under it.

**Batches**
- Only a keeper sets up, corrects or deletes a batch, or withdraws a vase. Every vase belongs to a batch, and no vase's number is used twice.
- A batch gets the label that the keeper entered. A correction changes no other batch, and no vase or vote.
- No batch moves to someone who has a vote on any of its vases, on any day.
- A correction ends no valid certificate unless it lists that one as warned of. That the page warns of just those, with the right counts and names, is only tested. So is that any other correction saves with no question.

**Promises**
- A grower's overview lists each of their varieties once. Its promise, there and in the report, is the longest life that at least four in five of their finished vases of it reached. No other vase counts. It comes with the number of their vases of it that were withdrawn.
- The recent figure is the same for just the recent batches, and so are its counts. It's missing just when the complete batches hold fewer than ten finished vases. There's a warning just when it's two or more days below the promise.
- A report lists each of the grower's vases of the variety once, with its own life. Its chart, its flaws, its table of batches and each vase's days are only tested.

**Certificates**
- Only its grower issues a certificate. It has the days that they chose, the room's date and a last day 90 days on. Its counts are those of the recent batches, in which at least ten vases finished and four in five of those reached its days. Its name, its address and the spelling of its variety are only tested.
- A certificate is refused for just the reasons in NOTES.md. Two steps of that are only tested: finding the variety that the grower asked for, and refusing a keeper who still has a batch.
- No change gives a grower a 51st certificate with the same date, counting those that have ended. An earlier release may have saved more.
- What it states never changes. It's never deleted, and once it has ended it stays so. Its grower and the keepers can revoke it, and nobody else can.
- When a closing or a withdrawal completes a batch, that grower's certificates for the variety are reviewed. So are those for the varieties that a corrected batch left and joined. The review ends just those whose days are above the recent figure, or whose batches have moved. The reason that the grower is given is only tested.
- A vote ends no certificate. But if yesterday is still open, a vote or another change closes it first, and how those two steps add up is only tested.
- Its link gives what it states, whether it's valid on the room's day, and nothing else but the counts of its later tests. Only a valid one has those, and they have no say in the rest.
- Those counts are how many vases finished, reached its days and were withdrawn. They cover just the complete batches of its grower and variety that have a higher number than all of its own. So no vase in a running batch, in another grower's or variety's, or in its own batches makes any difference to them (src/blindness.stet).
- A grower's list has all of their certificates and no others, and is given to just them and the keepers. What the list says about each, such as whether it's valid, is only tested.

**Who sees what**
- A judge's round depends only on the day, the standing vases' numbers and flowers, and their own votes. So it's the same whatever a batch's grower, variety and lot, and however another judge has voted (src/blindness.stet). A batch's vases have consecutive numbers, so a judge can often tell which belong together.
- An overview or a report is given to just its grower and the keepers. What a grower gets from those two, even a refusal, depends only on the room's day and their own name, batches and vases. It's the same whichever judge cast each vote (src/privacy.stet). A gap in the numbers still shows how many others were set up, and a unanimous verdict shows how each voter voted.
- Whoever is made a keeper or given a batch becomes an insider for good, and no insider is made a judge. Nobody is made a keeper while they have a batch. That the first admin is an insider is only checked at run time. Someone whose invitation is withdrawn and sent again gets a new account, which isn't an insider.

**Where all of these proofs stop**
- They don't show that a call finishes, so they don't rule out a panic or running out of time. That a valid set-up, correction, withdrawal or closing is accepted is only tested, and so is that a new batch gets its vases.
- Telling the date in Amsterdam, and which names count as the same variety, are only tested.
- They end at the server's replies. What the page shows and prints, and that it keeps up to date, are only tested. So is that no other reply gives away a secret (see below).
- They take the store's and the sign-in library's word for how those work. That a link can't be guessed rests on the store's ids, which have 72 random bits.
- Data that another release saved is only checked against `State.invariants`, as a new release starts.

## What's checked at run time
A change is refused if it breaks any rule in src/rules.stet. Most of those are also proved for every change, but these are only checked:
- Only a keeper sets someone else's name.
- Whoever is made a keeper, or makes a change as one, is an insider, no insider is made a judge, and nobody who has a batch is made a keeper. This backs up the proof about roles.
- A new certificate rests on complete batches of its grower and variety, four in five of whose finished vases reached its days. It ends in the change that completes or corrects a batch and so takes away its grounds, and unless it's revoked, it ends in no other. These back up the proofs about certificates, for any route that's added later.

## What's only tested
- That no other route gives a judge or a grower anything that's hidden from them. The tests play scenes twice with a different secret, and compare every reply. For a certificate as the secret, they compare a list of an outsider's calls before and after it's issued.
- That certificates fare as NOTES.md says over a whole history. src/certificate_model.tests draws runs of closings, withdrawals, corrections, revocations and restarts, and compares every link, with its later results, and every warning with a model.
- That a day closes however many certificates there are. src/state.tests draws large rooms, and limits the steps that each certificate adds. test/crowded_room.stet has the built server end 99,000 by a closing, at midnight and by a correction. A closing takes about a second for each 100,000 that it ends, and has a time limit, so the number isn't endless. Tried by hand, it ended 500,000, which is 27 years' worth at 50 a day.
- That removing an admin withdraws just the invitations of keepers and admins. src/people.tests draws runs of changes to four accounts, and races a removal with an acceptance. The script removes an admin who has sent 100,000, and by hand 500,000 took 10 of the 60 seconds allowed.
- That a certificate fits one A4 sheet, with the longest names too.
- That the chart's numbers stand apart, up to four digits, and that "4 in 5" is clear of them, on a phone too.
- That every row of a table stays within reach as its list shrinks (src/tables.tests).
- That a day closes by itself at midnight in Amsterdam, and that a keeper can close it early. src/wrong_clock.tests draws runs of jumps, restarts and records, and compares the room with a model.
- That an earlier release's data still opens and works. The two journals in src/ are stores that earlier ones wrote.
- Crashes, races, lost replies and screens that are out of date.
- Accounts, including who may invite people and change roles, and that a stranger can't join. The request search can't read a mailed code, so it never sets a password, and says so. It says the same of joining, which is always refused. src/people.tests draws runs of invitations, links, roles and batches in its place.
- What the keeper's screens are sent, and everything that the page shows. All that's proved of the page is that each choice of grower begins with that grower's address.

The app can't stop a judge from recognizing the flowers, or someone who has a second email address from being invited under it.

## What a judge with a link could still infer
Anyone can open a certificate's link, so a grower shouldn't give one to a judge. It names no vase or batch, and doesn't change for anything that happens in a batch that's still running. But a judge could work out these:
- **That this grower has this flower tested.** If few growers bring it, that's a good guess at who grew the standing vases of it.
- **Which finished batches were theirs,** by matching the counts, the withdrawals and the date with vases that the judge remembers. They may then recognize the variety when it comes again.
- **Whose batch has just been completed.** If the line on later tests grows by a batch's vases as its last one leaves the round, that batch was almost surely this grower's and of this variety, and so may be the standing ones that were set up with it. If nothing changes, a later batch wasn't. If the link turns to "Not valid" just then, it probably was, though a revocation or a correction looks the same. The line leaves out running batches, so that a judge never learns this while the batch still has a vase to vote on.
- **That a running batch is doing badly.** The promise counts a running batch's finished vases, and limits a new certificate. So one for far fewer days than an earlier one, with the same batches behind it, hints that the vases which have just failed are this grower's.

## Reading the code
Start with src/vase.stet, src/promise.stet, src/recent.stet and src/certificate.stet, which are the arithmetic. src/state.stet has the tables, which are private to it and its parts: access.stet says who may see what, changes.stet makes each change, and rules.stet guards them all. upgrade.stet is only for an earlier release's data. terms.stet defines the words that the claims use, and results_proofs.stet and recent_proofs.stet those for a grower's figures. The other files in src/ export what the screens in site/src/ call.

The page uses Stet's look, data tables, dialogs, menus, toasts, tooltips and comboboxes. It leaves these:
- The round and the shelves are cards and not data tables, since a judge needs large buttons in a fixed order and the keeper a picture of the room.
- The list of withdrawn invitations isn't a toast, since on a phone that would cover the form for sending them again.
- There are no tabs, since each screen has an address, and no shortcuts, since judges work by touch.
- Stet has no part for charts here, so the one chart is plain markup.

## Putting it online
Stet's pages are experimental, and `stet doc KNOWN.pages` lists their known bugs.

For a hosting service, run `stet release --verify --target x86_64-linux-gnu` and then `stet deploy docker`, which adds a Dockerfile and out/backup. Ship everything in out/, and give it these settings. `stet doc DEPLOY BACKUPS` has the rest.
- HOST=0.0.0.0 serves other machines, and PORT is 8080 by default. HOSTS lists the names that people call it by, separated by commas, such as notes.example.com or a router's nas.lan or nas.fritz.box. The server refuses any other, apart from an address or a local name such as localhost.
- STET_BEHIND_PROXY=https says that a proxy in front of it handles TLS. With no proxy, as on a local network, set it to `none`. Passwords and cookies then travel unencrypted.
- DATA is the folder that it saves in, which has to be on a disk that lasts. After the first start, set DATA_THERE=1, so that it won't start empty if that disk is missing. Back it up with `out/backup --from FOLDER --to NEW_FOLDER`, and never with cp.
- ADMIN_EMAIL and ADMIN_PASSWORD add an admin, who keeps the room and gives roles. Any admin can demote or disable another. Use an address that's yours, since its mail can reset the password. If no admin can sign in, a new address adds another.
- SMTP is the mail relay's HOST:PORT, and SMTP_LOGIN is user:password@HOST if it needs a login. MAIL_FROM is the sender's address, and SITE_URL is where a mail's links lead. A certificate's link uses the address that its page was opened at, so growers should use one that buyers can reach.

### If the server's clock goes wrong
Put it right. If nothing was recorded while it was ahead, the room works again at once, or at midnight if the jump closed a day that already had a record. A jump of 30 days or more may sign people out, and one of a week may end their invitations' links.

**If a vote, a batch, a withdrawal or a closing was recorded while the clock was ahead, the room waits for that date, and no admin can undo it.** Restore a backup from before the jump (`stet doc BACKUPS`), which loses whatever was saved since. Certificates go by the room's day, so they may read "Not valid" until then. After a restore, the link of one that was issued since finds nothing, and one that was revoked since has to be revoked again.

Earlier releases waited even if nothing had been recorded. This one frees such a room as it first starts, from the next midnight on, so check the clock before you upgrade. Take a backup too, since an earlier release won't start on this one's data without `--force` (`stet doc STORE-MIGRATIONS.back`). Forcing it drops the certificates.
