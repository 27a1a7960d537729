# Days in the Vase

This is a web app for a flower auction's test room, which finds out how long each grower's flowers last in a vase. A *keeper* sets up numbered vases from growers' batches. Each day, a panel of *judges* votes to keep or discard each vase, without knowing who grew it.

For each variety, a *grower* then gets a lifespan that they can promise, which is the longest that at least four in five of their finished vases reached. Beside it is the same figure for just their recent batches, on which they can issue a certificate for buyers. While that's valid, its page also says how their later tests have gone. NOTES.md has the rules.

## Try it
This runs one day of a test, in which you play all three people. It needs Stet, and Node 22.15 or later. Start the server from this folder, and wait until it says that it's listening.

    ADMIN_EMAIL=you@example.com ADMIN_PASSWORD=a-long-password stet run

1. **Sign in.** Open http://127.0.0.1:8080, and sign in with that address and password. You're an admin, which is a keeper who can also change people's roles.
2. **Invite a grower and a judge,** since nobody can create their own account. Under People, press "Invite someone", and invite Gerda at gerda@example.com as a grower. Then invite Jan at jan@example.com as a judge.
3. **Set up a batch.** Under Today, press "Set up a batch". Pick Gerda as the grower, type Avalanche as the variety, and leave it as five vases of roses. Press "Set up vases".
4. **Accept the invitations.** No mail is sent, so look in the terminal, which has a link for each of them that begins `http://127.0.0.1:8080/reset#`. Open each link, type a password such as a-long-password, and press "Set password". After the second one, press "Sign in with it".
5. **Vote.** Sign in as jan@example.com. His round shows five roses, and not whose they are. Discard vase 1, keep the other four, and sign out.
6. **Close the day.** Sign in as you@example.com, and press "Close the day". It says that vase 1 will end. Press "Close it", and sign out.
7. **Read the result.** Sign in as gerda@example.com. Her card for Avalanche reads "0 days", "Reached by 1 of 1 finished vase", "Early figure" and "4 still standing". Press its name for the report, which has each vase's votes.

Her promise is 0 days because her only finished vase was discarded on the day that it was set up. The other four can be judged again tomorrow, and each counts once it's discarded. A day that nobody closes is closed at midnight in Amsterdam. Once her complete batches of a variety hold ten finished vases, its report has the form for a certificate.

The room is saved in the folder data/, so stop the server and delete that to start afresh.

## Good to know
- A grower can issue at most 50 certificates with the same date, counting those that have ended.
- A vote that can't reach the server within about a minute has to be cast again.
- A name can't be changed once its invitation is accepted, and a grower's certificates carry it. So check the spelling before you send one.
- If an invitation can't be delivered, only the server's log says so.
- **If you remove an admin, look over the accounts under People.** Disabling or demoting them withdraws the unaccepted invitations of keepers and admins, and the screen says whose. But accounts that were already accepted stay, and one may be their own under another address.
- The app can't stop a judge from recognizing the flowers, or someone who has a second email address from being invited under it. Someone whose invitation is withdrawn and sent again also gets a new account, with no past.
- A batch's vases have consecutive numbers, so a judge can often tell which belong together. A gap in a grower's numbers shows them how many others were set up, and a unanimous verdict, or a panel of one, shows how each voter voted.

## What's proved
`stet prove` proves these for every input. They're all about the server, apart from the last. NOTES.md defines the words. Here a *keeper* includes an admin, and an *insider* is an account that has kept the room or had a batch in it, and so knows who grew what.

**Votes and lives**
- A vote is accepted just when a judge casts it on a standing vase, for today, while today is open. It's saved as it was cast, and changes no other vote. Only that judge can change it or take it back, on the same terms. No insider can vote.
- A judge's round has every standing vase and no other, each with that judge's own vote.
- Closing a day counts the votes on every standing vase. It ends a vase just when more than half of that day's votes on it are to discard it, and credits the day just when more than half are to keep it. Nothing else writes a verdict, and a day that's still open has none.
- A life is counted in calendar days, from the set-up through the last keep verdict. It never includes the day that ended it, and is 0 if there was no keep verdict.
- A vase that has ended or been withdrawn never changes. No vase is withdrawn while most of today's voters would discard it, or deleted once it has a vote today or a verdict.

**Days**
- Only a keeper closes a day early. Once the latest day with a record is closed, it's never reopened, and nor is any earlier day. The one exception is the upgrade for the wrong-clock fix (see "Upgrading an old room").
- No vote, batch, withdrawal or closing is recorded for a day that the server's clock hasn't reached. A wrong clock can't make the room wait for a later day unless someone records one of those under it.

**Batches**
- Only a keeper sets up, corrects or deletes a batch, or withdraws a vase. Every vase belongs to a batch, and no vase's number is used twice.
- A batch gets the label that the keeper entered. A correction changes no other batch, and no vase or vote.
- No batch moves to someone who has a vote on any of its vases, on any day.
- A correction ends no valid certificate unless its request lists that one as warned of.

**Promises**
- A grower's overview lists each of their varieties once. Its promise, there and in the report, is the longest life that at least four in five of their finished vases of it reached. No other vase counts. It comes with the number of their vases of it that were withdrawn.
- The recent figure is the same for just the recent batches, and so are its counts. It's missing just when the complete batches hold fewer than ten finished vases. There's a warning just when it's two or more days below the promise.
- A report lists each of the grower's vases of the variety once, with its own life.

**Certificates**
- Only its grower issues a certificate. It has the days that they chose, the room's date and a last day 90 days on. Its counts are those of the recent batches, in which at least ten vases finished and four in five of those reached its days.
- Once the variety has been found, and the caller has been allowed to certify it, a certificate is refused for just the reasons in NOTES.md.
- No change gives a grower a 51st certificate with the same date, counting those that have ended.
- What it states never changes. It's never deleted, and once it has ended it stays so. Its grower and the keepers can revoke it, and nobody else can.
- When a closing or a withdrawal completes a batch, that grower's certificates for the variety are reviewed. So are those for the varieties that a corrected batch left and joined. The review ends just those whose days are above the recent figure, or whose batches have moved. A vote ends none. For a withdrawal or a vote, this covers the case where yesterday has already been closed.
- Its link gives what it states, whether it's valid on the room's day, and nothing else but the counts of its later tests. Only a valid one has those, and they have no say in the rest.
- Those counts are how many vases finished, reached its days and were withdrawn. They cover just the complete batches of its grower and variety that have a higher number than all of its own. So no vase in a running batch, in another grower's or variety's, or in its own batches makes any difference to them (src/blindness.stet).
- A grower's list has all of their certificates and no others, and is given to just them and the keepers.

**Who sees what**
- A judge's round depends only on the day, the standing vases' numbers and flowers, and their own votes. So it's the same whatever a batch's grower, variety and lot, and however another judge has voted (src/blindness.stet).
- An overview or a report is given to just its grower and the keepers. What a grower gets from those two, even a refusal, depends only on the room's day and their own name, batches and vases. It's the same whichever judge cast each vote (src/privacy.stet).
- Apart from the first admin, whoever is made a keeper or given a batch becomes an insider for good, and no insider is made a judge. Nobody is made a keeper while they have a batch.
- In the keeper's form for a batch, each choice of grower begins with that grower's address.

### What the proofs assume
- They're about calls that finish, so they don't rule out a panic or running out of time.
- They take the store's and the sign-in library's word for how those work. That a link can't be guessed rests on the store's ids, which have 72 random bits.
- They're about the changes that this code makes. Data that was already saved is only checked against `State.invariants`, as a new release starts.

## What's checked at run time
A change is refused if it breaks any rule in src/rules.stet. Most of those are also proved for every change, but these are only checked:
- Only a keeper sets someone else's name.
- Whoever is made a keeper, or makes a change as one, is an insider, no insider is made a judge, and nobody who has a batch is made a keeper. This backs up the proof about roles, and is all that covers the first admin, who is added from the settings.
- A new certificate rests on complete batches of its grower and variety, four in five of whose finished vases reached its days. It ends in the change that completes or corrects a batch and so takes away its grounds, and unless it's revoked, it ends in no other. These back up the proofs about certificates, for any route that's added later.

## What's only tested
Nothing in this section is proved. `stet test` runs the tests, and with `--scripts` it also runs the built server.

**Days**
- The date is that in Amsterdam, a day closes by itself at midnight there, and a keeper can close it early. src/wrong_clock.tests draws runs of jumps, restarts and records, and compares the room with a model.
- If yesterday is still open, a vote or another change closes it first, and those two steps add up as they should.
- A day closes however many certificates there are. src/state.tests draws large rooms, and limits the steps that each certificate adds. test/crowded_room.stet has the built server end 99,000 by a closing, at midnight and by a correction. A closing takes about a second for each 100,000 that it ends, and has a time limit, so the number isn't endless. Tried by hand, it ended 500,000, which is 27 years' worth at 50 a day.

**Batches and promises**
- A valid set-up, correction, withdrawal or closing is accepted, and a new batch gets its vases.
- Two names count as the same variety just when they read the same.
- Before a correction, the page warns of just the valid certificates that it would end, with the right counts and names. Any other correction saves with no question.
- A report has the right chart, flaws and table of batches, and the right days for each vase.

**Certificates**
- A certificate has the grower's name and address, and the report's spelling of the variety.
- The variety that a grower asks to certify is found, and a keeper who still has a batch is refused.
- A grower's list says the right things about each one, such as whether it's valid and why it ended.
- Certificates fare as NOTES.md says over a whole history. src/certificate_model.tests draws runs of closings, withdrawals, corrections, revocations and restarts, and compares every link, with its later results, and every warning with a model.

**Accounts and secrets**
- No other route gives a judge or a grower anything that's hidden from them. The tests play scenes twice with a different secret, and compare every reply. For a certificate as the secret, they compare a list of an outsider's calls before and after it's issued.
- Only the right people can invite others and change roles, and a stranger can't join. The request search in src/access.tests can't read a mailed code, so it never sets a password, and says so. It says the same of joining, which is always refused. src/people.tests draws runs of invitations, links, roles and batches in its place.
- Removing an admin withdraws just the invitations of keepers and admins. src/people.tests draws runs of changes to four accounts, and races a removal with an acceptance. The script removes an admin who has sent 100,000, and by hand 500,000 took 10 of the 60 seconds allowed.

**The page**
- The keeper's screens are sent the right data, and every screen shows and prints what it should, and keeps up to date.
- A certificate fits one A4 sheet, with the longest names too.
- The chart's numbers stand apart, up to four digits, and "4 in 5" is clear of them, on a phone too.
- Every row of a table stays within reach as its list shrinks.

**Faults and old rooms**
- The room comes through crashes, races, lost replies and screens that are out of date.
- The old rooms in src/old_rooms.tests still open and work, and the upgrade for the wrong-clock fix frees just the rooms that are stuck.

## What a judge with a link could still infer
Anyone can open a certificate's link, so a grower shouldn't give one to a judge. It names no vase or batch, and doesn't change for anything that happens in a batch that's still running. But a judge could work out these:
- **That this grower has this flower tested.** If few growers bring it, that's a good guess at who grew the standing vases of it.
- **Which finished batches were theirs,** by matching the counts, the withdrawals and the date with vases that the judge remembers. They may then recognize the variety when it comes again.
- **Whose batch has just been completed.** If the line on later tests grows by a batch's vases as its last one leaves the round, that batch was almost surely this grower's and of this variety, and so may be the standing ones that were set up with it. If nothing changes, a later batch wasn't. If the link turns to "Not valid" just then, it probably was, though a revocation or a correction looks the same. The line leaves out running batches, so that a judge never learns this while the batch still has a vase to vote on.
- **That a running batch is doing badly.** The promise counts a running batch's finished vases, and limits a new certificate. So one for far fewer days than an earlier one, with the same batches behind it, hints that the vases which have just failed are this grower's.

## Reading the code
Start with src/vase.stet, src/promise.stet, src/recent.stet and src/certificate.stet, which are the arithmetic. src/crop.stet defines a *crop*, which is the code's word for one grower's variety.

src/state.stet has the tables, which are private to it and its parts. Of those parts, access.stet says who may see what, changes.stet makes each change, review.stet works out which certificates a change ends, and rules.stet guards them all. upgrade.stet is only for rooms from before the wrong-clock fix. terms.stet defines the words that the claims use, and results_proofs.stet and recent_proofs.stet those for a grower's figures. Most of the other files in src/ export what the screens in site/src/ call.

The tests are in src/*.tests, a subject to a file, and their shared steps are in helpers.tests, account_helpers.tests and certificate_helpers.tests. While you work on the page, `stet run --watch` serves it at http://127.0.0.1:8081 and swaps in each change.

The page uses Stet's look, data tables, dialogs, menus, toasts, tooltips and comboboxes. It leaves these:
- The round and the shelves are cards and not data tables, since a judge needs large buttons in a fixed order and the keeper a picture of the room.
- The list of withdrawn invitations isn't a toast, since on a phone that would cover the form for sending them again.
- There are no tabs, since each screen has an address, and no shortcuts, since judges work by touch.
- Stet has no part for charts here, so the one chart is plain markup.

## Putting it online
Stet's pages are experimental, and `stet doc KNOWN.pages` lists their known bugs.

For a hosting service, run `stet release --verify --target x86_64-linux-gnu` and then `stet deploy docker`, which adds a Dockerfile and out/backup. Ship everything in out/, and give it these settings. `stet doc DEPLOY BACKUPS` has the rest.
- HOST=0.0.0.0 serves other machines, and PORT is 8080 by default. HOSTS lists the names that people call it by, separated by commas, such as notes.example.com or a router's nas.lan or nas.fritz.box. The server refuses any other, apart from an address or a local name such as localhost.
- STET_BEHIND_PROXY=https says that a proxy in front of it handles TLS. With no proxy, as on a local network, set it to `none`. Passwords and cookies then travel unencrypted.
- DATA is the folder that it saves in, which has to be on a disk that lasts. After the first start, set DATA_THERE=1, so that it won't start empty if that disk is missing. Back it up with `out/backup --from FOLDER --to NEW_FOLDER`, and never with cp.
- ADMIN_EMAIL and ADMIN_PASSWORD add an admin, who keeps the room and gives roles. Any admin can demote or disable another. Use an address that's yours, since its mail can reset the password. If no admin can sign in, a new address adds another.
- SMTP is the mail relay's HOST:PORT, and SMTP_LOGIN is user:password@HOST if it needs a login. MAIL_FROM is the sender's address, and SITE_URL is where a mail's links lead. A certificate's link uses the address that its page was opened at, so growers should use one that buyers can reach.

### If the server's clock goes wrong
Put it right. If nothing was recorded while it was ahead, the room works again at once, or at midnight if the jump closed a day that already had a record. A jump of 30 days or more may sign people out, and one of a week may end their invitations' links.

**If a vote, a batch, a withdrawal or a closing was recorded while the clock was ahead, the room waits for that date, and no admin can undo it.** Restore a backup from before the jump (`stet doc BACKUPS`), which loses whatever was saved since. Certificates go by the room's day, so they may read "Not valid" until then. After a restore, the link of one that was issued since finds nothing, and one that was revoked since has to be revoked again.

### Upgrading an old room
Each of these matters only to a room that was saved before the change that it names.
- **The wrong-clock fix.** Before it, a clock that jumped ahead left the room waiting even if nothing had been recorded. The first start after the upgrade frees such a room from the next midnight on, so check the clock before you upgrade. In any other room, the day that it had reached counts as having a record.
- **The end of joining.** Growers could once create their own accounts, and those work like any other.
- **The bars on judging or keeping your own vases.** Someone who was already given a batch that they voted on keeps it. A keeper or an admin who already has a batch keeps their role, and can only be changed to a grower. Until then they can withdraw their own vases, but can't issue a certificate.
- **Certificates.** Take a backup before you upgrade, since a release from before certificates won't start on the newer data without `--force` (`stet doc STORE-MIGRATIONS.back`). Forcing it drops the certificates.
- **The daily limit on certificates.** A grower who already had more than 50 with one date keeps them.
- **The withdrawal of invitations when an admin is removed.** If an admin was removed before this was added, invitations that they sent may still work, so look over those under People.
