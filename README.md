# Days in the Vase

A web app for a flower auction's test room. The keeper sets up numbered vases from growers' batches, and each day a panel votes, blind, to keep or discard each one. For each variety, a grower gets a lifespan that they can promise: the longest that at least four in five of their finished vases reached. NOTES.md has the rules, and the questions that the brief left open.

    ADMIN_EMAIL=you@example.com ADMIN_PASSWORD=a-long-password stet run --watch

That serves it at http://127.0.0.1:8081, and needs Node 22.15 or later. Sign in as that admin, invite a judge and a grower under People, and set up a batch. `stet run` prints the invitations in place of mailing them. `stet test` runs the tests, and `stet prove` the proofs.

## What's proved
- **Verdicts and lives.** A day's verdict is discard just when more than half of its voters chose that, and keep just when more than half kept the vase. A vase's life runs through its last keep verdict, and never through the day that ended it. Telling the date in Amsterdam, and counting the days since a vase was set up, are only tested.
- **Promises.** From a list of lives, the promise is the longest that at least four in five of them reached. Gathering one grower's finished vases of one variety into that list is only tested.
- **No mutation or job can break these rules** (src/rules.stet):
  - Only a judge changes a vote. It's their own, on a standing vase, and for a day that's neither closed nor past.
  - A closed day is never reopened, and only a keeper closes one early.
  - Closing a day adds its votes to the record of every standing vase, and nothing else writes a verdict. Finding one vase's votes for that day is only tested.
  - A vase that has ended or been withdrawn never changes. One that has a vote today or a verdict on record is never deleted, and no vase's number is used again.
  - Only a keeper changes a batch or withdraws a vase, and nobody who has had a batch votes. That former keepers are kept off the panel too is only tested.
- **Blind judging.** A judge's round is the same whoever grew a batch, whatever its variety and lot, and whatever another judge has voted (src/blindness.stet).
- **Access to results.** The right to a grower's results is given to just that grower and the keepers, and it only fetches that grower's batches and vases.

The proofs take the store's and the sign-in library's word for how they work.

## What's only tested
- That no other route gives a judge or a grower anything that's hidden from them. The tests play scenes twice with a different secret, and compare every reply.
- That a vote is saved as it was cast, and that a day closes by itself at midnight in Amsterdam.
- Crashes, races, lost replies and screens that are out of date.
- Accounts, and everything that the page shows. Nothing about the page is proved.

The app can't stop a judge from recognizing the flowers, or someone who has a second email address from being invited under it.

## Reading the code
Start with src/vase.stet and src/promise.stet, which are the arithmetic. src/state.stet has the tables, which are private to it and its parts: access.stet says who may see what, changes.stet makes each change, and rules.stet guards them all. The other files in src/ export what the screens in site/src/ call.

The page uses Stet's look, data tables, dialogs, menus, toasts, tooltips and comboboxes. It leaves these:
- The round and the shelves are cards and not data tables, since a judge needs large buttons in a fixed order and the keeper a picture of the room.
- There are no tabs, since each screen has an address, and no shortcuts, since judges work by touch.
- Stet has no part for charts here, so the one chart is plain markup.

## Putting it online
Stet's pages are experimental, and `stet doc KNOWN.pages` lists their known bugs.

For a hosting service, run `stet release --verify --target x86_64-linux-gnu` and then `stet deploy docker`, which adds a Dockerfile and out/backup. Ship everything in out/, and give it these settings. `stet doc DEPLOY BACKUPS` has the rest.
- HOST=0.0.0.0 serves other machines, and PORT is 8080 by default. HOSTS lists the names that people call it by, separated by commas, such as notes.example.com or a router's nas.lan or nas.fritz.box. The server refuses any other, apart from an address or a local name such as localhost.
- STET_BEHIND_PROXY=https says that a proxy in front of it handles TLS. With no proxy, as on a local network, set it to `none`. Passwords and cookies then travel unencrypted.
- DATA is the folder that it saves in, which has to be on a disk that lasts. After the first start, set DATA_THERE=1, so that it won't start empty if that disk is missing. Back it up with `out/backup --from FOLDER --to NEW_FOLDER`, and never with cp.
- ADMIN_EMAIL and ADMIN_PASSWORD add an admin, who keeps the room and gives roles. Any admin can demote or disable another. Use an address that's yours, since its mail can reset the password. If no admin can sign in, a new address adds another.
- SMTP is the mail relay's HOST:PORT, and SMTP_LOGIN is user:password@HOST if it needs a login. MAIL_FROM is the sender's address, and SITE_URL is where a mail's links lead.
