# Reviews

## 2027-01-09, at 6a9e83c

### Bugs, worst first

**1. One grower can stop the whole room by issuing many certificates.** It takes a script, so it's a danger from a hostile or automated grower, and not from ordinary use.
- **Input.** Gerda's batch 1 has ten Avalanche roses that lived 6 days. Her batch 2 has ten that were last kept on day 2, and are still standing. Aart has 960 vases standing. Gerda calls `certificates.issue` 99,000 times for 6 days, and each call is accepted (60,000 took 31 s). A judge then votes to discard all of batch 2, and the keeper closes the day.
- **Right answer.** The day closes, her certificates end, and the panel votes again tomorrow. NOTES.md says that a day closes by itself at midnight, and nothing that a grower may do should halt everyone else's tests. Refusing some of her certificates would be right too.
- **What it did.** The closing was refused after 10 s with 422, "this needs more CPU time than a request's limit of 10000 ms: nothing was saved". Once that day had passed, the closing at midnight failed again and again ("it took too long, so it wasn't saved"). Every vote, new batch, withdrawal and closing that I tried got the same 422, and signing in took 10 s. Restarting the server didn't help, and nor did disabling Gerda.
- **Smaller sizes.** With 480 of Aart's vases standing, that closing took 0.03 s for 200 certificates, 0.2 s for 2,000, 1.8 s for 20,000 and 5 s for 60,000.
- **How it was run.** These are tmp/main's replies and times. The earlier days' data, and the 99,000 certificates, were entered through a scratch build whose only change was a faster calendar.

**2. On a phone, the chart's counts run together once a variety has 100 finished vases.**
- **Input.** Five batches of 20 Avalanche roses each lived 11 days. Gerda opens her report on a screen 390 pixels wide, in Chromium.
- **Right answer.** Each bar's count can be read apart from the next. The owner asked the same for "4 in 5" on this chart, at this width.
- **What it did.** The counts form one string of digits, "100100100100…". With 170 vases it reads "170170170170170169168167163161160".

### For the owner to decide
I tried each of these. They follow NOTES.md or README.md, but could hurt someone.
- **One standing vase hides a bad later batch from buyers.** After a 6-day certificate, 23 of a batch's 24 vases lived 2 days, and the last got no more votes. Three weeks on, Gerda's promise was 2 days, but the link still read "Valid" and "No later results yet." The ticket says "as results come in". This is the open question in NOTES.md.
- **A bad batch with a lower number never shows on a link.** Batch 1 was still running when a 3-day certificate was issued on batch 2. All 24 of its vases then ended with a life of 0, which made the promise 0 days. The link still read "Valid" and "No later results yet."
- **A certificate can stay valid beside a line that contradicts it.** A weak batch of 24 was completed after a strong batch of ten with a higher number. The link read "Valid" and "In later tests, 11 of 34 finished vases reached 6 days."
- **A judge who has a link can learn who grew a vase.** When a batch's only vase left the round, the line went from no vases to one. The five that were set up with it were still standing, and were Gerda's too.
- **One vote under a wrong clock stops the room, and spoils a life.** With the clock a year ahead, one judge kept one vase. Once it was put right, votes were refused for a year, a good certificate read "Not valid", and the vase was later credited with 365 days. Only a backup undoes it.
- **While the clock is far ahead, a certificate has no Revoke button,** since it looks expired. It's valid again once the clock is put right.
- **Someone who knows the growers can be invited as a judge.** That worked for admin+x@example.com, whose mail often reaches admin@example.com. It also worked for the same address as an invited grower, once their batch had been moved and their invitation withdrawn.
- **A keeper who had a batch before that was forbidden can withdraw their own vases,** with no second person. Kees could, in src/earlier_release.journal.

### What else I tried, with no bug found
- On the built server: a visitor, a judge and another grower on ten private routes and four private screens, a repeated request, and extreme days and page numbers. Five judges voted as the day was closed, and the server was then killed. The vases that I checked had just the votes that were accepted.
- Variety names with accents, soft hyphens, curly apostrophes, markup and line breaks. A link's code isn't in the log, and its page isn't cached. With dark mode asked for, it prints as one light sheet.
- On the page: voting offline, a keeper demoted with a batch open, a label corrected under an open form, a batch moved under the form for a certificate, and a link left open past its last day in another time zone.
- I read the server's code, its claims and every screen. I didn't try restoring a backup, or real mail.

## 2027-01-09, second review, at 8f74c04

This one looked where the first didn't. The code hasn't changed since, so its two bugs still stand. I found no wrong figure, leak or loss of saved data.

### Bugs

**1. A report can hide some of its vases, with no way to page to them.** It's minor, since the figures stay right and a reload brings the rows back.
- **Input.** A grower has three batches of ten vases of one variety. They open its report, and choose 10 rows per page under "Every vase". While it's open, the keeper corrects one of the batches to another variety.
- **Right answer.** The table lists all 20 vases that are left, or ten with a way to the rest. It's headed "Every vase", and is what a grower checks a promise against.
- **What it did.** It listed ten vases. The page buttons, the row count and "Rows per page" had all gone, so nothing said that there were more.

### For the owner to decide
I tried each of these. No rule forbids them, but they could hurt someone.
- **A minute without a connection undoes a judge's votes.** Twelve that were cast offline showed as cast, and 65 s later all had been taken back. They weren't sent once the connection returned. Each left a notice, and together those covered half of a phone's screen. A judge in a room with poor coverage has to do those vases again.
- **A slip in a correction ends certificates for good, with no warning.** Changing a batch's variety from "Zed" to "Zedd" and straight back ended all five that rested on it. That follows NOTES.md, but the form says only that the batch's results will move.
- **A misspelled name can't be mended once its invitation is accepted.** No screen changes a name, and inviting "Gedra" again as "Gerda" was refused. A grower's certificates carry that name.
- **The keeper isn't told when an invitation can't be delivered.** The relay refused one with 550, and the page said "The invitation is on its way." and listed it as "Invited". Only the server's log told of it.
- **Disabling an admin leaves their invitations working.** Kees invited a second address as an admin, and was then disabled. The link still worked, and made him an admin again. Whoever removes an admin has to look under People for those.

### What else I tried, with no bug found
- **Two and a half years of use:** 201 growers, 6,552 batches, 37,440 vases and about two million votes. tmp/main started in a second, and no call that I timed took over 0.1 s. A report on 9,243 finished vases opened in about a second, and its promise and chart matched my own count from its vases. It words that as "8192 of 9,243", with a comma in just one number. I entered the earlier days through a scratch build with a faster calendar and a route for voting in bulk.
- **Mail, through a relay on loopback:** a refused, a deferred and a hanging message among good ones, odd addresses, a link used twice, and the link of someone who'd been disabled.
- **Accounts:** a keeper inviting an existing member or an invited admin again, and restarts with ADMIN_EMAIL set to a grower, a judge, an invited judge and a disabled former admin. None gained a role.
- **The store:** a journal that was cut short, altered, emptied or missing stopped the server with a clear message. A second server on the same folder waited, and a folder behind a link worked. Data from the release at 8d11413 upgraded with its open day's votes, and that release then refused it.
- **A shared tablet, in Chromium:** Back after a keeper signs out and a judge signs in, signing out with votes unsent, and a change of judge in another tab. No vote went in under the wrong name, and no screen showed a judge a grower.
- **Forms and screens:** a grower typed but not picked, a variety that begins like a known one, a reload halfway through a form, the most days changing under the form for a certificate, sorting a report's tables, the keeper's screens on a phone with long names, and printing vase cards in dark mode and with a notice showing.
- **Not tried:** out/backup, since `stet deploy` needs a tool that this machine lacks, and mail over TLS. `stet release --verify` passed, but said that it lacked the tool to verify.
