# Estimation Rounds

Estimation Rounds is a web app for a software team that's about to plan two weeks of work, and wants estimates that the loudest person hasn't swayed. Everyone sizes a task with a hidden card, and the cards are revealed together. The team then sees how much of its queue should fit in those two weeks.

## Try it
You need Stet, and Node 22.15 or later. Start the server in this folder, and wait until it prints "Open http://127.0.0.1:8081".

    stet run --watch

It needs no settings, and saves what you do in data/. You'll play two people, Ann and Bo.

1. Open http://127.0.0.1:8081, and press **Create an account**. Enter `ann@example.com`, the name `Ann` and the password `four green owls`, and press **Join**.
2. The server prints a code in your terminal, under "Your code to join", in place of mailing it. Enter that code, and press **Join** again.
3. Enter the team name `Owls` and a capacity of `20` points, leave the scale at Fibonacci, and press **Start the team**. Ann is now its facilitator.
4. Press **Invite your team**, and copy the invitation link.
5. Open that link in a private window, so that Ann stays signed in. Create an account in the same way for `bo@example.com`, with the name `Bo`, and press **Join the team**.
6. As Ann, press **Estimate**, type `Search` in the queue, and press **Add**. The task appears on both screens.
7. Press the card **3** as Ann, and the card **5** as Bo. Each of them sees that the other has played, but not which card.
8. As Ann, press **Reveal the cards**. Both screens say "Settled at 5", since the cards are within one step and the larger size stands. The queue says "5 of 20 points", and the row for Search says "Fits".

If Bo had played 13, the cards would have been far apart, and both of them would have been asked to explain before another round. Until a task settles, the queue shows the range of its revealed cards.

When enough tasks have a size, a facilitator presses **Plan a sprint…** to take the ones that fit. On the Sprints screen, the team marks them done and can download them, and a facilitator can pull in extras. Finishing a sprint sends what isn't done back to the queue. The finished sprints give the team's velocity, which helps it to choose its next capacity.

Being a facilitator only counts within one team. The site as a whole can also have admins and staff, who manage accounts at /people and are shown nothing of a team that they aren't in. NOTES.md has the rest of the rules.

## Limits
- A team's screens follow each other live, but an email address or a disabled account can take 2 seconds to show.
- Between two devices, the last press to arrive counts. So a card that was pressed offline can replace a newer one when its tab reconnects.
- Staff who are in a team can disable its facilitators, if their rank allows, and take over. Admins can demote or disable each other.
- A mailed invitation to the site outlasts the disabling of whoever sent it. It can be deleted at /people.
- A soft hyphen, joiner or direction mark counts as a rewording. The exception is the word joiner, U+2060, which is taken for a space that doesn't show.
- A late tick can land in a sprint that reuses a number.
- A list whose reply was lost can be queued twice.

## What's proved, and what's only tested
A proof covers every input, where a test only covers the ones that it tries. Each rule below says first what's proved of the server, and then what's only tested. "Where the proofs stop" has the gaps that they share.

### Cards
**Nobody sees another's card before the reveal.** The replies that show a task and the queue are the same whichever card someone else has face down. A card is only opened for its owner, by the reveal, or by the check on a reveal.

It's only tested that no other request gives a card away, that a card thrown away by a rewording stays secret, and that a shared screen hides its owner's.

**A card on an old wording never counts.** A card is saved as it was sent, and only in the round that it was sent for. It's accepted just when that round is a queued task's present one and still face down, and its sender plays in the team. A watcher can only take one back. New words begin a new round with no cards, and words that read the same aren't saved as new. A task is shown with its own round's wording, and its size comes from a reveal of that wording. A task's number is never reused.

It's only tested that the page sends back the round that it showed, that it stops a press after a rewording, and what an earlier round shows of its old wording. That the last press on a screen counts is also only tested, with slow, lost and repeated requests, double clicks and long outages.

**A task settles at the larger size when its cards are within one step.** This is proved for any revealed cards, and so is that the task then has that size.

It's only tested that the task's screen is sent those cards and that outcome.

**Cards can't be tampered with.** People play only their own card. Only a facilitator takes away someone else's, and only by rewording, revealing or removing the task, or by removing its player. Switching to or from watching changes no card, and someone who has left has none face down. Only a facilitator reveals. A reveal is of the round that they saw, has exactly the cards that were played, and never changes. It goes ahead without a player only if the facilitator's request names them.

It's only tested that the page names just the players whom it warned of.

**Both ends are heard before a revote.** Words whose cards were far apart get no new round, even by way of other words, until someone at each end has explained or been excused. Only those at the ends are asked. Nobody writes or replaces another person's explanation, and one is only removed with its task.

It's only tested that nobody is excused unless a facilitator asks for it.

### The queue and sprints
**What fits never exceeds the capacity.** It's proved exactly which queued tasks fit, that all of them are settled, and that their total is right and within the capacity. A new sprint has the tasks that the facilitator saw, and the team's capacity. Its tasks keep a size, and those that aren't extras stay within that capacity. Every task is in the queue or in one sprint, once.

The queue's order after a move or a put back is only tested, and so is the reply that shows an open sprint.

**A range is of real cards, and decides nothing.** A settled task has no range. For any other, it's the lowest and highest size in the latest round that was revealed with a size on the task's present words. With no such round there's no range. The total counts just those ranges, and is their exact sum. Adding ranges changes nothing else in the queue, and nothing but the queue's reply works one out.

How the page words a range and the total is only tested.

**Anyone in the team marks tasks done.** A mark is accepted just when its sender is in the team and the task is in that open sprint. It changes no other mark. A marked task can't leave its sprint, unless the team is deleted.

It's only tested that a new sprint, or one from an earlier release, starts with nothing done.

**An extra has to fit.** It's accepted just when a facilitator sends a queued task's present wording and size, the sprint is open and has under 200 tasks, and what isn't done would be within its capacity. It goes last. A sprint's extras are just the tasks that joined it after it was planned.

It's only tested which tasks are offered, what's on the table afterward, and that the page sends back what it showed.

**A finished sprint never changes.** Only a facilitator finishes one. Its record has just the tasks, titles, sizes, marks and extras that it had then, and stays that way unless the team is deleted. The tasks that weren't done go to the top of the queue, in order and with their sizes and rounds, and never take it past 200.

It's only tested that the record is shown correctly, and so that it's what the facilitator saw. The same goes for the totals in the list of sprints, for the record going with its team, and for which sprint the queue says carried a task over.

**The velocity counts only what was done, once.** It's the mean, rounded down, of the points recorded as done in the three highest-numbered finished sprints, or in as many as there are. A task that's done in one is in no other sprint or the queue, and is never recorded as done twice.

The press that makes it the capacity is only tested.

### Teams and accounts
**Only a facilitator runs a team.** Nobody else changes its settings, queue, tasks or sprints, promotes anyone, removes someone else, or replaces its link except by leaving. The exceptions are a sprint's marks, a takeover, and that staff can replace the link of a team that has someone disabled in it. A takeover is accepted just when its sender is in the team and all its facilitators are disabled, and it changes only their role. A request to delete a team is accepted just when a facilitator types a name that reads the same as its own. A team's scale never changes, and no task goes past the limit on rounds.

It's only tested that a team keeps a facilitator, and that its link is replaced when someone leaves, though both are also checked on every change. It's also only tested that the limit is 100 rounds, when the takeover is offered, and who is marked as disabled.

**Disabling someone ends their teams' links.** It replaces the link of each team that they're in, and changes no other team, and no member, card or other row. Enabling changes none. There's no other way to disable an account. That the new link differs from the old is checked on every call.

It's only tested that the disabled person's open screen isn't sent the new link, and that an upgrade changes no link.

**Only a team's people see it.** Anyone else who asks for its summary, people, queue, tasks, sprints or velocity is refused. The link is only in a facilitator's list of people, and joining takes the present link.

It's only tested that a reply about one team has nothing of another's, that a refusal gives nothing away, that each person's list of teams is right, and that no other request shows a team or lets someone in.

**Within a team, only facilitators see addresses.** For the Team screen, a facilitator gets the addresses of just that team's people, a member gets none, and anyone else is refused. The site's staff see every account's address at /people.

It's only tested that no other reply to a member depends on an address.

**Only the listed domains can create an account.** A code to join is only sent or accepted for an address that has just passed the JOIN_DOMAINS check, and there's no other way to sign yourself up.

It's only tested which addresses pass that check, how the setting is read, and that staff can invite any address.

### Where the proofs stop
- Nothing about the page is proved. Its figures and lists are read back in tests, which also cover stale screens, races, lost replies and crashes.
- Which words read the same is only tested, and so are each scale's points and labels.
- The queue's sizes, what fits and the addresses are proved where they're worked out. That the reply passes them on unchanged, for the person who asked, is only tested.
- That a fair request works is only tested, by scenes, and by comparing random meetings with a plain model of the rules in src/model.tests. Where a rule above says "accepted just when", the request's own checks are proved to let it through, but not all the checks that then run before it's saved.
- The proofs start from an empty server, and follow every change. On data from an earlier release, the server checks at startup each task's place, each sprint's fit and record, and each reveal's wording. It doesn't look for stray cards or explanations, or for a split that an earlier release let the team vote on again. Such a vote stands, but the split has to be heard before a further one.
- The proofs say nothing of a request that panics, or of how long a reply takes. They rely on Stet's libraries for who is signed in and how rows are saved. Whoever can read the server's data folder can read face-down cards.

## Putting it online
Stet's support for web pages is still experimental.

**A public server needs JOIN_DOMAINS.** There are no quotas, so an account is trusted not to flood the server. Without that setting, any stranger can create one.

A release from before sprints could be finished won't start on this one's data, so take a backup before you upgrade. An upgrade changes no invitation link, so someone who was disabled under an earlier release may still have one that works. To end it, enable and disable them again.

For a hosting service, run `stet release --verify --target x86_64-linux-gnu` and then `stet deploy docker`, which adds a Dockerfile and out/backup, and says what to do with them. Ship everything in out/, and give it these settings.
- HOST=0.0.0.0 serves other machines, and PORT is 8080 by default. HOSTS lists the names that people call it by, separated by commas, such as notes.example.com or a router's nas.lan or nas.fritz.box. The server refuses any other, apart from an address or a local name such as localhost.
- STET_BEHIND_PROXY=https says that a proxy in front of it handles TLS. With no proxy, as on a local network, set it to `none`. Passwords and cookies then travel unencrypted.
- DATA is the folder that it saves in, which has to be on a disk that lasts. After the first start, set DATA_THERE=1, so that it won't start empty if that disk is missing. Back it up with `out/backup --from FOLDER --to NEW_FOLDER`, and never with cp.
- ADMIN_EMAIL and ADMIN_PASSWORD add an admin. Use an address that's yours, since its mail can reset the password. If no admin can sign in, a new address adds another.
- JOIN_DOMAINS lists the email domains whose people may create their own account, separated by commas, as in `example.com, example.org`. Case is ignored, and a subdomain doesn't match. If a domain has accents, list its xn-- form too, which some browsers send. Staff can still invite any address, and existing accounts carry on. If it's unset or empty, anyone may join. The server doesn't start if an entry is blank or has an @ in it, and a value of only spaces counts as a blank entry.
- SMTP is the mail relay's HOST:PORT, and SMTP_LOGIN is user:password@HOST if it needs a login. MAIL_FROM is the sender's address, and SITE_URL is where a mail's links lead. A built server starts without these, but nobody can create an account until SMTP is set. To try one on your own machine, SMTP=log prints the mail.

## Working on it

    stet test --scripts    # runs the tests, some of them in Chromium
    stet prove             # proves the claims
    stet accept            # records a saved type, after you've changed it

The server is in src/, the page is in site/src/, and share/ has what both use.
- share/ has the scales, the settling rule, the capacity rule and the sums of a sprint's points, as plain functions.
- src/rows.stet is what's saved. src/state.stet and src/rules.stet have what every change must obey, with src/places.stet for where a task may be.
- src/access.stet says who may do what, and src/join_domains.stet says who may create an account.
- src/face_down.stet is the only way to a face-down card, and src/privacy.stet proves that the queries hide them.
- src/words.stet says which texts read the same, src/links.stet replaces invitation links, and src/standings.stet reads a sprint's tasks. src/ranges.stet reads a task's range from its reveals each time that the queue is shown, so no range is saved.
- src/routes.stet lists the files whose exports the page calls.
- The page's main screen is site/src/room_screen.stet. Beside it, hand.stet has the cards to press, picks.stet sends them, rereading.stet stops a press after a rewording, sharing.stet hides a card on a shared screen, and kept_card.stet shows a watcher's.
- The tests are in src/, in a file for each subject, and src/crew.tests has the helpers that they share. src/before_finishing/ is a small data folder that an earlier release wrote, for src/older_data.tests.

The page uses Stet's look, icons, avatars, dialogs, menus and toasts, extra/sortable for the queue, and extra/data_table for a sprint and the list of sprints. It leaves out widgets/combobox for picking an extra, since each choice shows its whole wording and has its own check that it hasn't changed, widgets/shortcuts, since digit keys can't name cards such as 13 or XL, and widgets/tooltips, since nearly every control has its label on it.
