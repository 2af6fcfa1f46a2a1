# Estimation Rounds

A web app in which a team sizes its tasks with hidden cards. A facilitator queues tasks, and everyone plays a size or says that they're unsure. The reveal either settles the size, or asks the highest and lowest voters to explain before another round. The queue shows which settled tasks fit the team's capacity, and those can be planned as a sprint and downloaded. A task that has no size yet shows the range of its revealed cards, and the queue adds those up. The team marks a sprint's tasks done, and a facilitator can pull in extras. Finishing a sprint records it and carries the rest back to the queue, and the finished sprints give the team's velocity. A team's screens follow each other live, though an address or a disabled account can take 2 seconds to show. NOTES.md has the rules.

    stet run --watch       # serves it at http://127.0.0.1:8081, and needs Node 22.15 or later
    stet test --scripts    # runs the tests, some of them in Chromium
    stet prove             # proves the claims

It needs no settings. Create an account, with the code that `stet run` prints in place of mailing it. Then start a team, and send the others the link from its Team screen.

Roles belong to each team. Apart from that, a site can have admins and staff, who manage accounts at /people and are shown nothing of a team that they aren't in. Disabling an account replaces the link of each of its teams. Admins can demote or disable each other.

## Limits
- Between two devices, the last press to arrive counts. So a card that was pressed offline can replace a newer one when its tab reconnects.
- Staff who are in a team can disable its facilitators and take over.
- Invitations outlast the disabling of whoever sent them. Those are the mailed invitations to the site, which can be deleted at /people.
- A soft hyphen, joiner or direction mark counts as a rewording. The exception is the word joiner, U+2060, which is taken for a space that doesn't show.
- A late tick can land in a sprint that reuses a number.
- A list whose reply was lost can be queued twice.

## What's proved, and what's only tested
The proofs are about the server. The gaps that several rules share are listed once, under the table.

| Rule | Proved | Only tested |
|-|-|-|
| Nobody sees another's card before the reveal | The replies that show a task and the queue are the same whichever card someone else has face down. A card is only opened for its owner, by the reveal, or by the check on a reveal | That no other request gives a card away, that a card thrown away by a rewording stays secret, and that a shared screen hides its owner's |
| A card on an old wording never counts | A card is saved only in the round that it was sent for. It's accepted just when that round is a queued task's present one and still face down, and its sender plays in the team. A watcher can only take one back. New words begin a new round with no cards, and words that read the same aren't saved as new. A task is shown with its own round's wording, and its size comes from a reveal of that wording. A task's number is never reused | That the page sends back the round that it showed, that it stops a press after a rewording, and what an earlier round shows of its old wording |
| The last press on a screen counts | Only that the server saves a card as it was sent | That the page sends its presses in order, takes a double click as one, and shows the latest pick. The tests use slow, lost and repeated requests, and long outages |
| A task settles at the larger size when its cards are within one step | For any revealed cards, whether they settle and at which size, and that the task then has that size | That the task's screen is sent those cards and that outcome |
| Cards can't be tampered with | People play only their own card. Only a facilitator takes away someone else's, and only by rewording, revealing or removing the task, or by removing its player. Switching to or from watching changes no card, and someone who has left has none face down. Only a facilitator reveals. A reveal is of the round that they saw, has exactly the cards that were played, and never changes. It goes ahead without a player only if the facilitator's request names them | That the page names just the players whom it warned of |
| Both ends are heard before a revote | Words whose cards were far apart get no new round, even by way of other words, until someone at each end has explained or been excused. Only those at the ends are asked. Nobody writes or replaces another person's explanation, and one is only removed with its task | That nobody is excused unless a facilitator asks for it |
| What fits never exceeds the capacity | Exactly which queued tasks fit, that all of them are settled, and that their total is right and within the capacity. A new sprint has the tasks that the facilitator saw, and the team's capacity. Its tasks keep a size, and those that aren't extras stay within that capacity. Every task is in the queue or in one sprint, once | The queue's order after a move or a put back, and the reply that shows an open sprint |
| A range is of real cards, and decides nothing | A settled task has no range. For any other, it's the lowest and highest size in the latest round that was revealed with a size on the task's present words. With no such round there's no range. The total counts just those ranges, and is their exact sum. Adding ranges changes nothing else in the queue, and nothing but the queue's reply works one out | How the page words a range and the total |
| Anyone in the team marks tasks done | A mark is accepted just when its sender is in the team and the task is in that open sprint. It changes no other mark. A marked task can't leave its sprint, unless the team is deleted | That a new sprint, or one from an earlier release, starts with nothing done |
| An extra has to fit | It's accepted just when a facilitator sends a queued task's present wording and size, the sprint is open and has under 200 tasks, and what isn't done would be within its capacity. It goes last. A sprint's extras are just the tasks that joined it after it was planned | Which tasks are offered, what's on the table afterward, and that the page sends back what it showed |
| A finished sprint never changes | Only a facilitator finishes one. Its record has just the tasks, titles, sizes, marks and extras that it had then, and stays that way unless the team is deleted. The tasks that weren't done go to the top of the queue, in order and with their sizes and rounds, and never take it past 200 | That the record is shown correctly, and so that it's what the facilitator saw. Also the totals in the list of sprints, that the record goes with its team, and which sprint the queue says carried a task over |
| The velocity counts only what was done, once | It's the mean, rounded down, of the points recorded as done in the three highest-numbered finished sprints, or in as many as there are. A task that's done in one is in no other sprint or the queue, and is never recorded as done twice | The press that makes it the capacity |
| Only a facilitator runs a team | Nobody else changes its settings, queue, tasks or sprints, promotes anyone, removes someone else, or replaces its link except by leaving. The exceptions are a sprint's marks, a takeover, and that staff can replace the link of a team that has someone disabled in it. A takeover is accepted just when its sender is in the team and all its facilitators are disabled, and it changes only their role. A request to delete a team is accepted just when a facilitator types a name that reads the same as its own. A team's scale never changes, and no task goes past the limit on rounds | That a team keeps a facilitator, and that its link is replaced when someone leaves, though both are also checked on every change. That the limit is 100 rounds, when the takeover is offered, and who is marked as disabled |
| Disabling someone ends their teams' links | It replaces the link of each team that they're in, and changes no other team, and no member, card or other row. Enabling changes none. There's no other way to disable an account. That the new link differs from the old is checked on every call | That a fair request works, that the disabled person's open screen isn't sent the new link, and that an upgrade changes no link |
| Only a team's people see it | Anyone else who asks for its summary, people, queue, tasks, sprints or velocity is refused. The link is only in a facilitator's list of people, and joining takes the present link | That a reply about one team has nothing of another's, and that a refusal gives nothing away. Each person's list of teams, and that no other request shows a team or lets someone in |
| Within a team, only facilitators see addresses | For the Team screen, a facilitator gets the addresses of just that team's people, a member gets none, and anyone else is refused. The site's staff see every account's address at /people | That no other reply to a member depends on an address |
| Only the listed domains can create an account | A code to join is only sent or accepted for an address that has just passed the JOIN_DOMAINS check, and there's no other way to sign yourself up | Which addresses pass that check, how the setting is read, and that staff can invite any address |

Where the proofs stop:
- **The page.** Nothing about it is proved. Its figures and lists are read back in tests, which also cover stale screens, races, lost replies and crashes.
- **Words and points.** Which words read the same, and each scale's points and labels, are only tested.
- **The last step into a reply.** The queue's sizes, what fits and the addresses are proved where they're worked out. That the reply passes them on unchanged, for the person who asked, is only tested.
- **That a fair request works.** This is only tested, by comparing random meetings with a plain model of the rules in src/model.tests. Where the table says "accepted just when", the request's own checks are proved to let it through, but not all the checks that then run before it's saved.
- **Data from an earlier release.** The proofs start from an empty server, and follow every change. On older data, the server checks at startup each task's place, each sprint's fit and record, and each reveal's wording. It doesn't look for stray cards or explanations, or for a split that an earlier release let the team vote on again. Such a vote stands, but the split has to be heard before a further one.
- **What's taken on trust.** The proofs say nothing of a request that panics, or of how long a reply takes. They rely on Stet's libraries for who is signed in and how rows are saved. Whoever can read the server's data folder can read face-down cards.

## Finding your way
- share/ has the scales, the settling rule and the capacity rule, as plain functions.
- src/rows.stet is what's saved. src/state.stet and src/rules.stet have what every change must obey, with src/places.stet for where a task may be. src/access.stet says who may do what, and src/join_domains.stet who may create an account.
- src/ranges.stet reads a task's range from its reveals each time that the queue is shown, so no range is saved.
- src/face_down.stet is the only way to a face-down card, and src/privacy.stet proves that the queries hide them. The other files in src/ export what the page calls.
- src/before_finishing/ is a small data folder that an earlier release wrote, for src/older_data.tests.
- site/src/ is the page. Its main screen is room_screen.stet, and hand.stet sends the presses of cards.

The page uses Stet's look, icons, avatars, dialogs, menus and toasts, extra/sortable for the queue, and extra/data_table for a sprint and the list of sprints. It leaves out widgets/combobox for picking an extra, since each choice shows its whole wording and has its own check that it hasn't changed, widgets/shortcuts, since digit keys can't name cards such as 13 or XL, and widgets/tooltips, since nearly every control has its label on it.

## Putting it online
Stet's pages are experimental, and `stet doc KNOWN.pages` lists their known bugs.

**A public server needs JOIN_DOMAINS.** There are no quotas, so an account is trusted not to flood the server. Without that setting, any stranger can create one.

A release from before sprints could be finished won't start on this one's data, so take a backup before you upgrade. An upgrade changes no invitation link, so someone who was disabled under an earlier release may still have one that works. To end it, enable and disable them again.

After a saved type changes, run `stet accept`. For a hosting service, run `stet release --verify --target x86_64-linux-gnu` and then `stet deploy docker`, which adds a Dockerfile and out/backup. Ship everything in out/, and give it these settings. `stet doc DEPLOY BACKUPS` has the rest.
- HOST=0.0.0.0 serves other machines, and PORT is 8080 by default. HOSTS lists the names that people call it by, separated by commas, such as notes.example.com or a router's nas.lan or nas.fritz.box. The server refuses any other, apart from an address or a local name such as localhost.
- STET_BEHIND_PROXY=https says that a proxy in front of it handles TLS. With no proxy, as on a local network, set it to `none`. Passwords and cookies then travel unencrypted.
- DATA is the folder that it saves in, which has to be on a disk that lasts. After the first start, set DATA_THERE=1, so that it won't start empty if that disk is missing. Back it up with `out/backup --from FOLDER --to NEW_FOLDER`, and never with cp.
- ADMIN_EMAIL and ADMIN_PASSWORD add an admin. Use an address that's yours, since its mail can reset the password. If no admin can sign in, a new address adds another.
- JOIN_DOMAINS lists the email domains whose people may create their own account, separated by commas, as in `example.com, example.org`. Case is ignored, and a subdomain doesn't match. If a domain has accents, list its xn-- form too, which some browsers send. Staff can still invite any address, and existing accounts carry on. If it's unset or empty, anyone may join. The server doesn't start if an entry is blank or has an @ in it, and a value of only spaces counts as a blank entry.
- SMTP is the mail relay's HOST:PORT, and SMTP_LOGIN is user:password@HOST if it needs a login. MAIL_FROM is the sender's address, and SITE_URL is where a mail's links lead. A built server starts without these, but nobody can create an account until SMTP is set. To try one on your own machine, SMTP=log prints the mail.
