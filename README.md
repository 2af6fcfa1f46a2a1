# Estimation Rounds

A web app in which a team sizes its tasks with hidden cards. A facilitator queues tasks, and everyone plays a size or says that they're unsure. The reveal either settles the size, or asks the highest and lowest voters to explain before another round. The queue shows which settled tasks fit the team's capacity, and those can be planned as a sprint and downloaded. A task that has no size yet shows the range of its revealed cards, and the queue adds those up. The team marks a sprint's tasks done, and a facilitator can pull in extras. Finishing a sprint records it and carries the rest back to the queue, and the finished sprints give the team's velocity. A team's screens follow each other live, though an address or a disabled account can take 2 seconds to show. NOTES.md has the rules, and the questions that the brief left open.

    stet run --watch       # serves it at http://127.0.0.1:8081, and needs Node 22.15 or later
    stet test --scripts    # runs the tests, some of them in Chromium
    stet prove             # proves the claims

It needs no settings. Create an account, with the code that `stet run` prints in place of mailing it. Then start a team, and send the others the link from its Team screen.

Roles belong to each team. Apart from that, a site can have admins and staff, who manage accounts at /people and get no access to teams. Admins can demote or disable each other.

## What's proved, and what's only tested
| Rule | Proved | Only tested |
|-|-|-|
| Nobody sees another's card before the reveal | The queries that show a task and the queue give the same answer or refusal whichever card someone else has face down. The compiler also checks that only one module holds such cards, and that one is only opened for its owner, by the reveal, or by the rules | That no other reply depends on the card, that one that a rewording threw away stays secret, and that a shared screen hides its owner's. That module could still compare two of one person's cards, and an export beside the reveal could try it on a copy of the data |
| A card on an old wording never counts | A card is saved only in the round that it was sent for. It's accepted just when that's a queued task's present round, still face down, and its sender plays in the team. A watcher can only take one back. New wording begins a new round and leaves no card behind, words that read the same are never saved as new, and a task's number is never reused. A task is sent with its own round and wording, and its size comes from a reveal of that wording | Which words read the same, and that the page sends back the round that it showed |
| A task settles at the larger size when its cards are within one step | For any revealed cards, both when they settle and at which size, and that the queue gives each task that size | The cards and the verdict in the reply that shows a task |
| Cards can't be tampered with | For every mutation, people play only their own card. Someone else's is only taken away by a facilitator, along with a rewording, a reveal, the task's removal, or its player's being removed. A switch to or from watching changes no card, and nobody who has left has a face-down one. Only a facilitator reveals, and a reveal has exactly the cards that were played, and never changes. It's of the round that they saw, and only leaves out players whom their request names | That the page names just those whom it warned of |
| Both ends are heard before a revote | No mutation gives a task another round on words that were split, even by way of other words, until someone at each end has explained or been excused. Just those at the ends are asked. Nobody writes in another's name or replaces what they wrote, and an explanation is only removed with its task | Which words read the same, and that nobody is excused unless a facilitator asks for it |
| What fits never exceeds the capacity | Exactly which of the queue's tasks are said to fit, that all are settled, and that their total is right and within the capacity. A new sprint has the tasks that the facilitator saw, and its team's capacity. Its tasks stay sized, and those that aren't extras stay within that. Every task is in the queue or one sprint, once | Each scale's points, the order after a move or a put back, and the reply that shows an open sprint |
| A range is of real cards, and decides nothing | A settled task is sent with no range. Any other has the lowest and highest size of its latest revealed round that had one on its present words, or none if there's no such round. The total is exactly the number of those ranges and the sums of their ends' points. Adding them changes nothing else in the queue's reply, and the compiler checks that only that query works one out | Which words read the same, each scale's points and labels, and how the page words a range and the total |
| Anyone in the team marks tasks done | A mark is accepted just when its sender is in the team and the task is in that open sprint, and it changes no other mark. No mutation takes a marked task out of its sprint, except by deleting the team | That a new or older sprint starts with nothing done |
| An extra has to fit | It's accepted just when a facilitator sends a queued task's present wording and size, the sprint is open and has under 200 tasks, and what isn't done would be within its capacity. It goes last. A sprint's extras are just the tasks that joined it after it was planned | Which tasks are offered, what's on the table afterward, and that the page sends back what it showed |
| A finished sprint never changes | Only a facilitator finishes one. Its record has just the tasks, titles, sizes, marks and extras that it had then, and neither changes or goes unless the team is deleted. The tasks that weren't done go to the top of the queue, in order and with their sizes and rounds, and never take it past 200 | The step from a record to the rows on the screen, which both the reply and the check on what the facilitator saw go through. Also the totals in the list, that the record goes with its team, and which sprint the queue names |
| The velocity counts only what was done, once | It's the mean, rounded down, of the points recorded as done in the three highest-numbered finished sprints, or in as many as there are. A task that's done in one is in no other sprint or the queue, and is never recorded as done twice | The press that makes it the capacity |
| Only a facilitator runs a team | No mutation lets anyone else change its settings, queue, tasks or sprints, promote anyone or remove someone else, or replace its link except by leaving. The exceptions are a sprint's marks, and a takeover. That's accepted just when its sender is in the team and all its facilitators are disabled, and it changes nothing in any team but their role. A team's scale never changes, and no task is taken past 100 rounds | That a team keeps a facilitator, and that its link is replaced when someone leaves. Both are also checked on every change. When the takeover is offered, and who is marked as disabled |
| Only a team's people see it | Its summary, people, queue, tasks, sprints and velocity are refused to anyone else. Only a facilitator's list of people has the link, and accepting an invitation takes the present link | That a refusal gives nothing away, each person's list of teams, and that no other export shows a team or lets someone in |
| Only a team's facilitators see its addresses | The function behind the Team screen's query gives a facilitator the address of each of the team's people and no other, gives a member none, and refuses anyone else | That the query passes it the caller, and that no other reply to a member depends on an address |
| Only the listed domains can join | The export that creates accounts only queues a code, or accepts one, for an address that has just passed the JOIN_DOMAINS check. No other export uses that sign-up | Which addresses pass that check, how the setting is read, and that an invitation gets round it |

Where the proofs stop:
- Apart from playing a card, marking a task, pulling one in and taking over, that a fair request is accepted is only tested. src/model.tests compares random meetings with a plain model of the rules.
- Some facts are about all the rows. They're proved of a new server, and to stay true through every mutation. A release that starts on older data checks each task's place, each sprint's fit and record, and each reveal's wording. It doesn't look for stray cards or explanations, or for a split that an earlier release let the team vote on again. Such a vote stands, but the split has to be heard before a further one.
- Nothing about the page is proved. Its figures and lists are read back in tests, which also cover stale screens, races, lost replies and crashes.
- The proofs say nothing of a call that panics, or of how long a reply takes. They take the word of Stet's libraries for who is signed in and how rows are saved. Whoever can read the server's data folder can read face-down cards.

## Finding your way
- share/ has the scales, the settling rule and the capacity rule, as plain functions.
- src/rows.stet is what's saved. src/state.stet and src/rules.stet have what every change must obey, with src/places.stet for where a task may be. src/access.stet says who may do what, and src/join_domains.stet who may create an account.
- src/ranges.stet reads a task's range from its reveals each time that the queue is shown, so no range is saved.
- src/face_down.stet is the only way to a face-down card, and src/privacy.stet proves that the queries hide them. The other files in src/ export what the page calls.
- src/before_finishing/ is a small data folder that an earlier release wrote, for src/older_data.tests.
- site/src/ is the page. Its main screen is room_screen.stet.

The page uses Stet's look, icons, avatars, dialogs, menus and toasts, extra/sortable for the queue, and extra/data_table for a sprint and the list of sprints. It leaves out widgets/combobox for picking an extra, since each choice shows its whole wording and has its own check that it hasn't changed, widgets/shortcuts, since digit keys can't name cards such as 13 or XL, and widgets/tooltips, since nearly every control has its label on it.

## Putting it online
Stet's pages are experimental, and `stet doc KNOWN.pages` lists their known bugs.

**A public server needs JOIN_DOMAINS.** There are no quotas, so an account is trusted not to flood the server. Without that setting, any stranger can create one.

A release from before sprints could be finished won't start on this one's data, so take a backup before you upgrade.

After a saved type changes, run `stet accept`. For a hosting service, run `stet release --verify --target x86_64-linux-gnu` and then `stet deploy docker`, which adds a Dockerfile and out/backup. Ship everything in out/, and give it these settings. `stet doc DEPLOY BACKUPS` has the rest.
- HOST=0.0.0.0 serves other machines, and PORT is 8080 by default. HOSTS lists the names that people call it by, separated by commas, such as notes.example.com or a router's nas.lan or nas.fritz.box. The server refuses any other, apart from an address or a local name such as localhost.
- STET_BEHIND_PROXY=https says that a proxy in front of it handles TLS. With no proxy, as on a local network, set it to `none`. Passwords and cookies then travel unencrypted.
- DATA is the folder that it saves in, which has to be on a disk that lasts. After the first start, set DATA_THERE=1, so that it won't start empty if that disk is missing. Back it up with `out/backup --from FOLDER --to NEW_FOLDER`, and never with cp.
- ADMIN_EMAIL and ADMIN_PASSWORD add an admin. Use an address that's yours, since its mail can reset the password. If no admin can sign in, a new address adds another.
- JOIN_DOMAINS lists the email domains whose people may create their own account, separated by commas, as in `example.com, example.org`. Case is ignored, and a subdomain doesn't match. If a domain has accents, list its xn-- form too, which some browsers send. Staff can still invite any address, and existing accounts carry on. If it's unset or empty, anyone may join. The server doesn't start if an entry is blank or has an @ in it, and a value of only spaces counts as a blank entry.
- SMTP is the mail relay's HOST:PORT, and SMTP_LOGIN is user:password@HOST if it needs a login. MAIL_FROM is the sender's address, and SITE_URL is where a mail's links lead. A built server starts without these, but nobody can create an account until SMTP is set. To try one on your own machine, SMTP=log prints the mail.
