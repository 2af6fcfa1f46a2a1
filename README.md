# Estimation Rounds

A web app in which a team sizes its tasks with hidden cards. A facilitator queues tasks, and everyone plays a size or says that they're unsure. The reveal either settles the size, or asks the highest and lowest voters to explain before another round. The queue shows which settled tasks fit the team's capacity, and those can be planned as a sprint and downloaded. Every screen follows the others live. NOTES.md has the rules, and the questions that the brief left open.

    stet run --watch       # serves it at http://127.0.0.1:8081, and needs Node 22.15 or later
    stet test --scripts    # runs the tests, some of them in Chromium
    stet prove             # proves the claims

It needs no settings. Create an account, with the code that `stet run` prints in place of mailing it. Then start a team, and send the others the link from its Team screen.

Roles belong to each team. Apart from that, a site can have admins and staff, who manage accounts at /people and get no access to teams. Admins can demote or disable each other.

## What's proved, and what's only tested
| Rule | Proved | Only tested |
|-|-|-|
| Nobody sees another's card before the reveal | The query that shows a task gives the same answer whichever card someone else has face down. Only two functions can open such a card: one gives it to its owner, and the other is the reveal | That no other reply depends on the card, and that one that a rewording threw away stays secret |
| A card on an old wording never counts | For every mutation, new wording begins a new round, and a card is only saved in the open round. A task's size comes from a reveal of its present wording | That a late card is refused, and not put in the newer round |
| A task settles at the larger size when its cards are within one step | For any cards, both when they settle and at which size | Handing the revealed cards to that rule |
| Cards can't be tampered with | For every mutation, people play only their own card, only a facilitator reveals, and a reveal never changes | That a reveal has exactly the cards that were played. This is also checked on every change |
| Both ends are heard before a revote | No mutation starts a revote until the round is found to be over, or writes a reason in another's name | Finding whether both ends have been heard, and choosing who is asked |
| What fits never exceeds the capacity | For any list of sizes, exactly which fit, and that their total is right and within the capacity | Collecting the queue's sizes, and planning a sprint from them |
| Only a facilitator runs a team | No mutation lets anyone else change its settings, queue, tasks or sprints, promote anyone or remove someone else. Its scale never changes | Who may replace its link, and that a team keeps a facilitator, which is also checked on every change |
| Only a team's people see it | | All of it, including that joining takes the link |

Nothing about the page is proved. Its figures and lists are read back in tests, which also cover stale screens, races, lost replies and crashes. The proofs take the word of Stet's store for how rows are saved. Whoever can read the server's data folder can read face-down cards.

## Finding your way
- share/ has the scales, the settling rule and the capacity rule, as plain functions.
- src/rows.stet is what's saved. src/state.stet and src/rules.stet have what every change must obey, and src/access.stet says who may do what. The other files in src/ export what the page calls.
- site/src/ is the page. Its main screen is room_screen.stet.

The page uses Stet's look, icons, avatars, dialogs, menus and toasts, extra/sortable for the queue, and extra/data_table for a sprint. It leaves out widgets/shortcuts, since digit keys can't name cards such as 13 or XL, and widgets/tooltips, since nearly every control has its label on it.

## Putting it online
Stet's pages are experimental, and `stet doc KNOWN.pages` lists their known bugs.

After a saved type changes, run `stet accept`. For a hosting service, run `stet release --verify --target x86_64-linux-gnu` and then `stet deploy docker`, which adds a Dockerfile and out/backup. Ship everything in out/, and give it these settings. `stet doc DEPLOY BACKUPS` has the rest.
- HOST=0.0.0.0 serves other machines, and PORT is 8080 by default. HOSTS lists the names that people call it by, separated by commas, such as notes.example.com or a router's nas.lan or nas.fritz.box. The server refuses any other, apart from an address or a local name such as localhost.
- STET_BEHIND_PROXY=https says that a proxy in front of it handles TLS. With no proxy, as on a local network, set it to `none`. Passwords and cookies then travel unencrypted.
- DATA is the folder that it saves in, which has to be on a disk that lasts. After the first start, set DATA_THERE=1, so that it won't start empty if that disk is missing. Back it up with `out/backup --from FOLDER --to NEW_FOLDER`, and never with cp.
- ADMIN_EMAIL and ADMIN_PASSWORD add an admin. Use an address that's yours, since its mail can reset the password. If no admin can sign in, a new address adds another.
- SMTP is the mail relay's HOST:PORT, and SMTP_LOGIN is user:password@HOST if it needs a login. MAIL_FROM is the sender's address, and SITE_URL is where a mail's links lead. A built server starts without these, but nobody can create an account until SMTP is set. To try one on your own machine, SMTP=log prints the mail.
