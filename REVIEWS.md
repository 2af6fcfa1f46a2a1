# Reviews

## 2027-01-08, at d5680ad
Two small bugs were found. Neither shows a card, loses data or gives a wrong size or total.

**What was tried,** on the built server, by direct calls and in Chromium:
- A stranger, a visitor, an outside admin and a removed member, with extreme numbers and ids. Odd addresses against JOIN_DOMAINS.
- A repeated request, cards racing two reveals, two people rewording at once, and a restart after `kill -9`.
- Double clicks, a slow or lost connection, and the table moving while a question or a half-typed reason is on the screen.
- A shared screen through slow reloads, blocked scripts and an ended session.
- 200 tasks with the longest titles, from ranges through to the velocity. Also 130 sprints, a task's 100th round, the download, and a phone's width.

### Bugs, worst first
**1. After a reveal, a rewording doesn't stop the next press of a card.**
- Input: Ann plays 1 and Bo plays 13 on "Search", and Ann reveals. With the task on Bo's screen, Ann rewords it to "Search and replace". Two seconds later, Bo presses 5.
- Right answer: that press is stopped. NOTES.md says "If a task is reworded on someone's screen, their next press of a card is stopped once, so that they read it first", and a split is the likeliest time for a rewording.
- What it did: the 5 was played at once, though the screen did say that the task was reworded. The same happens if the round had settled. The press is only stopped if the cards were still face down.

**2. A team can't always be deleted by typing the name that's shown.**
- Input: start a team named `Web  Team`, with two spaces. Press "Delete the team…", which asks "Delete Web Team?", and type `Web Team`.
- Right answer: the team is deleted. NOTES.md says that this "takes typing its name", and that's the name that the question shows.
- What it did: "That isn't the team's name." The same happens to a pasted name that ends in a no-break space, or whose accent is encoded apart from its letter. Renaming the team first gets round it.

### For the owner to decide
Each of these was seen. The rules allow them or don't say, but they could hurt a team.
1. **A disabled facilitator can come back and delete the team.** Disabling someone doesn't replace the invitation link. Gil, the only facilitator, was disabled. He made an account at another address, joined by the link that he had kept, took over, read everyone's address and deleted the team. It works until a member takes over, and JOIN_DOMAINS only stops it if he has no other address at those domains. Should a takeover be open to someone who joined after the team was stuck?
2. **Staff who are in a team can take it from its facilitator.** Sam, who is staff and a plain member, disabled Fay, took over, enabled her again and removed her. An earlier ticket lets staff in a team take over, but NOTES.md says that being staff "gives them nothing in any team". One of the two should change.
3. **Some characters that don't show count as a rewording.** Adding a soft hyphen, a direction mark or a zero-width joiner (U+00AD, U+200E, U+200C or U+200D) to "Search" began a new round, without hearing its split. Pasted text can have these, and a rewording also takes away a size. NOTES.md only excuses "spaces that don't show".
4. **Earlier rounds can mislead about old wording.** If only the details were changed, a round says "Played on an old wording" and quotes today's title. The old details aren't shown, so nobody can see what changed or go back to it. A task that goes back to "Search" with a stray space has that round's range in the queue, while the round is still labelled as old wording.
5. **A late tick can land in a later sprint.** An emptied sprint's number is used again. Bo ticked A (2 points) while briefly offline. Ann put A back, reworded it, sized it at 13 and planned a new Sprint 1, and Bo's tick then marked that done. That takes a screen that missed all of this, and the mark can be taken off.
6. **A list can be queued twice.** If the reply to Add is lost and the page is reloaded, the titles are both in the queue and still in the field, and Add queues them again. The page does say that the last change may not have been saved.

## 2027-01-08, a second review, at 1c80fe0
One bug was found, with two forms. It needs a slow or lost connection, and can lead to a wrong size. The code is as it was at the review above, so its two bugs are still open.

**What was tried,** on the built server, by direct calls and in Chromium:
- Changing a card, a tick or the queue's order again before the last change was saved. Dragging while tasks are added or removed.
- The Reword form while the table moves or its task is planned. Ticking and finishing a sorted sprint.
- Ten tabs in one browser, Back after signing out, and a second person signing in there. Being demoted or removed, or losing the team, with its screen open.
- Odd capacities, titles and page addresses, and Enter while composing Japanese.
- Invitations that are repeated, withdrawn or for an address that's taken. Password resets and changes, and ADMIN_EMAIL on a later start.
- A mail relay that refuses, defers, hangs or is down over a restart.
- Each of the store's files cut short or missing, two servers on one folder, DATA_THERE, and an earlier release's data. The server either had the same queue or refused to start.
- 24 people playing at once, on a queue of 200 tasks with five long rewordings each, and open screens through a restart.

`stet release`, the Dockerfile and out/backup weren't tried.

### Bugs, worst first
**1. Going back to a card before a change is saved leaves the wrong card, or none.**
- Input: Ann and Cy have played 3. Bo's connection drops. He presses 13, then 3, then 13 again, 1.5 seconds apart. The connection comes back, and Ann reveals.
- Right answer: Bo's card is 13, the last that he picked, and the round is far apart. NOTES.md lets people change their card, and the page says "Pick another to change it". If his third press is 21, that's the card that counts.
- What it did: his last press was dropped, and his card was 3. The task settled at 3, and nobody was asked to explain. Both cards had a spinner while he was offline, and his hand showed the 3 afterward, but nothing said that a press hadn't counted. Staying online with replies that take 2 seconds, 5, 8 and 5 likewise left an 8.
- The other form: replies take 1 second, and Bo has a 5 face down. He presses 8, and 0.6 seconds later 5. He should have a 5, as he does on a quick connection. He was left with no card, and no message.

### For the owner to decide
Both were seen. The rules don't say, but they could hurt a team.
1. **An older press can replace a newer card from another device.** Bo pressed 13 in a tab that was offline, and then played 3 from another session. When the tab came back, his card became 13 again. Someone who gives up on a laptop and plays on a phone has no reason to look again before the reveal.
2. **A disabled admin's invitations still work.** Bo, an admin, invited a second address as an admin, and was then disabled. That link still set a password, and gave a working admin. The invitation is listed at /people, where it can be deleted, but nothing there says who sent it. Should disabling someone end the invitations that they sent?
