# Notes

## Open questions
None.

## Rules that must always hold
1. Nobody sees another person's card before the reveal, not even a facilitator or the site's admin. The team sees only who has played.
2. A card played on a task's old wording never counts.
3. A task settles at the larger size when all its cards lie within one step on the scale, ignoring unsure ones. Nobody can give it a size in any other way.
4. Nobody plays a card for someone else, and each person has one card in a round. Nobody else takes it away, except by a rewording, a reveal, removing the task, or removing its player. Switching someone to or from watching never changes or removes a card.
5. A reveal shows exactly the cards that were played in that round, and they never change afterward.
6. When the cards are far apart, the same wording isn't voted on again until both ends have been heard or excused. Nobody writes an explanation in someone else's name, or replaces what they wrote, and it's only removed with its task.
7. The tasks that are shown to fit are all settled, and never add up to more than the capacity.
8. Only a team's own people see or change anything of it, except that staff replace its link by disabling one of them.
9. Only a facilitator changes the team, its queue or its sprints, or reveals cards, except that anyone in the team can mark an open sprint's tasks, and that its link is replaced when someone leaves or is disabled. Someone makes themselves a facilitator of an existing team only if they're in it and all its facilitators are disabled.
10. A team always has a facilitator, and its scale never changes.
11. Each task is in exactly one place, once: queued, in one open sprint, or done in one finished sprint. So no task's points are counted as done twice. A sprint's tasks all have a size, and those that aren't extras stay within the capacity that it was planned with.
12. Within a team, only its facilitators are shown another person's email address.
13. A finished sprint never changes, and only goes when its team is deleted.
14. The velocity comes only from tasks that were marked done when their sprint was finished, at the sizes that the cards gave them.
15. A range never gives a task a size, and never changes what fits, what's planned or the velocity.
16. A range's two ends are cards that were really played on that task, in one round.
17. The total of the ranges is exactly the sum of those that the queue shows.
18. Once a screen's presses are saved, its player's card is what the last of them chose.
19. Disabling someone ends the present links of all their teams, and of no others.

## Other rules
### Who may do what
- A visitor can only sign in or create an account.
- When JOIN_DOMAINS lists any domains, only an address at one of them can create its own account (see README.md). Anyone else is told "You need an invitation to join.", and is mailed nothing. A code that was mailed earlier doesn't get them in.
- An account has no quotas.
- Anyone with an account can start a team, and is its first facilitator. They join another team by its invitation link, under any name, and need no approval. The invitation says that the facilitators will see their address.
- A member sees the team's queue, rounds, sprints and people. They play, change or take back their own card, explain it when asked, mark tasks done, switch to watching, and leave.
- A facilitator is a member who also queues, rewords, orders and removes tasks, reveals cards, starts rounds, states the capacity, plans and finishes sprints, pulls in extras, manages the people and the link, and can delete the team.
- Someone who is watching can't play or change a card, and isn't waited for. They can see a card that they had played, and take it back. A facilitator can be watching.
- The site's staff and admins manage accounts. Outside a team, that shows them nothing of it, and changes only its link. Staff who are in a team can disable its facilitators, if their rank allows, and then take over.

### Teams
- A team's scale is Fibonacci (1 to 21), doubling (1 to 64) or T-shirts (XXS to XXL, which count as the Fibonacci points).
- Deleting a team removes all that it has, and takes typing its name. That's accepted just when it reads the same, by the rule for a task's title.
- Facilitators see each person's address on the Team screen, and in the question before removing them.
- The Team screen marks disabled people. They keep their role, seat and cards until a facilitator changes that, and a disabled facilitator counts for rule 10.
- While all of a team's facilitators are disabled, its main screen says so, and offers everyone else in it "Take over as facilitator". That includes watchers, and people who have joined since. The first to press it becomes a facilitator, and nothing else changes.
- Only facilitators see the invitation link. It's replaced whenever someone leaves, is removed or is disabled, so that they can't come back by it. That includes disabling an account that's disabled already. Enabling changes no link, and nor does upgrading the server.
- When someone leaves or is removed, their face-down cards are thrown away unseen, as both confirmations say. Their revealed cards stay.

### Rounds
- Any queued task that's waiting for cards takes them, so people can play ahead of the meeting. The task "on the table" is the one that everyone's screen follows.
- Presses on one screen count in order, on any connection. The hand shows the latest pick at once, and says while it isn't saved. Pressing that pick again takes it back. A double click is one press, and so are two taps or keys on one card within half a second.
- A pick is sent until it's saved or refused, however long an outage lasts, unless its tab is closed or reloaded. One that arrives after the reveal or a rewording is refused, with a message. A facilitator can't press Reveal while their own pick isn't saved.
- A watcher is on the table only where they have a card. It counts like any other, and they're asked to explain it if it's at an end.
- Someone who is sharing a tab can have it hide their card, until they turn that off, sign out or close the tab. It then has no cards to press, so they play in another tab or on another device.
- If a task is reworded on someone's screen, their next press of a card is stopped once, so that they read it first. That holds whether its cards were face down or revealed, and even if the words have changed back. A press that the rewording overtook counts as that one. The tab that saved the rewording isn't stopped, and a new round on the same words stops nothing.
- A card that's pressed just as the table moves is played on the task that's then on the screen, where its player can see it and change it.
- "Next task" goes to the next one down the queue that has no size, and then back to the top.
- A reveal needs at least one card. It's refused if a player's card is missing that the facilitator wasn't warned of. It doesn't wait for a watcher, even one who has only just taken back their card.
- One card can settle a task, if the rest are unsure or weren't played. If every card is unsure, the task needs another round.
- All the highest and lowest voters are asked to explain, and the next round waits for one from each end. A facilitator can excuse them.
- A task has up to 100 rounds, and each rewording counts as one.
- An earlier round takes explanations only until both of its ends have been heard.
- Rewording throws away the face-down cards unseen, and starts a new round at once. Saving the same words changes nothing.
- The wording is the title and the details. Rewording a settled task takes away its size, even for a typo.
- Words that read differently can be voted on at once, even if only a full stop was added, and so can a new task with the same words. But a task can't go back to words whose cards were far apart until both ends have been heard or excused, which can still be done under "Earlier rounds".
- Words are the same if they differ only in spaces that don't show, in blank space around the details, or in how an accent is encoded. A new line or indent inside the details is a rewording.
- An earlier round is called old just when its words read differently from the task's. It then shows its title. If its details read differently from today's, it shows those too, or says that it had none.
- A facilitator can have a settled task estimated again. It has no size until it settles again.

### The queue and sprints
- A queue holds up to 200 tasks. A capacity is 0 to 9,999 points.
- The queue's order is its priority, so nothing fits below the first settled task that goes over the capacity. The queue points out the ones that would fit if they were moved up.
- A task with no size takes up no capacity.
- Planning a sprint moves the tasks that fit out of the queue. They can't be changed unless they're put back, at the top of the queue and with their size. An open sprint with no tasks left is removed.
- A sprint is open until it's finished, and several may be open.
- Anyone in the team, watchers too, can mark an open sprint's task done, or take any mark off, whatever the capacity. A task that's marked done can't be put back.
- A facilitator can pull any settled task from the queue into an open sprint, as an extra. It leaves the queue and the table as a planned one does, and goes last. A task that was put back is an extra if it's pulled in again.
- An extra is refused if the tasks that aren't done, with it, would go over the capacity that the sprint was planned with, if its wording or size isn't what the facilitator saw, or if the sprint has 200 tasks.

### Ranges
- A queued task with no size shows the lowest and highest size from its latest round that had one, as "Cards: 3 to 13", or "Cards: 5" if they're the same. They're written as on the team's cards. That includes a task that's being estimated again, but never a settled one.
- Until someone plays in its present round, a row with a range says "No cards yet this round", and one without says "No cards yet".
- Only revealed rounds give a range, because of rule 1, so a face-down card changes none. Only rounds on words that read the same as the task's do, because of rule 2. So a reworded task has no range until a size is revealed on its new words, and one that goes back to earlier words gets their range back, but not their size.
- Under the queue's counts, one line adds up the ranges in points, as in "2 tasks to size may add 5 to 21 points". It counts just the tasks that show one, wherever they are in the queue. It gives one figure if the two are equal, and with no ranges there's no line.
- Everyone in the team, watchers too, sees the same ranges and total.

### Finishing, and velocity
- The question before finishing gives the tasks and points that are done and those going back, and says that it can't be undone. The answer is refused if the sprint's tasks or marks are no longer as they were when it appeared. A mark that was put on and taken off again meanwhile doesn't refuse it.
- The tasks that aren't done go to the top of the queue, in the sprint's order, with their sizes and rounds. If the queue would go past 200, nothing changes, and the refusal says by how many.
- The queue names the sprint that most recently carried a task over, whatever its number. That stays through a rewording, and through being planned and put back.
- A finished sprint shows when it was finished, and every task that it had then, with that moment's title and size, as done or carried over. It stays even if nothing was done. Each title links to the task as it is now, with its rounds.
- A sprint's download ends with the columns Status (Done, Not done or Carried over) and Extra (Yes or No).
- The Sprints screen lists all the team's sprints, newest first, with their points planned (without extras), extra and done. A task that was put back counts in none of those, and one that was carried over still counts as planned or extra.
- The velocity is the mean of the points done, extras included, in the three highest-numbered finished sprints, or in as many as there are, rounded down. With no finished sprint there is none.
- Everyone sees the velocity beside the capacity. A facilitator can make the figure that they see the capacity in one press, which is refused if the capacity isn't the one that they saw. For a velocity over 9,999, the button offers 9,999. The capacity never changes by itself.
