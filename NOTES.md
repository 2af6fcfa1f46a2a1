# Notes

## Rules that must always hold
1. Nobody sees another person's card before the reveal, not even a facilitator or the site's admin. The team sees only who has played.
2. A card played on a task's old wording never counts.
3. A task settles at the larger size when all its cards lie within one step on the scale, ignoring unsure ones. Nobody can give it a size in any other way.
4. Nobody plays a card for someone else, and each person has one card in a round. Once a screen's presses are saved, that card is what the last of them chose. Nobody else takes it away, except by a rewording, a reveal, removing the task, or removing its player. Switching someone to or from watching never changes or removes it.
5. A reveal shows exactly the cards that were played in that round, and they never change afterward.
6. When the cards are far apart, the same wording isn't voted on again until both ends have been heard or excused. Nobody writes an explanation in someone else's name, or replaces what they wrote, and it's only removed with its task.
7. The tasks that are shown to fit are all settled, and never add up to more than the capacity.
8. A range's two ends are cards that were really played on that task, in one round, and the total is exactly the sum of the ranges that the queue shows. A range never gives a task a size, and never changes what fits, what's planned or the velocity.
9. Each task is in exactly one place, once: queued, in one open sprint, or done in one finished sprint. So no task's points are counted as done twice. A sprint's tasks all have a size, and those that aren't extras stay within the capacity that it was planned with.
10. A finished sprint never changes, and only goes when its team is deleted.
11. The velocity comes only from tasks that were marked done when their sprint was finished, at the sizes that the cards gave them.
12. Only a team's own people see or change anything of it, apart from rule 14. Within a team, only its facilitators are shown its invitation link, or another person's email address.
13. Only a facilitator changes the team, its queue or its sprints, or reveals cards, apart from rule 14 and an open sprint's marks. Someone makes themselves a facilitator of an existing team only if they're in it and all its facilitators are disabled.
14. A team's link is replaced whenever someone in it leaves, is removed or is disabled, so that they can't come back by it. That includes disabling an account that's disabled already. No other team's link changes.
15. A team always has a facilitator, even if a disabled one, and its scale never changes.

## Other rules
These are the ones that neither SPEC.md nor README.md gives.

### Who may do what
- A visitor can only sign in or create an account. One whom JOIN_DOMAINS keeps out is told "You need an invitation to join.", even if they were mailed a code earlier.
- Anyone with an account can start a team. They join another by its invitation link, under any name, and need no approval. The invitation says that the facilitators will see their address, which they do on the Team screen and in the question before removing them.
- A member sees the team's queue, ranges, rounds, sprints, velocity and people. They play, change or take back their own card, explain it when asked, mark tasks done, switch to watching, and leave.
- A facilitator is a member who also queues, rewords, orders and removes tasks, reveals cards, starts rounds, states the capacity, plans and finishes sprints, pulls in extras, manages the people and the link, and can delete the team with all that it has.
- Someone who is watching can't play or change a card, and isn't waited for, but can do all else that their role allows. They're on the table only where they had already played. They can see that card and take it back. Otherwise it counts like any other, and they're asked to explain it if it's at an end.

### Teams
- A team's scale is Fibonacci (1 to 21), doubling (1 to 64) or T-shirts (XXS to XXL, which count as the Fibonacci points).
- The Team screen marks disabled people. They keep their role, seat and cards until a facilitator changes that.
- While all of a team's facilitators are disabled, its main screen says so, and offers everyone else in it "Take over as facilitator". That includes watchers, and people who have joined since. The first to press it gets the role.
- When someone leaves or is removed, their face-down cards are thrown away unseen, as both confirmations say. Their revealed cards stay, and they still have to be heard or excused if they were at an end.

### The table and the hand
- Any queued task that's waiting for cards takes them, so people can play ahead of the meeting. The task "on the table" is the one that everyone's screen follows.
- "Next task" goes to the next one down the queue that has no size, and then back to the top. When the task on the table leaves the queue, the first with no size takes its place. If there's none, the table is empty, and the next task that's added goes on it.
- The hand shows the latest pick at once, and says while it isn't saved. Pressing that pick again takes it back. A double click is one press, and so are two taps or keys on one card within half a second.
- A pick is sent until it's saved or refused, however long an outage lasts, unless its tab is closed or reloaded. One that arrives after its round is over is refused, with a message. A facilitator can't press Reveal while their own pick isn't saved.
- A card that's pressed just as the table moves is played on the task that's then on the screen, where its player can see it and change it.
- Someone who is sharing a tab can have it hide their card, until they turn that off, sign out or close the tab. It then has no cards to press, so they play in another tab or on another device.

### Reveals and revotes
- A reveal needs at least one card. It's refused if a player's card is missing that the facilitator wasn't warned of. It doesn't wait for a watcher, even one who has only just taken back their card.
- One card can settle a task, if the rest are unsure or weren't played. If every card is unsure, the task needs another round.
- All the highest and lowest voters are asked to explain, though one from each end is enough. An earlier round takes explanations only until both of its ends have been heard.
- A facilitator can have a settled task estimated again. It has no size until it settles again.

### Rewording
- A task's wording is its title and its details. Words read the same if they differ only in spaces that don't show, in blank space around the details, or in how an accent is encoded. A new line or indent inside the details is a rewording. A team's name is compared as a title is.
- A rewording throws away the face-down cards unseen, and takes away the task's size, even for a typo. The round that it starts counts toward the task's 100. If it cost anyone a card, the task says so while its cards are face down, through any later rewordings, until a revote.
- New words can be voted on at once, even if only a full stop was added, and so can a new task with the same words. But a task can't go back to words whose cards were far apart until both ends have been heard or excused, which can still be done under "Earlier rounds". Going back gives it the range that those words had, but not their size.
- If a task is reworded on someone's screen, their next press of a card is stopped once, so that they read it first. That holds whether its cards were face down or revealed, and even if the words have changed back. A press that the rewording overtook counts as that one. The tab that saved the rewording isn't stopped, and a new round on the same words stops nothing.
- An earlier round is called old just when its words read differently from the task's. It then shows its title. If its details read differently from today's, it shows those too, or says that it had none.

### The queue
- A queue holds up to 200 tasks. A capacity is 0 to 9,999 points.
- The queue's order is its priority, so nothing fits below the first settled task that goes over the capacity. The queue points out the ones that would fit if they were moved up. A task with no size takes up no capacity.
- A range is written as on the team's cards, as "Cards: 3 to 13", or "Cards: 5" if its ends are the same. Until someone plays in its present round, a row with a range says "No cards yet this round", and one without says "No cards yet".
- Under the queue's counts, one line adds up the ranges in points, wherever they are in the queue, as in "2 tasks to size may add 5 to 21 points". It gives one figure if the two are equal, and with no ranges there's no line.
- The queue names the sprint that most recently carried a task over, whatever its number. That stays through a rewording, and through being planned and put back.

### Sprints
- A sprint is open until it's finished, and several may be open.
- A sprint's tasks can't be changed unless they're put back, at the top of the queue and with their size. That's refused if the queue is full. An open sprint with no tasks left is removed.
- Anyone in the team can take any mark off, whatever the capacity.
- An extra is measured against the capacity that its sprint was planned with. A task that was put back is an extra if it's pulled in again.
- The question before finishing gives the tasks and points that are done and those going back, and says that it can't be undone. The answer is refused if the sprint's tasks or marks are no longer as they were when it appeared. A mark that was put on and taken off again meanwhile doesn't refuse it. If the queue would go past 200, nothing changes, and the refusal says by how many.
- A finished sprint shows when it was finished, and each of its tasks as done or carried over. It stays even if nothing was done. Each title links to the task as it is now, with its rounds.
- A sprint's download ends with the columns Status (Done, Not done or Carried over) and Extra (Yes or No). A title that a spreadsheet would run or convert has an apostrophe put in front.
- The Sprints screen lists all the team's sprints, newest first, with their points planned (without extras), extra and done. A task that was put back counts in none of those, and one that was carried over still counts as planned or extra.
- The velocity includes extras, and is shown beside the capacity once a sprint has been finished. The capacity never follows it by itself, but a facilitator can make the figure that they see the capacity in one press. That's refused if the capacity isn't the one that they saw. For a velocity over 9,999, the button offers 9,999.
