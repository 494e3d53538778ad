# Notes

## Rules that must always hold
Who may see and do what:
- A visitor can read the published lists, and nothing else about a round.
- A member can choose a group, suggest questions, read the accepted ones, see how many in each group have voted, and vote.
- Only a coordinator can run a round, or accept, decline, merge or erase a question, though voting closes by itself at its deadline. They may take part as any member does. An admin is a coordinator who can also give out roles.

Taking part:
- I choose my own group, and nobody checks it, since proof would be a medical detail. I count in exactly one group in a round, and once voting has opened nobody can change it, not even me.
- I can pick up to five different questions, all from the ballot, and only while voting is open.
- Nobody else can see or change my group or my picks, not even an admin, and the server's log never has them. I see my own picks while voting is open, so that I can change them.

Questions:
- The app asks for no medical details. Only I and the coordinators are sent my suggestion unless it's accepted, no other member can change it, and nobody is told who suggested it.
- While suggestions are stopped, nothing that a member does adds or rewords a waiting suggestion.
- A merge or a Decline is only taken on the questions as the coordinator saw them.
- Every merged suggestion belongs to exactly one question that's on its own round's ballot, and is never on the ballot itself.
- A suggestion is never a vote. Merging affects the result only through which questions are on the ballot and their ages, and members aren't sent how many were merged until the list is published.
- Once voting has opened, the questions and their merges never change, apart from an erasure.
- A question that's declined for personal details is erased. Nobody is sent an erased question's words from its round again, not even their author or a coordinator, and no list whose vote had closed shows them. An erasure never puts other words in their place, and never changes a place, a figure or an open ballot.

The result:
- Each group has the same voice. A support percentage is out of the group's voters, who are its members that picked at least one question, and a group takes part if it has one.
- The leading question of each group that took part has a place, however small the group is. The other places go to the highest sums of the percentages, so a question that nobody picked can fill one. Every tie goes to the older question.
- A round never goes back a stage, so voting can't be reopened.
- Nobody sees how the questions are doing until voting closes. The result is then saved, as the count of that round's ballots, and only an erasure ever changes it. Only coordinators see it until it's published.
- What a group of one or two voters picked affects nothing that anyone else is shown or sent, except which ten questions are listed. So that group has no figures, and the ten are oldest first with no numbers or scores, on every list and even for coordinators. A group of three or more has its figures shown in full, even if one of them tells a pick.
- A comparison with an earlier round says only what's true and public, so it gives an unnumbered list no places and never guesses what an erased question said. It changes nothing about the result, and only those who can read the list see it.

## Other rules that a user would notice
Rounds:
- One round runs at a time. A member chooses a group afresh in each, and someone who arrives after voting opens can choose once.
- A round can be canceled from when voting opens until it's published, and nobody is then shown its questions or its result. One in which nobody voted can't be published.
- A round that begins with the last one's questions has them in the same order, with nothing merged, and without any that reads as an erased one does.
- A coordinator has to save or undo their changes to a round's words before they publish it, cancel it or start another. A published list stays public, and they can still edit those words at the foot of its page.

Suggestions:
- A question has up to 240 characters and one of five topics. Its age counts from when it was suggested, even if it's reworded, and it's as old as the oldest of itself and the suggestions now merged into it.
- The same words can't be put on the ballot twice, or suggested while they're on it.
- A member who has ten suggestions waiting can't send another, though more can come back from a merge. They can reword one until it's answered, and remove any that isn't on the ballot until voting opens.
- A coordinator can reword or decline a question until voting opens, and gives one of four reasons for declining. Declining is final, though the question can be suggested again.
- A round begins with suggestions allowed, and a coordinator can stop and allow them while it's collecting. While they're stopped, Take part says so to everyone, and refuses a late suggestion or rewording with that reason.
- "Your suggestions" shows which question a merged one went into, in that question's current words. On a published list's page it shows whether each that was accepted or merged is in the ten, and at what place, and it isn't printed.

Merging and declining:
- While a round is collecting, a coordinator can search the waiting list and the ballot, filter them by topic, and tick any of either, or all that are shown. A tick stays when the search changes, and they see all that's ticked before they confirm.
- The ticked ones go into a question on the ballot that isn't ticked, or into a new one. What was merged into a ticked question moves with it, and it counts as one more.
- A merge or a Decline is refused whole, saying why, if a question in it has changed or gone since it was ticked, chosen or pressed. Being reworded or accepted is a change, and so is gaining or losing a merged suggestion.
- Nobody can reword, accept or decline a merged suggestion. Until voting opens, a coordinator can read it and take it out, and declining its question takes it out too. It's then waiting at its own age, or declined for personal details if it reads as an erased one does.

Erasing:
- A coordinator erases a merged suggestion until voting opens, and any question on the ballot from its list's table once voting has closed, unless the round was canceled. Each dialog that erases first says what goes and what stays.
- An erased question reads "Removed because it had personal details.", and keeps all else, such as its topic, place, figures and merges. One that's declined for personal details reads "This was erased, since it had personal details."
- An erasure reaches the same words in merged and declined copies in every round, on any ballot whose deadline has passed or whose vote has ended, and in the repeat of an earlier save. On such a ballot it takes along all that was merged into the question, and that round's merged and declined copies of those.

Voting:
- Voting can't open until every suggestion has been answered and the ballot has at least two questions. It's also refused, quoting the first pair, while the ballot has the same words twice from an earlier release, even by inheriting them.
- A vote has a deadline within a year, at the end of a day in the coordinator's time zone. Until it passes, a coordinator can move it, or close early if anyone has voted.
- Each pick is saved as it's ticked. Each member gets the ballot in a different order.
- A disabled member can't pick, but their picks still count, so that a coordinator can't take back a vote by disabling someone.
- While fewer than three of a member's group have voted, counting themselves, their ballot warns above the questions that the published ten could show all of their picks. Only after that does it say that only they can see them. "How it works" and the coordinator's warning say the same.

A list's page:
- The ten are numbered in order of score, so a first choice may be anywhere among them. If they're unnumbered, the page says why, the table and the spreadsheet say Yes or No in place of a number, and the questions that missed follow by the scores of the groups that have figures.
- The chart says that the groups agreed on a question if their rounded percentages are within 20 points. Each of its two parts has the closest agreement first, or the oldest if the ten are unnumbered.
- The list says how many suggestions were merged into each question that has any. If any has, the table and the spreadsheet have a column for it.
- A list's own page, and no other screen, compares it with the last round that was published before it, if there is one, and names and links to that. The comparison is printed too.
- Questions in the two rounds are matched by having the same words, whatever their topics, so a reworded one is new, and the page says so. Merged suggestions aren't compared. If an old ballot has the same words twice, the first in its result counts.
- Each of the ten has one mark: "Up from 4", "Down from 1", "Same place", "Missed the ten last time" or "New". One that's in both tens says "In the ten last time" if the earlier list is unnumbered, which the page explains, and "In the ten last time, at place 4" if only this one is. The table and the spreadsheet have a "Last time" column, with the earlier place, "In the ten", "Missed" or "New".
- "No longer in the ten" has the rest of the earlier ten, if there are any, in their earlier words and order, with their places if they had any.
- An erased question is matched with no other, so its mark is "Can't be compared" and its "Last time" is "Unknown". If any was erased from the earlier round, "New" becomes "New, or erased last time", and "New or erased" in the column. Any of the earlier ten that an erasure leaves in doubt are only counted, and aren't under "No longer in the ten".
