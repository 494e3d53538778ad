# Notes

## Open questions about the spec
None.

## Rules that must always hold
Who may see and do what:
- A visitor can read the published lists, and nothing else about a round.
- A member can choose a group, suggest questions, read the accepted ones, see how many in each group have voted, and vote.
- A coordinator can also start a round, review and merge its questions, stop and allow suggestions, open and close voting, see the result first, erase a question from it and publish it. They may take part as any member does.
- An admin is a coordinator who can also give out roles.

Taking part:
- I choose my own group, and nobody checks it, since proof would be a medical detail.
- I count in exactly one group in a round, and once voting has opened nobody can change it, not even me.
- I can pick up to five different questions, all from the ballot, and only while voting is open.
- Nobody else can see or change my group or my picks, not even an admin. I see my own picks while voting is open, so that I can change them.
- The server's log never says which group I chose or which questions I picked.
- A group of three or more has its figures shown in full, even if one of them, such as 100%, tells a pick of everyone who voted in it.
- Nobody sees how the questions are doing until voting has closed.
- No figures are shown for a group with fewer than three voters, and none from which they could be worked out by subtraction.
- What a group of one or two picked affects nothing that anyone else is shown or sent, except which ten questions are listed.

Questions:
- The app asks for no medical details. Only I and the coordinators can read my suggestion until it's accepted, and one that's declined for having personal details is erased.
- Nobody is told who suggested a question.
- Only a coordinator can accept, decline or merge a question, and no other member can change mine.
- A Decline is only taken on the question as the coordinator saw it.
- While suggestions are stopped, nothing that a member does adds or rewords a waiting suggestion.
- The questions never change once voting has opened, except that a coordinator's erasure can take their words.
- Nobody is shown or sent an erased question's words from that round again, not even their author or a coordinator.
- Once I've erased a question, no list whose vote had already closed shows its words.
- An erasure never changes a place, a figure or an open ballot.

Merging:
- Every merged suggestion belongs to exactly one question that's on its own round's ballot, and is never on the ballot itself.
- Nothing is merged or taken out once voting has opened.
- Only its author and the coordinators are sent a merged suggestion's words, and nobody is told who wrote it.
- Members aren't sent how many suggestions were merged into a question until the list is published.
- Merging affects the places and scores only through which questions are on the ballot, and their ages. A suggestion is never a vote.

The top ten:
- Each group has the same voice, however many of it vote.
- A support percentage is out of the group's voters, who are its members that picked at least one question. A group takes part if it has a voter.
- The leading question of each group that voted has a place, however small the group is. Of two leaders, the older gets it.
- The other places go to the highest sums of the groups' support percentages, and a tie goes to the older question. So a question that nobody picked can fill a place.
- If any group has one or two voters, the ten are shown and sent oldest first, with no place numbers or scores, even to coordinators. The page says that they're in no order of priority, and why. That goes for every list, whenever it closed.
- Only a coordinator can run a round, though voting closes by itself at its deadline.
- A round never goes back a stage, so voting can't be reopened.
- The result is saved when voting closes, as the count of that round's ballots. Only coordinators see it until it's published.
- After voting closes, nothing about a result changes, except that a coordinator can erase a question's words. They can never put other words in their place.

Comparing with an earlier round:
- The comparison never changes which questions are in the ten, their order or their figures.
- All that it says of either round is true. So it gives an unnumbered list no places, and never guesses what an erased question said.
- Whoever can read a list sees its comparison, and nobody else does. It tells nothing of the earlier round that isn't public.
- The ballot has no marks.

## Other rules that a user would notice
- One round runs at a time. A member chooses a group afresh in each, and someone who arrives after voting opens can choose once.
- A question has up to 240 characters and one of five topics. Its age counts from when it was suggested, even if it's reworded. It's as old as the oldest of itself and the suggestions now merged into it, in the ballot's order, in ties and on an unnumbered list.
- Wherever a question is shown, typed or printed, it runs in the direction of its first letter, and the numbers and words around it stay in their places. Its saved words and the spreadsheet have nothing added.
- A member who has ten suggestions waiting can't send another, though more can come back from a merge. They can reword one until it's answered, unless suggestions are stopped, and remove any that isn't on the ballot, until voting opens.
- A coordinator can reword or decline a question until voting opens, and gives one of four reasons for declining. Declining is final, though the question can be suggested again.
- While a round is collecting, a coordinator can stop suggestions and allow them again. A round begins with them allowed. While they're stopped, a member's screen says that suggestions have closed and the ballot is being prepared, and a late suggestion or rewording is refused with that reason. That goes for a coordinator under Take part too, though they can still add, reword, accept and decline under Coordinate.
- The same words can't be put on the ballot twice. README.md says when words are the same.
- While a round is collecting, with suggestions stopped or not, a coordinator can search the waiting list and the ballot, filter them by topic, and tick any of either, or all that are shown. A tick stays when the search changes, and they see everything that's ticked before they confirm.
- The ticked ones are merged into a question on the ballot that isn't ticked, or into a new one, which can't repeat the words of one that stays on the ballot. What was merged into a ticked question moves with it, and it counts as one more.
- A merge is all or nothing. It's refused if a ticked question, or the one they're going into, has changed or gone since it was ticked or chosen. Being reworded or accepted is a change, and so is gaining or losing a merged suggestion.
- A Decline is refused, changing nothing and saying why, if the question has changed or gone since Decline was pressed, by the same test as for a merge. The coordinator then starts again from its card.
- A merged suggestion has been answered, so nobody can reword, accept or decline it. Its author can remove it until voting opens, and it then no longer counts.
- Until voting opens, a coordinator can read what's merged under each question, and take one out. It's then waiting, at its own age. Declining a question sends back all that's merged into it, but if it's for personal details, any with the same words is declined for that too.
- Until then they can also erase a merged suggestion's words, after confirming. It stays merged and counted. Where it would go back to waiting, it's declined for personal details instead, as is any that has just the words of an erased one.
- "Your suggestions" shows which question a merged one went into, in that question's current words, while collecting and during the vote. A published list's page shows a signed-in member whether each of theirs that was accepted or merged is in the ten, and its place if they're numbered. That part isn't printed.
- The list says how many suggestions were merged into each question that has any. If any question has, the table and the spreadsheet have a column for it.
- Voting can't open until every suggestion has been answered and the ballot has at least two questions. Suggestions needn't be stopped first.
- A ballot may have the same words twice from an earlier release, or inherit such a pair from the last round. Opening its vote is then refused, quoting the first pair, until one is merged, reworded or declined. A ballot whose vote has already opened keeps both.
- A vote has a deadline within a year, at the end of a day in the coordinator's time zone. Until it passes, a coordinator can move it, or close early if anyone has voted.
- While fewer than three of a member's group have voted, their ballot warns them, above the questions, that if it stays so their picks count in full and the published ten could show them, even all of them. Their own vote counts toward the three. Only after that does it say that only they can see their picks. "How it works" and the coordinator's warning say the same.
- Each pick is saved as it's ticked. Each member gets the ballot in a different order.
- A disabled member's picks still count, so that a coordinator can't take back a vote by disabling someone. They can't pick while they're disabled.
- A round in which nobody voted can't be published. A round can be canceled from when voting opens until it's published, and the next can begin with the same questions. Nobody is shown a canceled round's questions or its result, not even a coordinator.
- If every group that voted has three or more voters, the top ten is numbered in order of score, so a first choice may be anywhere in it.
- If the ten are unnumbered, the table and the spreadsheet have a column that says Yes or No in place of the numbers. The questions that missed follow the ten, by the scores of just the groups that have figures.
- The chart says that the groups agreed on a question if their rounded percentages are within 20 points. Each of its two parts has the closest agreement first, or the oldest if the ten are unnumbered.
- A coordinator erases a question from the table on its list's page, before or after publishing, whether it made the ten or missed. They confirm first, and it's final. That's refused while the round's voting is open, and in a canceled round.
- An erased question reads "Removed because it had personal details." It keeps its topic, place, figures and any mark as a first choice. A round that begins with the last one's questions leaves it out, as it does any question that has just those words.
- Erasing a question or a merged suggestion, or declining one for personal details, erases the same words in every round, whether it's earlier, later or canceled. That takes in merged and declined copies, and the repeat of an earlier save. The dialog first says what goes and what stays.
- A copy that's waiting or on the ballot stays while its round is collecting or voting. It's a question of its own, which a coordinator has to decline, reword or erase. A vote is over from its deadline, even if it hasn't been counted yet.
- A question that's erased from a ballot whose vote is over takes along the words of all that was merged into it, and of their merged or declined copies, in that round alone. Its number of merged suggestions stays.
- A round that begins with the last one's questions has them in the same order, with nothing merged.
- A list's page compares it with the last round that was published before it, which it names and links to. Canceled rounds are passed over. If there's no such round, the page and the spreadsheet say nothing of one. The ten under Take part have no marks.
- Questions in the two rounds are the same if their words are, by the test for being on the ballot twice, whatever their topics. A reworded one is new, and the page says so. Merged suggestions aren't compared. If an old ballot has the same words twice, the first in its result counts.
- Each of the ten has one mark: "Up from 4", "Down from 1", "Same place", "Missed the ten last time" or "New". One that's in both tens says "In the ten last time" if the earlier list is unnumbered, and "In the ten last time, at place 4" if only this one is. The page says why an earlier list had no numbers.
- "No longer in the ten" follows the ten, unless it's empty. It has the rest of the earlier ten, in their earlier words and order, with their places if they had any. It's printed, as the marks are.
- The table and the spreadsheet have a "Last time" column, with the earlier place, "In the ten" if that list is unnumbered, "Missed" or "New".
- An erased question is matched with no other. Its own mark is "Can't be compared", and its "Last time" is "Unknown". If any was erased from the earlier round, "New" becomes "New, or erased last time", and "New or erased" in the column.
- If an erasure leaves it unknown whether one of the earlier ten is still in the ten, it isn't under "No longer in the ten", and the page says how many such there are.
- A coordinator has to save or undo their changes to a round's words before they publish it, cancel it or start another.
- A published list stays public. A coordinator can still edit its title and the words around it, at the foot of its page.
- The app sends no mail about a round, so the association tells its members when to vote.
