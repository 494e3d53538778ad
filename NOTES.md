# Notes

## Open questions about the spec
- **Can a very small group's picks stay secret?** Not completely. With one clinician, the clinicians' percentages would be that person's picks, so we withhold the figures of any group with fewer than three voters. The spec still gives that group's first choice a place and its picks full weight, so a careful reader might guess some of them from the list. The coordinator is warned before closing the vote.
- **May members see their own picks?** We take "individual picks are never displayed" to mean "to anyone else". A member sees their own while voting is open, so that they can change them.
- **Who checks that a clinician is a clinician?** Nobody, since proof would be a medical detail. Members choose their own group, and one person with two email addresses could vote twice. An association that fears this can turn off open joining, in share/joining.stet.
- **What is a support percentage out of?** The members of that group who picked at least one question. A group takes part if it has one such voter.
- **What if a group has two leading questions?** The older one gets the place, as in any other tie.
- **Can a question that nobody picked be in the top ten?** Yes, if fewer than ten were picked. The spec fills the places by score, and leaving them empty could show exactly what a lone voter picked.

## Rules that must always hold
Who may see and do what:
- A visitor can read the published lists, and nothing else about a round.
- A member can choose a group, suggest questions, read the accepted ones, see how many in each group have voted, and vote.
- A coordinator can also start a round, review its questions, open and close voting, see the result first and publish it. They may take part as any member does.
- An admin is a coordinator who can also give out roles.

Taking part:
- I count in exactly one group in a round, and once voting has opened nobody can change it, not even me.
- I can pick up to five different questions, all from the ballot, and only while voting is open.
- Nobody else can see or change my group or my picks, not even an admin.
- Nobody sees how the questions are doing until voting has closed.
- No figures are shown for a group with fewer than three voters, and none from which they could be worked out by subtraction.

Questions:
- The app asks for no medical details. Only I and the coordinators can read my suggestion until it's accepted, and one that's declined for having personal details is erased.
- Nobody is told who suggested a question.
- Only a coordinator can accept or decline a question, and no other member can change mine.
- The questions never change once voting has opened.

The top ten:
- Each group has the same voice, however many of it vote.
- The leading question of each group that voted has a place.
- The other places go to the highest sums of the groups' support percentages, and a tie goes to the older question.
- Only a coordinator can run a round, though voting closes by itself at its deadline.
- A round never goes back a stage, so voting can't be reopened.
- The result is saved when voting closes, and nobody can change it. Only coordinators see it until it's published.

## Other rules that a user would notice
- One round runs at a time. A member chooses a group afresh in each, and someone who arrives after voting opens can choose once.
- A question has up to 240 characters and one of five topics. Its age counts from when it was suggested, even if it's reworded.
- A member can have ten suggestions waiting. They can reword one until it's answered, and remove any that isn't on the ballot, until voting opens.
- A coordinator can reword or decline a question until voting opens, and gives one of four reasons for declining. Declining is final, though the question can be suggested again.
- The same words can't be on the ballot twice, whatever their capitals.
- Voting can't open until every suggestion has been answered and the ballot has at least two questions.
- A vote has a deadline within a year, at the end of a day in the coordinator's time zone. Until it passes, a coordinator can move it, or close early if anyone has voted.
- Each pick is saved as it's ticked. Each member gets the ballot in a different order.
- A disabled member's picks still count, so that a coordinator can't change the result by disabling people.
- A round in which nobody voted can't be published. A round can be canceled from when voting opens until it's published, and the next can begin with the same questions.
- The top ten is shown in order of score, so a first choice may be anywhere in it.
- The chart says that the groups agreed on a question if their rounded percentages are within 20 points.
- A published list stays public. A coordinator can still edit its title and the words around it.
- The app sends no mail about a round, so the association tells its members when to vote.
