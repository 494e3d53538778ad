# Our Ten Research Questions

A web app in which a rare disease community chooses its research priorities. Members suggest questions, take part as patients, caregivers or clinicians, and each pick up to five. A coordinator merges the suggestions that ask the same thing before the vote, and afterward publishes a top ten in which the three groups have an equal voice, with a chart of where they agreed and differed. From the second list on, its page says how each question has moved since the one before. SPEC.md is the brief, and NOTES.md has the rules.

    ADMIN_EMAIL=you@example.com ADMIN_PASSWORD=a-long-password stet run --watch

Open http://127.0.0.1:8081, sign in as that admin, and start a round under Coordinate. Anyone else joins with a code that's mailed to them, which `stet run` prints. The chart needs at least three voters in each of two groups. The server also starts with no settings, though it then has nobody to start a round. `stet test` runs the tests, and like `stet run --watch` it needs Node 22.15 or later.

Admins make people coordinators, and can demote or disable each other. Coordinators can invite members and disable them. To allow only those who are invited, edit share/joining.stet.

## When two questions have the same words
One test keeps a question from being on the ballot twice, finds the copies that an erasure reaches, and matches a question with last time's (src/questions.stet):
- Capitals and invisible characters don't count, and nor does the way that an accent was typed.
- All quotation marks and apostrophes count as one mark, as do the \` and ´ that people type for them.
- A closing question mark or full stop in any script doesn't count. Nor does a closing semicolon, which is how Greek's question mark is typed.
- A space counts only between two letters or between two digits. So "5 mg" is "5mg", but "1 5" isn't "15", and "a typical" isn't "atypical".

It goes by the characters, and not by what they mean. Any other difference makes another question, such as a spelling, an accent, a hyphen, a comma, an exclamation mark, an opening ¿, quotes that are left out, or a question mark inside the closing quote. A coordinator has to spot those, and merge or erase each. It can also join two that differ, such as 5' and 5".

## Questions that run from the right
Wherever a question is shown, typed or printed, it runs in the direction of its first letter. So an Arabic or Hebrew question that begins with a Latin word, such as a drug's name, still runs from the left and can be misread, and an English one that begins with a Hebrew word runs from the right. Reword it to begin in its own script. While it's being typed, each line goes by its own first letter. The spreadsheet has just the saved words, so their direction there is up to the program that opens it.

## What's proved
About the count, for any ballots (src/ranking.stet and src/counting.stet):
- All of a group's voters together weigh the same as any other group's, however many they are.
- The list has ten different questions, or all of them if there are fewer. Each participating group's leading question is on it. Any other that's on it beats all those left off, by the exact sum of the percentages and then by age.
- A vote's result, called its outcome, begins with that list, numbered in order of score. If any group has one or two voters, it's oldest first instead, and nothing is numbered. The questions that missed follow, by the scores of the groups that have figures.
- Each question has exactly one row, and each group's turnout is the number of its members who picked something.
- For a group of three or more voters, each row says how many of them picked that question. Their leading question is named as their first choice, and no other is.
- A score is the exact sum of the percentages, to the nearest tenth. A percentage is worked out to the nearest whole one (share/outcome.stet). In both, a half is rounded up.
- For a group of one or two voters, the outcome has no counts and names no first choice, and then no question has a score. Otherwise every question has one.
- What such a group picked affects nothing in the outcome but which ten are listed. Two votes that have the same turnout, the same counts in the other groups and the same ten have exactly the same outcome. The ten alone can still give their picks away, as "What isn't hidden" explains.

About every change to the saved data, whichever call or job makes it (`State.rules` in src/state.stet):
- Voting never closes without an outcome. An outcome is only saved as voting closes. After that its turnout, order, places and figures never change, and a question's words can only become "Removed because it had personal details."
- As it's first saved, that outcome is the count of the round's own ballots, each once, with its accepted questions oldest first (src/true_count.stet). A question is as old as the oldest of itself and the suggestions that are merged into it, and the count is told nothing else about those.
- Nobody can change another member's group or picks. A member's group can't change after voting opens. Picks change only while voting is open, and only to questions on the ballot. Once a round has closed or been canceled, none of its ballots is added or changed.
- A vote never opens with the same words on its ballot twice.
- The questions can't change once voting has opened, apart from being erased, and nothing on the ballot changes while it's open. So nothing is merged or taken out after that. Before it, a member can only change their own suggestion, and can't accept or merge it. A question keeps its author, and a declined one can only be removed or erased.
- Every merged suggestion belongs to exactly one question that's on its own round's ballot, and isn't on the ballot itself. It can't be reworded, apart from being erased, and only a coordinator can move it or take it out, though its author can remove it. Once it's out, it's waiting, or declined for personal details if it was erased or its question was declined for them.
- While a round's suggestions are stopped, nobody but a coordinator adds a question to it or changes one. A member can at most remove their own.
- Only a coordinator can erase a question once voting has opened. Its words leave the ballot and the outcome together.
- No erasure leaves a merged or declined copy in its round. If it's of a question that was waiting or on a ballot, or of a merged suggestion while its round is collecting, no round keeps those words, except on a question that's waiting or on the ballot of a round that's collecting or voting.
- Only a coordinator can start or change a round, apart from closing it at its deadline. A round starts only after the last has finished, and never goes back a stage.

About some of the calls that the page makes:
- A member who has a group can pick any question on the ballot while voting is open, up to five, or take a pick back. That tick is saved as it was sent, and their other picks stay. A choice of group that's accepted is the one that's saved.
- The turnout is that of the round's ballots, and the list of accepted questions has exactly those, oldest first, or none if the round was canceled.
- A round's report is its saved outcome, with the number of suggestions that are merged into each question. Anyone gets it once it's published, and until then coordinators do and nobody else does. Nobody gets a canceled round's. The list of results has only published rounds.
- A coordinator can stop or allow suggestions just while the round is collecting, and that choice is the one that's saved.
- A merge is refused if a ticked question, or the one that they're going into, is no longer as the page sent it: in its words, topic, status or merged suggestions. A merge that's taken moves every ticked question, with all that was merged into it, into the chosen or new question, and changes no other. It's only tested that a fair merge is taken, and that the page sends each question as it was when it was ticked.
- Taking a suggestion out of a merge changes just that one.
- A Decline is only taken if the question is as the page sent it, by the same test as for a merge, and one that's refused changes no question. It's only tested that a fair one is taken, and that the page sends the question as it was when Decline was pressed.
- Declining a question takes out all that are merged into it. If it's for personal details, those with the same words are declined for that too. If it's for any other reason, no other question and no outcome changes.
- A coordinator can erase any question that was on the ballot of a closed or published round. It loses its words, as does all that was merged into it.
- Erasing that, erasing a merged suggestion and declining for personal details all reach the same questions (src/erasing.stet). Those are the merged and declined copies in every round, and the copies on any ballot whose vote is over. Such a ballot's copy takes along what was merged into it, and that round's merged and declined copies of those. Each loses its words and nothing else, and the erasure touches no other question.
- After any of those, no list whose vote had closed has the words, provided that the list had its ballot's words, as the count saves them.
- The calls for a member's group, picks and suggestions give only their own, and the picks only until the vote closes. A merged suggestion comes with the current words of the question that it went into.

About the comparison in a report (src/comparing.stet):
- It's with the last round that was published before that one, and there's none only if there's no such round. The report's own outcome is still the saved one.
- Every question has an entry for last time. If that round's ballot had a question with the same words, the entry says how that one did. If not, the question is called new, or possibly new if anything was erased from that ballot. An erased question is matched with no other.
- Those that are no longer in the ten are the earlier ten that have no match in this ten, in their order and with their places. Any that an erasure leaves in doubt are only counted.
- Even after an erasure, no question that was on the earlier ballot is called plainly new or given the wrong place, and none that's still in the ten is said to have left it. That holds so long as neither ballot had the same words twice.
- A mark says up, down or the same place only for a question that has a number in both lists, and for those it always says the right one (share/comparison.stet). The other marks' words, and the column's, are only tested.

About an outcome that was saved in version 1, which always had numbers (src/saved_outcome.stet):
- It keeps its turnout, its ten, and every row with its figures. The questions that missed keep their order.
- If a group had one or two voters, it's read with no numbers, and with its listed questions first, from the oldest. Any other keeps its order and its numbers.

The compiler checks that only three functions can open a saved ballot: the one that gives members their own, the final count and the rules. The turnout's index also reads its group, and whether it has a pick. It's proved that the count runs only on a closed round.

### Where the proofs stop
- They take Stet's store and sign-in on trust. They know when a question was suggested by its id, and trust that a later id sorts later. It's only tested that questions keep their order when a round begins with the last one's.
- Telling whether two questions have the same words is only tested. Every claim about copies, repeats or matches takes that test's word for it.
- That the repeat of an earlier save isn't answered with erased words is only tested.
- They say nothing of a call that crashes, which saves nothing. That the count never does is only tested.
- They cover what this release saves. An outcome that an earlier one saved isn't counted again.
- They end at the server's reply, apart from working out a percentage and choosing a mark. That the page puts the right one beside each question is only tested, as is all else that it does.
- They don't stop some other call from giving away a secret. Any of the server's code can read an unpublished outcome, a suggestion's author or the index of each group's voters, or test a guess at a whole ballot.

## What's checked as it runs
- Whenever a row is made, a ballot has at most five picks, and a suggestion that was declined for personal details has none of its words.
- At every change, only a coordinator can set someone else's name.
- The proved rules about changes are checked then too, apart from those that an outcome is the true count, that a vote opens with no words twice, and that an erasure leaves no copy. A merged suggestion's home is checked whenever the status of either changes.

## What's only tested
- That the other calls work when they should, and their other refusals, such as a question that's already on the ballot, or opening a vote with a suggestion unanswered.
- Everything on the page. The list, chart, table and spreadsheet are compared with a vote that was worked out by hand. The count is also compared with a slow model, and run on 5,000 ballots. Merging, taking out, erasing, age and late Declines are compared with another, and what an erasure reaches in three rounds with a third. The tests check that each screen gives a question its own direction, and leave the drawing of it to the browser. The comparison is read back from the page and the spreadsheet, and checked on generated rounds against what was really asked.
- That no call lets a member see or change what's another's, or do what's only for coordinators. That test tries every call through a whole round, and then on a round that's collecting, voting, closed or published.
- That no reply gives away a member's picks, their group, a waiting, merged, declined or erased suggestion, a question's author, or a result or a number of merged suggestions that isn't published. Each of those tests plays a scene twice, changing only the secret, and compares what others are sent. Those that close and publish the round have a lone clinician vote in two ways that give the same ten, two patients swap ballots in a group whose figures are shown, and two voters swap groups. Two more go on to a second list, whose comparison mustn't tell an erased question's words or a lone clinician's picks. They don't compare how long a reply takes, and `stet test -v` lists the writes that a scene couldn't try.
- That an erased question's words, or a merged suggestion's, are then in no reply, even in the repeat of an earlier save, and that the next round leaves it out.
- Which words are the same, on generated questions in several scripts, and that any which the last release took to be the same still are.
- That the server's log is the same whichever group a member chooses, and whatever they pick or suggest.
- Out-of-date screens, lost replies, calls that race, deadlines and restarts, merging in a round that an earlier release began, opening a ballot on which one let the same words twice, and comparing two lists that one published.

## What isn't hidden
Whoever can read the server's files or backups can read every ballot, and may find a suggestion's words there after it's been erased.

An erasure takes the same words out of every round, with one limit: a copy that's waiting or on the ballot of a round that's collecting or voting stays. While that round is collecting, reword the copy or decline it for personal details. Once its vote has opened, members go on reading it. Erase it on that list's page after voting closes, or it's published with the list. If the round is canceled instead, the next can inherit it, and has to decline it. Nothing remembers erased words, so they can also be suggested again.

Only the words that the coordinator chose reach other rounds. A suggestion that was merged into them loses its words in that round, and keeps them in any other. Declining a question sends those back to waiting, with their words. Once voting has opened, a merged suggestion has no Erase button of its own, and goes along with the question that it went into, after voting closes. Only its author is sent its words meanwhile.

Erasing doesn't reach a page that was printed or a spreadsheet that was downloaded, the round's own title and introduction, or a question that tells the same details in other words. An erasure that an earlier release made reached only its own round, so erase one of the copies that it left, and the rest go too.

Members aren't sent how many suggestions were merged into a question until the list is published, but they can tell something. They see a question leave the ballot when it's merged, and one that's ahead of its own age in the ballot's order has an older suggestion merged into it.

Times give things away. Members see each group's turnout as it changes, so someone who knows just when you voted could tell your group. A question's id shows when it was suggested, and coordinators can tell when each member joined, so they could guess that a newcomer wrote it. The server's log names who made each write, and when, so it shows who suggested each question. Keep it as private as the data.

A group's figures can tell what its voters picked, however many they are. A figure of 100% tells a pick of everyone who voted in that group, and 0% tells that none of them picked it. Voters can also subtract their own picks: if two of three picked a question and you didn't, both the others did. A coordinator can cancel a round after seeing its result, since a spoiled vote needs a way out. If it's run again, they can subtract one result from the other, which can show the picks of someone who voted in only one.

If a group has one or two voters, which ten questions are listed can still show what they picked, and at worst their whole ballot. Their votes count in full, since the equal voice is the point, so a listed question that the other groups hardly picked may well be theirs. Their ballot warns them of that until three of their group have voted, and the coordinator is warned before closing the vote and before publishing. The count of voters can fall again, if someone takes back all their picks, so a member who voted with no warning can still end up in a small group.

Nobody checks who is in a group, so one false clinician could weigh as much as all the patients, and one person with two email addresses could vote twice. With two accounts in the group of a lone voter, they'd have its figures shown, and could read that voter's ballot. An association that fears this can turn off open joining, though a coordinator could still invite addresses of their own.

## Finding your way
- src/ is the server. Start with state.stet, rules.stet and access.stet. The files that routes.stet lists export what the page calls, and the .tests files beside them have the tests.
- share/ has the types that the server and the page both use.
- site/ is the page, which starts in site/src/app.stet. It uses Stet's look, data table, dialogs, menus, combobox, toasts, notices and icons. Stet has no chart, so that's plain HTML and CSS. The ballot is a list of checkboxes, since a table that can be sorted would undo its shuffled order. The coordinator's two lists are cards and not data tables, since they share one search and one set of ticks, and each card has its own editor and merged suggestions. They keep their ticks in the data table's `Selection`. The results are one page and not tabs, so that they print whole. "No longer in the ten" is a plain list, as the ten are, since its order is fixed.
- A merge sends each ticked question as it was seen, and a request can have 2 MB. That's some 5,000 questions of the greatest length in English, or 1,800 in any script. More have to be merged in two steps.
- Draw a question's words in a `<bdi>`, or pass them through `isolated` for plain text.
- After changing a saved type, run `stet accept`.

## Putting it online
`stet release` writes the server, with the page in it, to out/. Stet's pages are experimental, and `stet doc KNOWN.pages` lists their known bugs.

For a hosting service, run `stet release --verify --target x86_64-linux-gnu` and then `stet deploy docker`, which adds a Dockerfile and out/backup. Ship everything in out/, and give it these settings. `stet doc DEPLOY BACKUPS` has the rest.
- HOST=0.0.0.0 serves other machines, and PORT is 8080 by default. HOSTS lists the names that people call it by, separated by commas, such as notes.example.com or a router's nas.lan or nas.fritz.box. The server refuses any other, apart from an address or a local name such as localhost.
- STET_BEHIND_PROXY=https says that a proxy in front of it handles TLS. With no proxy, as on a local network, set it to `none`. Passwords and cookies then travel unencrypted.
- DATA is the folder that it saves in, which has to be on a disk that lasts. After the first start, set DATA_THERE=1, so that it won't start empty if that disk is missing. Back it up with `out/backup --from FOLDER --to NEW_FOLDER`, and never with cp.
- ADMIN_EMAIL and ADMIN_PASSWORD add an admin. Use an address that's yours, since its mail can reset the password. If no admin can sign in, a new address adds another.
- SMTP is the mail relay's HOST:PORT, and SMTP_LOGIN is user:password@HOST if it needs a login. MAIL_FROM is the sender's address, and SITE_URL is where a mail's links lead.

Back up before you deploy. A release that saves outcomes in version 1 won't start on data that this one has used, and one that can't stop suggestions may refuse to once a coordinator has stopped them. One that can't merge refuses to once a suggestion has been merged. If an old log has an `audit: target` line for `set_pick`, it has members' picks, so delete it.
