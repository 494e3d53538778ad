# Our Ten Research Questions

This is a web app in which a rare disease community chooses the ten questions that it most wants researchers to answer. Members suggest questions and vote on them, as patients, caregivers or clinicians. A coordinator runs each round and publishes its top ten, with a chart of where the groups agreed and differed. The app asks for no medical details, and doesn't display anyone's picks.

The three groups have an equal voice, however many of each take part. A question's score is the sum of the percentages of each group's voters who picked it. So if 30 of 100 patients, 10 of 20 caregivers and 3 of 4 clinicians pick it, it scores 30 + 50 + 75, which is 155. Each group's first choice has a place in the ten, and the rest go to the highest scores, with a tie going to the older question.

SPEC.md is the owner's brief, and NOTES.md has the exact rules.

## Running a round

You can play every part yourself. Start the app, which needs Stet and Node 22.15 or later:

    ADMIN_EMAIL=you@example.com ADMIN_PASSWORD=a-long-password stet run --watch

Open http://127.0.0.1:8081, and sign in with that address and password. You're an admin, so you can also do all that a coordinator or a member can.

1. **Start the round.** Under Coordinate, enter the title "Our priorities" and press "Start collecting questions".
2. **Suggest a question.** Under Take part, press "I'm a patient". Type "Does rest help?", choose the topic Treatment and press "Send suggestion".
3. **Make the ballot.** Under Coordinate, press Accept on that suggestion. Then type "Does diet help?", choose Treatment and press "Add to the ballot". This is also where you can reword or decline suggestions, merge those that ask the same thing, and stop new ones while you finish.
4. **Open the vote.** Choose tomorrow as the last day, press "Open voting" and confirm. The ballot and each member's group are now fixed.
5. **Vote.** Under Take part, tick "Does diet help?". Each member can pick up to five.
6. **Close the vote.** Under Coordinate, press "Close voting now" and confirm. Otherwise it closes by itself at the end of its last day.
7. **Publish the list.** Press Publish and confirm. Anyone can now read it at http://127.0.0.1:8081/results/1, print it or download its figures.

Your list has "Does rest help?" and then "Does diet help?", with no numbers. That's because a ranking could show what a group of one or two voters picked, so such a list is shown oldest first. If two more patients join and make the same pick before step 6, "Does diet help?" is number 1, with a score of 100.0. The chart appears once two groups each have three voters.

People join with a code that's mailed to them, which `stet run` prints instead. Under People, coordinators can invite and disable members, and admins can also give out roles, and demote or disable each other. To allow only those who are invited, edit share/joining.stet. The app sends no mail about a round, so tell your members when to vote.

The next round can begin with the last one's questions, and its list says how each has moved. If a question has personal details, decline it for that reason before the vote, or press Erase beside it in its list's table afterward.

## What's proved

`stet prove` shows that these hold for every input. The server's rules about saved data hold whichever call or job makes a change.

**The count**
- All of a group's voters together weigh the same as any other group's.
- The list has ten different questions, or all of them if there are fewer, and the leading question of each group that voted is among them. Any other that's listed beats all those left off, by its exact score and then by age. They're numbered in order of score.
- Each question has one row, and the turnout, counts, first choices, scores and percentages are right, with a half rounded up.
- A group of one or two voters has no counts and no named first choice. The ten are then oldest first, with no numbers or scores, and that group's picks affect nothing in the result but which ten are listed.
- Voting never closes without saving the count of that round's own ballots and accepted questions. After that, only an erasure changes it, and that takes only words.

**Rounds and votes**
- Only a coordinator can start or change a round, apart from its closing at the deadline. One runs at a time, and it never goes back a stage.
- A member who has a group can pick up to five questions on the ballot while voting is open, and each tick is saved as it was sent. Picks change at no other time, a member's group can't change after voting opens, and nobody can change another's group or picks.
- The calls for a member's group, picks and suggestions give only their own, and the picks only until voting closes. Only three functions can open a saved ballot: the one that gives members their own, the final count and the rules. The turnout's index also reads its group, and whether it has a pick.
- Anyone gets a published result. Only coordinators get one before that, and nobody gets a canceled round's. It comes with the right number of suggestions merged into each question.

**Questions**
- A member can change only their own suggestion, and can't accept or merge it. While suggestions are stopped, they can at most remove it. A question keeps its author, and a declined one can only be removed or erased.
- A vote never opens with the same words on its ballot twice. Nothing on an open ballot changes, and after that its questions can only be erased, by a coordinator.
- Each merged suggestion belongs to one question on its round's ballot, and can't be reworded. A merge moves just the ticked questions and what was merged into them. Taking one out changes no other, and declining a question takes out all that were merged into it.
- A merge or a Decline is refused unless its questions are still as the page sent them.
- A coordinator can erase any question on a closed or published list. Every way of erasing reaches the same questions: merged and declined copies in every round, copies on a ballot whose vote is over, and what was merged into those, with its merged and declined copies in that round. Each loses only its words, and no list whose vote had closed still has them, provided that it had its ballot's words, as the count saves them.

**Earlier lists**
- A list is compared with the last one published before it, and each question gets the result of the one that had the same words, if there was one and neither is erased. Even after an erasure, none is wrongly called new, given a wrong place or wrongly said to have left the ten, so long as neither ballot had the same words twice.
- A mark says up, down or the same place only if a question has a number in both lists, and then it says the right one.
- A result that was saved in version 1 keeps its ten and all its figures. It loses its numbers and their order only if a group had one or two voters.

The proofs take Stet's store and sign-in on trust, and trust that a later id sorts later. They say nothing of a call that crashes, which saves nothing, and they don't recount a result that an earlier release saved. They don't stop some other call from giving away a secret, since any of the server's code can read an unpublished result, a suggestion's author or the turnout's index, or test a guess at a whole ballot.

Most of the proved rules about saved data are also checked at every change. Three more are only checked as the server runs: that a ballot has at most five picks, that a suggestion declined for personal details has none of its words, and that only a coordinator can set someone else's name.

## What's only tested

`stet test` runs the tests, which include the round above.
- Everything on the page is only tested, apart from working out a percentage and choosing a mark. The list, chart, table and spreadsheet are compared with a vote that was worked out by hand. The tests check that each question is given its direction, and leave the drawing to the browser.
- Telling whether two questions have the same words is tested on generated questions in several scripts. Every proof about copies, repeats or matches takes that test's word for it.
- It's only tested that a fair merge or Decline is taken, that the page sends each question as it was seen, that a new round keeps the last one's order, that the count never crashes, and that the other calls work and refuse when they should. The count, merging and erasing are also compared with slow models, and the count is run on 5,000 ballots.
- Every call is tried at each stage of a round, to check that a member can't see or change what's another's, or act as a coordinator.
- Secrets are tested by playing a scene twice, changing only the secret, and comparing what others are sent. That covers picks, groups, authors, suggestions that aren't on the ballot, erased words and unpublished results, but not how long a reply takes. `stet test -v` lists the writes that a scene couldn't try.
- Tests check that erased words aren't sent in the repeat of an earlier save, and that the server's log is the same whatever a member chooses, picks or suggests.
- They also try out-of-date screens, lost replies, calls that race, deadlines, restarts and the data of earlier releases.

## Limits

**What can be learned about a member**
- Whoever can read the server's files or backups can read every ballot, and may find erased words. The log shows who suggested each question, so keep it as private as the data.
- If a group has one or two voters, which ten are listed can show what they picked, and at worst their whole ballot. Their ballot warns them, and the coordinator is warned before closing and publishing. But a lone voter's picks may arrive just before "Close voting now", so the coordinator isn't always warned in time. A member who voted with no warning can also end up in a small group, if another takes back all their picks.
- Any group's figures can tell something. 100% or 0% tells of everyone who voted in it, and voters can subtract their own picks. A coordinator who sees a result, cancels the round and runs it again can subtract one result from the other.
- Times give things away. The turnout changes as you vote, which could tell your group, and a question's id shows when it was suggested, which could tell a coordinator that a newcomer wrote it.
- Nobody checks who is in a group. One false clinician could weigh as much as all the patients, and someone with two addresses could vote twice, or join a lone voter's group twice and read their ballot from its figures. Turning off open joining helps, though a coordinator could still invite addresses of their own.
- Members can tell something of merges before the list is out, since they see a question leave the ballot or move up its order.

**What erasing doesn't reach**
- A copy that's waiting or on the ballot stays while its round is collecting or voting. Reword it or decline it for personal details before the vote opens. After that, erase it once voting closes, or it's published. If the round is canceled instead, the next can inherit it, and has to decline it.
- A suggestion that was declined for another reason has no Erase of its own. Nor has a merged one once voting has opened, though it goes when its question is erased. Only their authors are sent those.
- Only the words that the coordinator chose reach other rounds. What was merged into them keeps its words in any other round, and goes back to waiting with them if its question is declined.
- Erasing doesn't reach a printout, a download, a round's title and introduction, or the same details in other words, and nothing stops the words from being suggested again. An earlier release's erasure reached only its own round, so erase one of the copies that it left, and the rest go too.

**How words are read**
- Two questions have the same words if they differ only in capitals, invisible characters, how an accent was typed, the style of a quotation mark or apostrophe (including \` and ´), or a closing question mark, full stop or semicolon, which is Greek's question mark. A space counts only between two letters or two digits, so "5 mg" is "5mg", but "a typical" isn't "atypical".
- Any other difference makes another question, such as a spelling, an accent, a hyphen, an exclamation mark, an opening ¿ or a question mark inside the closing quote. A coordinator has to spot those, and merge or erase each. The test can also join two that differ, such as 5' and 5".
- A question is shown, typed and printed in the direction of its first letter, so reword an Arabic or Hebrew one that begins with a Latin word, or the reverse. While it's typed, each line goes by its own first letter, and in the spreadsheet its direction is up to the program that opens it.
- A search isn't split at a wide space, which Japanese keyboards type.

**Other limits**
- Opening the vote drops an unsaved rewording.
- A canceled ballot is lost unless the next round begins with its questions.
- A phone shows how many picks a member has, but doesn't list them.
- An expired invitation keeps someone from joining until they're invited again.
- "We agreed" in the chart speaks only of the groups that have figures.
- A request can have 2 MB, and a merge sends all its questions. That's some 5,000 of the greatest length in English, or 1,800 in any script, so merge more in two steps. The limit applies to opening a vote too, which sends the whole ballot.

## Finding your way

- src/ is the server. Start with state.stet, rules.stet and access.stet. The files that routes.stet lists export what the page calls. After changing a saved type, run `stet accept`.
- The .tests files in src/ are named for what they test, and src/helpers/ has the steps that they share. Start with readme.tests, which plays the round above, and helpers/running.tests.
- share/ has the types that the server and the page both use.
- site/ is the page, which starts in site/src/app.stet. Draw a question's words in a `<bdi>`, or pass them through `isolated` for plain text.

The page uses Stet's look, data table, dialogs, menus, combobox, toasts, notices and icons. Stet has no chart, so that's plain HTML and CSS. The ballot, the ten and "No longer in the ten" aren't data tables, since sorting would undo their order. Nor are the coordinator's two lists, since they share one search and one set of ticks, and each card has its own editor. The results aren't in tabs, so that they print whole.

## Putting it online

`stet release` writes the server, with the page in it, to out/. Stet's pages are experimental, and `stet doc KNOWN.pages` lists their known bugs.

For a hosting service, run `stet release --verify --target x86_64-linux-gnu` and then `stet deploy docker`, which adds a Dockerfile and out/backup. Ship everything in out/, and give it these settings. `stet doc DEPLOY BACKUPS` has the rest.
- HOST=0.0.0.0 serves other machines, and PORT is 8080 by default. HOSTS lists the names that people call it by, separated by commas, such as notes.example.com or a router's nas.lan or nas.fritz.box. The server refuses any other, apart from an address or a local name such as localhost.
- STET_BEHIND_PROXY=https says that a proxy in front of it handles TLS. With no proxy, as on a local network, set it to `none`. Passwords and cookies then travel unencrypted.
- DATA is the folder that it saves in, which has to be on a disk that lasts. After the first start, set DATA_THERE=1, so that it won't start empty if that disk is missing. Back it up with `out/backup --from FOLDER --to NEW_FOLDER`, and never with cp.
- ADMIN_EMAIL and ADMIN_PASSWORD add an admin. Use an address that's yours, since its mail can reset the password. If no admin can sign in, a new address adds another.
- SMTP is the mail relay's HOST:PORT, and SMTP_LOGIN is user:password@HOST if it needs a login. MAIL_FROM is the sender's address, and SITE_URL is where a mail's links lead.

Back up before you deploy. A release that saves outcomes in version 1 won't start on data that this one has used, and one that can't stop suggestions may refuse to once a coordinator has stopped them. One that can't merge refuses to once a suggestion has been merged. If an old log has an `audit: target` line for `set_pick`, it has members' picks, so delete it.
