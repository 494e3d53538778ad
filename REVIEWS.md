# Reviews

## 2027-01-09, at 9826280

### What I tried
- The built server, through six rounds of about 1,000 questions, with 60 members picking at once and a `kill -9` before each close and after each publication. Every ten and every comparison matched a separate model that uses exact fractions. Closing and the report each took under 30 ms.
- Scenes with late, lost and offline ticks, two coordinators on one question, typing whose form goes away, deadlines at a change of clocks and far ahead, a coordinator inviting an admin's address, and addresses of lists that don't exist.
- Percentages that end in a half, and questions with formulas, markup, line breaks and long links, on the page and in the spreadsheet. I looked at pictures of the list at desktop width and in print, and of the ballot on a phone.

I found nothing wrong in the count, and no way for a member or a visitor to read or change what isn't theirs, beyond the gaps listed last. I didn't try data from an earlier release.

### Bugs

**1. Declining a question for personal details leaves those details in a declined copy, which no coordinator can erase.**
- Input: Ann sends "Why did my son Jo Example's liver fail at 6?" twice. A coordinator accepts the first, and declines the second as "Already on the ballot". They then notice the name, and decline the first with "Has personal details (erase it)".
- Right: the words are gone from the round, as they are when a question is erased from a result or while it's merged. SPEC.md keeps no medical details. NOTES.md says that one declined for personal details is erased, and that nobody is shown an erased question's words from that round again, "not even their author".
- Seen: the words leave the coordinator's screen, with no warning of a copy. Ann's "Your suggestions" still has them in full. Declining the copy again gives "That question has already been declined.", and erasing it after the vote gives "That question isn't on the ballot." Once voting opens Ann can't remove it either. After publication and a restart, the words are still in a saved row, and `questions.mine(1)` still sends them to her.

**2. A late Decline of a waiting suggestion takes it off the ballot for good, and undoes another coordinator's merge.**
- Input: S1, S2 and S3 are waiting. Cora presses Decline on S1, chooses "Already on the ballot" and confirms, while her tab is `:offline` or has `:late_request(5s)`. Before that arrives, another coordinator accepts S1 and merges S2 and S3 into it. Then her connection comes back.
- Right: it's refused, and she's told that S1 has changed, as with a late merge, Take out or Erase. She decided on a waiting suggestion with nothing merged into it, and declining is final.
- Seen: it's taken, with no warning to either of them. The ballot goes from S1 (with S2 and S3) to empty, and S2 and S3 are waiting again. S1's author reads "Declined. A question on the ballot already asks this.", though none does. Cora never got the dialog's warning that merged suggestions would go back.

**3. The same words with another style of quotes, spacing or question mark count as another question, so the comparison says what isn't true.**
- Input: round 1 is published with `What causes “brain fog”?` at place 1. Round 2 begins empty, a coordinator adds `What causes ‘brain fog’?`, and it comes first again.
- Right: "Same place". NOTES.md says that words are the same "whatever their capitals, spacing, style of quotes, or closing question mark or full stop", and that all that the comparison says is true.
- Seen: the public page and its table call it "New", and "No longer in the ten" has `What causes “brain fog”?`, "Was at place 1".
- Both of those can also be on one ballot, where they'd split their votes. So can both of each pair here:
  - `What causes "flares"?` and `What causes 'flares'?`
  - `Hilft „Pacing“?` and `Hilft "Pacing"?`
  - `Le « pacing » aide-t-il ?` and `Le "pacing" aide-t-il?`
  - `Is diet/exercise useful?` and `Is diet / exercise useful?`
  - `Is 5 mg enough?` and `Is 5mg enough?`
  - `原因是什么？` and `原因是什么`
  - `ما هو السبب؟` and `ما هو السبب`

### For the owner to decide
README.md or NOTES.md names or implies each of these, so they look deliberate. I tried each, and each could hurt someone.
- **A small group's ballot can be read from the public list.** With 20 questions, three patients picked among Q1 to Q3, and a lone clinician picked Q16 to Q20. The ten were Q1 to Q5 and Q16 to Q20, which tells all five picks. SPEC.md says that individual picks are never displayed.
- **That can happen to someone who was promised otherwise.** The third clinician to vote read "Only you can see your picks." Another then took back their only pick, and the third's Q19 and Q20 stood out in the published ten.
- **A larger group's picks can be worked out too.** A figure of 100% tells a pick of everyone who voted. With eve@ and eve+2@, one person joined a lone clinician's group twice, and the table then showed that clinician's picks at 33%. A coordinator who previewed a result, canceled and ran the vote again could subtract, and get the ballot of the one member who didn't come back. And the turnout changes as someone votes, which tells their group.
- **Personal details that are erased in the later round are still on its public page.** A question in round 1's ten was declined for personal details in round 2, and round 2's page printed it in full under "No longer in the ten". The same happened when it was erased from round 2's table. It has to be erased in round 1 too, and the Decline dialog doesn't say so.
- **Personal details on an open ballot can't be erased, and canceling brings them back.** Round 2 began with round 1's questions, and its vote opened. A coordinator erased one from round 1 and canceled round 2. Round 3, begun with the last round's questions, had it on the ballot again for every member to read. The canceled round's copy can never be erased.
- **One missed tick loses a canceled ballot.** If the next round is started without "Begin with the last round's questions", nobody can read or copy those questions again, and the new round can't be canceled while it's collecting.
- **One erasure blurs every "New".** Erasing a question that had missed round 1's ten made an unrelated new question read "New, or erased last time". This is NOTES.md's first open question.

## 2027-01-09, a second review, at c00b794

### What I tried
I looked where the review above didn't, and haven't repeated its findings.
- Data from the first release (b9b062c), with two published lists and a vote whose deadline passed while the server was down. I also went back to earlier releases, cut the journal short, reached it through a link and started a second server on it. Each release either read the data or refused to start, as README.md says.
- Accounts: joining with an invited or a taken address, expired codes, two admins demoting each other at once, a session that ends during a tick, and two members sharing a browser.
- The built page in Chromium: clicks before its script has come, printing in dark mode, and 1,500 waiting suggestions beside 300 accepted ones. Searching those, ticking all and merging 713 each took under half a second.
- Sorting the table, searching, two coordinators editing at once, erasing while someone else's reply is lost, and ballots of 2,400 questions of the greatest length.

I found no wrong count, no lost vote, and no way to read or change what's another's. All four bugs are small.

### Bugs

**1. A question in Arabic or Hebrew that has Latin words is shown in the wrong order, which can reverse its meaning.**
- Input: `هل IVIG أفضل من CBD؟` or `האם IVIG עדיף על CBD?` goes on the ballot. Both ask "Is IVIG better than CBD?"
- Right: it reads from the right, with IVIG before CBD. The app takes questions in any script, and people should vote on what was asked.
- Seen: in Chromium, the ballot and the published list lay its parts out from the left. Read from the right, it says "?CBD better than IVIG is". One Latin word is enough to swap a question's halves, as in `هل يساعد CBD في تخفيف الألم؟`.

**2. A coordinator can close a vote that has a lone voter, without having been warned.**
- Input: three patients and three caregivers have voted, so the coordinator sees no warning. They press "Close voting now" and confirm. Before that request arrives, the first clinician picks Q16 to Q20.
- Right: it's refused, and they're shown the warning, as Open voting is refused if the ballot has changed. README.md says that for a group of one or two "the coordinator is warned before closing the vote". They could then have waited for more clinicians.
- Seen: the vote closes for good, and the warning first appears afterward. The list has no numbers or scores, and Q16 to Q20 stand out in its ten. They can only publish that, or cancel the round. It also closes if the clinician votes while the dialog is open, though the dialog says nothing of it.

**3. A round that begins with an old ballot's questions can have the same words twice, and its comparison is then false.**
- Input: under b9b062c, put `Q1?` and `Q1` on one ballot. Upgrade, start a round with "Begin with the last round's questions", and open its vote.
- Right: the new ballot has those words once, or voting doesn't open until it does. NOTES.md says that the same words can't be on the ballot twice, and makes an exception only for comparing with an old ballot.
- Seen: both are carried over and voting opens with no warning, so they split their votes. `Q1` had missed the ten in the round before, and the new report gives its last place as 1, which was that of `Q1?`. Between two earlier lists, `Q1` fell from place 1 to missing the ten, and wasn't among those that are no longer in it.
- Mending bug 3 of the review above would put such pairs in today's data too.

**4. A suggestion that's declined for personal details is still sent in the repeat of an earlier save.**
- Input: Ann rewords her suggestion to "Tom's kidneys". A coordinator declines it with "Has personal details (erase it)". Her `questions.reword` call is then repeated with the same Idempotency-Key, as after a lost reply.
- Right: the reply is withheld, as it is after a merged suggestion is erased. NOTES.md says that nobody is sent an erased question's words again, "not even their author".
- Seen: the server answers with "Tom's kidneys". Her own request has those words too, so this breaks the rule but tells her nothing new.

### For the owner to decide
- **Opening the vote drops a coordinator's unsaved rewording.** Cora typed new words for Q2, didn't press Save, and opened voting. The ballot was fixed with the old words, and only then did a notice quote what she had typed. If she was taking out a name, it stays until the vote closes. Publish does stop for unsaved words.
- **Personal details stay if a suggestion is declined for another reason.** After "Not a research question", declining it for personal details gives "That question has already been declined." Unlike bug 1 of the review above, this needs no copy.
- **On a phone, a member can't list their picks.** The tray has only their number. With five picked among 303 long questions, changing one means finding it in a shuffled page that's about 40 screens long.
- **An expired invitation keeps someone from joining, though joining is open.** After a week, "Create an account" is refused and "Forgot your password?" sends nothing. Both say to ask for another invitation, but not whom to ask, so they could miss the vote.
- **A search for two words finds nothing if they're separated by a wide space,** which Japanese keyboards type. `痛み 疲労` found its question, and `痛み　疲労` didn't.
- **The 2 MB limit applies to opening a vote too.** README.md gives it only for merging. With about 2,600 Chinese questions of the greatest length, opening gave "the request is too large". 2,400 worked.
