# Our Ten Research Questions

A web app in which a rare disease community chooses its research priorities. Members suggest questions, take part as patients, caregivers or clinicians, and each pick up to five. A coordinator then publishes a top ten in which the three groups have an equal voice, with a chart of where they agreed and differed. SPEC.md is the brief, and NOTES.md has the rules.

    ADMIN_EMAIL=you@example.com ADMIN_PASSWORD=a-long-password stet run --watch

Open http://127.0.0.1:8081, sign in as that admin, and start a round under Coordinate. Anyone else joins with a code that's mailed to them, which `stet run` prints. The chart needs at least three voters in each of two groups. The server also starts with no settings, though it then has nobody to start a round. `stet test` runs the tests, and like `stet run --watch` it needs Node 22.15 or later.

Admins make people coordinators, and can demote or disable each other. Coordinators can invite members and disable them. To allow only those who are invited, edit share/joining.stet.

## What's proved
About the count, for any ballots (src/ranking.stet and src/counting.stet):
- All of a group's voters together weigh the same as any other group's, however many they are.
- The list has ten different questions, or all of them if there are fewer. Each participating group's leading question is on it. Any other that's on it beats all those left off, by the exact sum of the percentages and then by age.
- The outcome begins with that list, numbered in order of score. If any group has one or two voters, it's oldest first instead, and nothing is numbered.
- For a group of one or two voters, the outcome has no counts and names no first choice, and then no question has a score.
- What such a group picked affects nothing in the outcome but which ten are listed. Two votes that have the same turnout, the same counts in the other groups and the same ten have exactly the same outcome.

About an outcome that was saved in version 1, which always had numbers (src/saved_outcome.stet):
- If a group had one or two voters, it's read with no numbers, and with its listed questions first, from the oldest. Any other keeps its order and its numbers.

About every change to the saved data, whichever call or job makes it (src/rules.stet):
- Only a member can change their own group or picks. The group can't change after voting opens. Picks change only while voting is open, and only to questions on the ballot.
- The questions can't change once voting has opened. Before that, a member can only change their own suggestion, and can't accept it.
- Only a coordinator can start or change a round, apart from closing it at its deadline. A round starts only after the last has finished, and never goes back a stage.
- An outcome is only saved as voting closes, and never changes.

Those say what can't be saved. That the calls which should work do work is only tested. The proofs take Stet's store on trust.

The compiler checks that only three functions can open a saved ballot: the one that gives members their own, the final count and the rules. An index also records each voter's group, for the turnout, and it's only tested that no reply shows who is in it. It's proved that the count runs only on a closed round, and that the function which hands out an outcome gives an unpublished one only to a coordinator. The limit of five picks is checked whenever a ballot is made.

## What's only tested
- That the count is given the right round's ballots, and its questions oldest first.
- That an outcome from version 1 keeps its ten and its figures.
- The figures in an outcome, the turnout, and everything on the page. The count is compared with a slow model, and the list, chart, table and spreadsheet with a vote that was worked out by hand.
- That no reply gives away a member's picks, their choice of group, a waiting suggestion or its author. Each of those tests plays a scene twice, changing only the secret, and compares what others are sent. One has a lone clinician vote in two ways that give the same ten, and then closes and publishes the round.
- Out-of-date screens, lost replies, calls that race, deadlines and restarts.

## What isn't hidden
Whoever can read the server's files or backups can read every ballot, and may find a suggestion's words there after it's been erased. Members see each group's turnout as it changes, so someone who knows just when you voted could tell your group.

If a group has one or two voters, which ten questions are listed can still hint at what they picked. Their votes count in full, so a listed question that the other groups hardly picked may well be theirs. The coordinator is warned of that before closing the vote.

Groups are self-declared, and one person with two email addresses could vote twice. An association that fears this can turn off open joining.

## Finding your way
- src/ is the server. Start with state.stet, rules.stet and access.stet. The files that routes.stet lists export what the page calls, and the .tests files beside them have the tests.
- share/ has the types that the server and the page both use.
- site/ is the page, which starts in site/src/app.stet. It uses Stet's look, data table, dialogs, menus, toasts and icons. Stet has no chart, so that's plain HTML and CSS. The ballot is a list of checkboxes, since a table that can be sorted would undo its shuffled order. The results are one page and not tabs, so that they print whole.
- After changing a saved type, run `stet accept`.

## Putting it online
`stet release` writes the server, with the page in it, to out/. Stet's pages are experimental, and `stet doc KNOWN.pages` lists their known bugs.

For a hosting service, run `stet release --verify --target x86_64-linux-gnu` and then `stet deploy docker`, which adds a Dockerfile and out/backup. Ship everything in out/, and give it these settings. `stet doc DEPLOY BACKUPS` has the rest.
- HOST=0.0.0.0 serves other machines, and PORT is 8080 by default. HOSTS lists the names that people call it by, separated by commas, such as notes.example.com or a router's nas.lan or nas.fritz.box. The server refuses any other, apart from an address or a local name such as localhost.
- STET_BEHIND_PROXY=https says that a proxy in front of it handles TLS. With no proxy, as on a local network, set it to `none`. Passwords and cookies then travel unencrypted.
- DATA is the folder that it saves in, which has to be on a disk that lasts. After the first start, set DATA_THERE=1, so that it won't start empty if that disk is missing. Back it up with `out/backup --from FOLDER --to NEW_FOLDER`, and never with cp.
- ADMIN_EMAIL and ADMIN_PASSWORD add an admin. Use an address that's yours, since its mail can reset the password. If no admin can sign in, a new address adds another.
- SMTP is the mail relay's HOST:PORT, and SMTP_LOGIN is user:password@HOST if it needs a login. MAIL_FROM is the sender's address, and SITE_URL is where a mail's links lead.

Back up before you deploy. A release that saves outcomes in version 1 won't start on data that this one has used.
