// Explains the method and what's kept, to members and to anyone who reads a published list.
import ../../share/group { Group }
import ./group_icon { GroupIcon }
import ./layout { Layout }
import ./small_groups { picks_could_show }

view HowScreen() at "/how-it-works" in Layout {
  <title>"How it works"</title>
  <h1>"How it works"</h1>
  <p class="lead">
    "In a simple count, the largest group would choose the whole list. Here, patients, caregivers and clinicians have an equal voice, however many of each take part."
  </p>
  <Example/>
  <div class="columns">
    <Method/>
    <Privacy/>
  </div>
  <Merging/>
}

// How many picked an imagined question, and how many voted.
table example_votes(group: Group) -> (Int, Int) {
  :patients   => (30, 100)
  :caregivers => (10, 20)
  :clinicians => (3, 4)
}

view Example() {
  <figure class="card">
    <figcaption><strong>"Say that one question gets these picks"</strong></figcaption>
    for group in Group.all key group {
      (picks, voters) = example_votes(group)
      percent = picks * 100 / voters
      <div class="share group-{group.name}">
        <GroupIcon group={group}/>
        <div>
          "{picks} of {voters} {group.name}"
          <div class="track"><div style.width="{percent}%"></div></div>
        </div>
        <strong>"{percent}%"</strong>
      </div>
    }
    <p>
      "Its score is 30 + 50 + 75, which is "
      <strong>"155"</strong>
      ". No group can add more than 100."
    </p>
  </figure>
}

view Method() {
  <section>
    <h2>"Choosing the ten"</h2>
    <ol>
      <li>"Members suggest questions, and a coordinator puts them on the ballot."</li>
      <li>"Each member takes part in one group, and picks up to five questions."</li>
      <li>
        "A question's support in a group is the percentage of that group's voters who picked it. Its score is the sum of those percentages."
      </li>
      <li>
        "Each group that voted gets a place for its first choice, whatever the others thought of it."
      </li>
      <li>"The other places go to the highest scores. In any tie, the older question wins."</li>
    </ol>
  </section>
}

view Merging() {
  <section>
    <h2>"When suggestions ask the same thing"</h2>
    <ul>
      <li>
        "Several versions of one question would split its votes. So until voting opens, a coordinator can merge them into one question on the ballot, which may be newly worded."
      </li>
      <li>
        "If yours is merged, “Your suggestions” shows which question it went into, and once the list is published, its page shows you how that question did. Only you and the coordinators can read your own words."
      </li>
      <li>
        "A question's age counts from when it was suggested. If suggestions are merged into it, it's as old as the oldest of itself and them, so an early idea still wins its ties."
      </li>
      <li>
        "A suggestion is never a vote. The published list says how many were merged into each question, but members aren't told before then, since that could sway the vote."
      </li>
    </ul>
  </section>
}

view Privacy() {
  <section>
    <h2>"Your privacy"</h2>
    <ul>
      <li>
        "We keep your name, your email address, your suggestions, your group and your picks. We never ask for medical details."
      </li>
      <li>
        "The app never tells anyone else which group, picks or questions are yours, not even a coordinator."
      </li>
      <li>
        "A group's figures can still tell something. If 100% of your group picked a question, anyone who knows that you voted knows that you picked it, and 0% tells them that you didn't. A voter can also subtract their own picks: if two of three picked a question and they didn't, both the others did."
      </li>
      <li>
        "If fewer than three people in a group vote, we leave out their figures, and show the ten oldest first, in no order of priority. But their {picks_could_show}"
      </li>
      <li>
        "Whoever runs the server can read its files, so this isn't a secret ballot from them."
      </li>
    </ul>
  </section>
}
