import calls { Edit, Seen }
import server/access_test { Customer }
import server/scenarios { Reply, TestClient, anonymous }
import server/two_worlds
import ../share/group { Group }
import ../share/question { Question }
import ../share/round { Details }
import ./account { joined, signed_in }
import ./ballots
import ./helpers/answering {
  decline_as_it_is, erase_from_list, looked_at, merge_into, suggested, ticking,
}
import ./helpers/running {
  asking, ballot_of, cancel_round, cast, close_voting, hold_vote, latest_round, named, on_ballot,
  open_voting, pick, publish_list, publish_vote, start_next, started, vote, voter, Votes,
  with_questions,
}
import ./main { play }
import ./merging
import ./people { invited }
import ./questions
import ./results
import ./review
import ./rounds
import ./voting

// What the whole community is meant to share.
const shared: List<access_test.Exception> = [
  :shared("/_calls/account/join"),
  :shared("/_calls/reset/*"),
  :shared("/_calls/rounds/latest"),
  :shared("/_calls/questions/accepted"),
  :shared("/_calls/ballots/turnout"),
  :shared("/_calls/results/published"),
  :shared("/_calls/results/report"),
]

// These fail if a user can see or change what's another's, or use what's only for coordinators.
// They find each export by themselves. The first has a working request for every one, and each of
// the others leaves out those that can't work at its stage.
test "each route keeps users apart through a whole round" with scenarios {
  set_time_limit(5m)

  // Each set-up starts a round, but anyone may take part in it.
  open_to_all: List<access_test.Exception> = [
    :shared_input("/_calls/ballots/* /_calls/questions/*", "round"),
  ]
  access_test.run(play, set_up_whole_round, shared + open_to_all)
}

test "each route keeps users apart while questions are collected" with scenarios {
  set_time_limit(5m)
  not_yet: List<access_test.Exception> = [
    :untested("/_calls/ballots/set_pick /_calls/voting/open /_calls/review/erase"),
  ]
  access_test.run(play_with_a_round, set_up_suggester, shared + not_yet)
}

const only_while_collecting: List<access_test.Exception> = [
  :untested("/_calls/questions/suggest /_calls/questions/reword /_calls/questions/withdraw"),
  :untested("/_calls/review/set_stopped /_calls/review/erase_merged"),
  :untested("/_calls/merging/into_listed /_calls/merging/into_new /_calls/merging/take_out"),
]

test "each route keeps users apart while voting is open" with scenarios {
  set_time_limit(5m)
  not_now: List<access_test.Exception> = [:untested("/_calls/voting/open /_calls/review/erase")]
  access_test.run(play_with_a_vote, set_up_voter, shared + only_while_collecting + not_now)
}

test "each route keeps users apart once voting has closed" with scenarios {
  set_time_limit(5m)
  no_longer: List<access_test.Exception> = [:untested("/_calls/ballots/set_pick")]
  access_test.run(play_with_a_result, set_up_past_voter, shared + only_while_collecting + no_longer)
}

test "each route keeps users apart once the list is published" with scenarios {
  set_time_limit(5m)
  no_longer: List<access_test.Exception> = [:untested("/_calls/ballots/set_pick")]
  access_test.run(play_with_a_list, set_up_past_voter, shared + only_while_collecting + no_longer)
}

// The tests above let a `:shared` route send anything. Each of these plays a scene twice, changing
// only a secret, and fails if any route then sends an outsider something different.
test "only staff can tell what a member's email address is" with scenarios {
  set_time_limit(5m)
  two_worlds.run(play, worlds => {
    (admin, (bo, _)) = (signed_in("admin"), invited("bo"))
    _ = worlds.secretly_either(
      owner: admin,
      outsiders: [bo, anonymous()],
      () => admin.post_call(Server.people.invite("Ann", "ann@example.com", :member)),
      () => admin.post_call(Server.people.invite("Ann", "amy@example.com", :member)),
    )
  })
}

test "not even an admin can tell which group a member is in" with scenarios {
  set_time_limit(5m)
  two_worlds.run(play, worlds => {
    (admin, ann, bo) = (started(), joined("ann"), joined("bo"))
    _ = worlds.secretly_either(
      owner: ann,
      outsiders: [admin, bo, anonymous()],
      () => ann.post_call(Server.ballots.choose_group(1, :patients)),
      () => ann.post_call(Server.ballots.choose_group(1, :clinicians)),
    )
  })
}

test "while voting is open, not even an admin can tell what a member has picked" with scenarios {
  set_time_limit(5m)
  two_worlds.run(play, worlds => {
    admin = with_questions(2)
    open_voting(admin)
    (ann, bo) = (voter("ann", :patients, []), voter("bo", :patients, ["Q1"]))
    _ = worlds.secretly_either(
      owner: ann,
      outsiders: [admin, bo, anonymous()],
      () => ann.post_call(Server.ballots.set_pick(on_ballot(ann, "Q1").id, 1, true)),
      () => ann.post_call(Server.ballots.set_pick(on_ballot(ann, "Q2").id, 1, true)),
    )
  })
}

// Both ballots give the same ten. They differ in size too.
test "after the vote, not even an admin can tell what a lone clinician picked" with scenarios {
  set_time_limit(5m)
  is_published = each(false, true)
  two_worlds.run(play, worlds => {
    admin = with_questions(11)
    open_voting(admin)
    (ann, bo) = (voter("ann", :clinicians, []), voter("bo", :patients, ["Q2"]))
    for name in ["cy", "di"] { _ = voter(name, :patients, ["Q1", "Q2"]) }
    _ = worlds.secretly_either(
      owner: ann,
      outsiders: [admin, bo, anonymous()],
      () => pick_and_read(ann, ["Q3", "Q6", "Q9"]),
      () => pick_and_read(ann, ["Q4", "Q7"]),
    )
    _ = ann.post_call(Server.ballots.my_picks(1))  // She can't read them once voting has closed.
    close_voting(admin)
    if is_published { publish_list(admin) }
  })
}

// The figures are the same in both worlds, so they may be shown. Who picked what may not.
test "after the vote, not even an admin can tell which of two patients cast which ballot"
    with scenarios {
  set_time_limit(5m)
  is_published = each(false, true)
  two_worlds.run(play, worlds => {
    admin = with_questions(3)
    open_voting(admin)
    (ann, bo, cy) = (joined("ann"), joined("bo"), voter("cy", :patients, ["Q1"]))
    _ = worlds.secretly_either(
      owner: ann,
      outsiders: [admin, cy, anonymous()],
      () => {
        vote(bo, :patients, ["Q3"])
        vote(ann, :patients, ["Q1", "Q2"])
        ann.post_call(Server.ballots.my_picks(1))
      },
      () => {
        vote(bo, :patients, ["Q1", "Q2"])
        vote(ann, :patients, ["Q3"])
        ann.post_call(Server.ballots.my_picks(1))
      },
    )
    _ = ann.post_call(Server.ballots.my_picks(1))  // She can't read them once voting has closed.
    admin.send(Server.voting.move_deadline(Seen.of(latest_round(admin)), Clock.now() + 1h))
    close_voting(admin)
    if is_published { publish_list(admin) }
    standings = admin.send(Server.results.report(1)).outcome.standings
    expect standings.map(it => it.support.patients) == [2, 1, 1]
  })
}

// Only someone who has a pick is in the index that the turnout reads.
test "not even an admin can tell which of two voters is in which group" with scenarios {
  set_time_limit(5m)
  is_published = each(false, true)
  two_worlds.run(play, worlds => {
    admin = with_questions(2)
    open_voting(admin)
    (ann, bo, cy) = (joined("ann"), joined("bo"), voter("cy", :patients, ["Q1"]))
    _ = worlds.secretly_either(
      owner: ann,
      outsiders: [admin, cy, anonymous()],
      () => {
        vote(bo, :clinicians, ["Q2"])
        vote(ann, :patients, ["Q1"])
        ann.post_call(Server.ballots.my_picks(1))
      },
      () => {
        vote(bo, :patients, ["Q1"])
        vote(ann, :clinicians, ["Q2"])
        ann.post_call(Server.ballots.my_picks(1))
      },
    )
    if is_published {
      close_voting(admin)
      publish_list(admin)
    }
  })
}

test "a member or a visitor can tell nothing of a result that isn't published" with scenarios {
  set_time_limit(5m)
  is_canceled = each(false, true)
  two_worlds.run(play, worlds => {
    admin = with_questions(2)
    open_voting(admin)
    (ann, bo) = (voter("ann", :patients, []), voter("bo", :patients, ["Q1"]))
    _ = voter("cy", :patients, ["Q2"])
    _ = worlds.secretly_either(
      owner: admin,
      outsiders: [bo, anonymous()],
      () => pick_and_read(ann, ["Q1"]),
      () => pick_and_read(ann, ["Q2"]),
    )
    close_voting(admin)
    _ = admin.send(Server.results.report(1))  // They can't read it once it's canceled.
    if is_canceled { cancel_round(admin) }
  })
}

// Makes a member's picks, and returns the reply in which they read them back.
fn pick_and_read(member: TestClient, texts: [Text]) -> Reply {
  pick(member, texts)
  member.post_call(Server.ballots.my_picks(1))
}

test "other members can't tell what a waiting suggestion says" with scenarios {
  set_time_limit(5m)
  two_worlds.run(play_with_a_round, worlds => {
    (ann, bo) = (joined("ann"), joined("bo"))
    _ = worlds.secretly_either(
      owner: ann,
      outsiders: [bo, anonymous()],
      () => ann.post_call(Server.questions.suggest(1, asking("Why does my son fall?"))),
      () => ann.post_call(Server.questions.suggest(1, asking("Why can't I sleep?"))),
    )
    _ = bo.post_call(Server.questions.suggest(1, asking("Why can't I sleep?")))
  })
}

test "not even an admin can tell who suggested a question" with scenarios {
  set_time_limit(5m)
  two_worlds.run(play, worlds => {
    (admin, ann, bo) = (started(), joined("ann"), joined("bo"))
    suggesting = Server.questions.suggest(1, asking("Does rest help?"))
    _ = worlds.secretly_either(
      owner: ann,
      outsiders: [admin],
      () => ann.post_call(suggesting),
      () => bo.post_call(suggesting),
    )
  })
}

test "nobody can tell who suggested a question that has been published" with scenarios {
  set_time_limit(5m)
  two_worlds.run(play, worlds => {
    (admin, ann, bo) = (with_questions(1), joined("ann"), joined("bo"))
    suggesting = Server.questions.suggest(1, asking("Does rest help?"))
    _ = worlds.secretly_either(
      owner: ann,
      outsiders: [admin, anonymous()],
      () => ann.post_call(suggesting),
      () => bo.post_call(suggesting),
    )
    admin.send(Server.review.accept(Seen.of(admin.send(Server.review.waiting(1))[0])))
    publish_vote(admin, Votes { patients: [["Does rest help?"]] })
  })
}

test "other members can't tell what a declined suggestion says" with scenarios {
  set_time_limit(5m)
  two_worlds.run(play_with_a_round, worlds => {
    (admin, ann, bo) = (signed_in("admin"), joined("ann"), joined("bo"))
    _ = worlds.secretly_either(
      owner: ann,
      outsiders: [bo, anonymous()],
      () => ann.post_call(Server.questions.suggest(1, asking("Why does my son fall?"))),
      () => ann.post_call(Server.questions.suggest(1, asking("Why can't I sleep?"))),
    )
    decline_as_it_is(admin, admin.send(Server.review.waiting(1))[0], :off_topic)
    _ = bo.post_call(Server.questions.suggest(1, asking("Why can't I sleep?")))
  })
}

const one_vote = Votes { patients: [["Q2"]] }

// Bo's own suggestion has the same home.
test "other members can't tell what a merged suggestion says" with scenarios {
  set_time_limit(5m)
  is_published = each(false, true)
  two_worlds.run(play, worlds => {
    (admin, ann, bo) = (with_questions(2), joined("ann"), joined("bo"))
    _ = suggested(bo, "Does rest help?")
    _ = worlds.secretly_either(
      owner: ann,
      outsiders: [bo, anonymous()],
      () => ann.post_call(Server.questions.suggest(1, asking("Why does my son fall?"))),
      () => ann.post_call(Server.questions.suggest(1, asking("Why can't I sleep?"))),
    )
    merge_all_that_wait(admin, "Q1")
    _ = bo.post_call(Server.questions.suggest(1, asking("Why can't I sleep?")))
    if is_published {
      decline_as_it_is(admin, admin.send(Server.review.waiting(1))[0], :answered)
      publish_vote(admin, one_vote)
    }
  })
}

test "not even an admin can tell who wrote a merged suggestion" with scenarios {
  set_time_limit(5m)
  is_published = each(false, true)
  two_worlds.run(play, worlds => {
    (admin, ann, bo) = (with_questions(2), joined("ann"), joined("bo"))
    suggesting = Server.questions.suggest(1, asking("Does rest help?"))
    _ = worlds.secretly_either(
      owner: ann,
      outsiders: [admin, anonymous()],
      () => ann.post_call(suggesting),
      () => bo.post_call(suggesting),
    )
    merge_all_that_wait(admin, "Q1")
    if is_published { publish_vote(admin, one_vote) }
  })
}

// Ann's is newer than both questions, so the ballot has the same order wherever it goes.
test "until the list is published, members can't tell how many were merged into a question"
    with scenarios {
  set_time_limit(5m)
  stage = each("collecting", "voting", "closed")
  two_worlds.run(play, worlds => {
    (admin, ann, bo) = (with_questions(2), joined("ann"), voter("bo", :patients, []))
    _ = suggested(bo, "Does rest help?")
    merge_all_that_wait(admin, "Q1")
    _ = suggested(ann, "Does sleep help?")
    ticked = ticking(admin, ["Does sleep help?"])
    (first, second) = (Seen.of(looked_at(admin, "Q1")), Seen.of(looked_at(admin, "Q2")))
    _ = worlds.secretly_either(
      owner: ann,
      outsiders: [bo, anonymous()],
      () => admin.post_call(Server.merging.into_listed(1, ticked, first)),
      () => admin.post_call(Server.merging.into_listed(1, ticked, second)),
    )
    if stage == "voting" { open_voting(admin) }
    if stage == "closed" { hold_vote(admin, one_vote) }
  })
}

test "nobody can tell what a merged suggestion said once it's erased, by itself or with its home"
    with scenarios {
  set_time_limit(5m)
  is_with_its_home = each(false, true)
  two_worlds.run(play, worlds => {
    (admin, ann, bo) = (with_questions(2), joined("ann"), joined("bo"))
    (cora, _) = invited("cora", :coordinator)
    _ = worlds.secretly_either(
      owner: admin,
      outsiders: [cora, ann, bo, anonymous()],
      () => ann.post_call(Server.questions.suggest(1, asking("Why does Tom fall?"))),
      () => ann.post_call(Server.questions.suggest(1, asking("Why does Eve fall?"))),
    )
    suggestion = copy admin.send(Server.review.waiting(1))[0]
    merge_all_that_wait(admin, "Q1")
    if is_with_its_home {
      hold_vote(admin, one_vote)
      erase_from_list(admin, 1, "Q1")
    } else {
      admin.send(Server.review.erase_merged(Seen.of(suggestion)))
    }
  })
}

fn merge_all_that_wait(admin: TestClient, home: Str) {
  waiting = admin.send(Server.review.waiting(1))
  merge_into(admin, waiting.map(it => it.wording.text[..]), home)
}

// The admin reads the words before erasing them. Cora, who is a coordinator too, comes too late.
test "nobody can tell what an erased question said, even if it was on a canceled ballot"
    with scenarios {
  set_time_limit(5m)
  was_counted = each(false, true)
  two_worlds.run(play, worlds => {
    (admin, ann, bo) = (with_questions(1), joined("ann"), voter("bo", :patients, []))
    (cora, _) = invited("cora", :coordinator)
    _ = worlds.secretly_either(
      owner: admin,
      outsiders: [cora, bo, anonymous()],
      () => ann.post_call(Server.questions.suggest(1, asking("Why does Tom fall?"))),
      () => ann.post_call(Server.questions.suggest(1, asking("Why does Eve fall?"))),
    )
    admin.send(Server.review.accept(Seen.of(admin.send(Server.review.waiting(1))[0])))
    open_voting(admin)
    if was_counted {
      _ = voter("cy", :patients, ["Q1"])
      close_voting(admin)
      _ = admin.send(Server.results.report(1))
    }

    cancel_round(admin)
    start_next(admin, [])
    carried = copy admin.send(Server.questions.accepted(2))[1]
    decline_as_it_is(admin, carried, :personal)
  })
}

test "nobody can tell what a question said once it's erased from a result" with scenarios {
  set_time_limit(5m)
  is_published = each(false, true)
  two_worlds.run(play, worlds => {
    (admin, ann, bo) = (with_questions(1), joined("ann"), joined("bo"))
    (cora, _) = invited("cora", :coordinator)
    _ = worlds.secretly_either(
      owner: admin,
      outsiders: [cora, ann, bo, anonymous()],
      () => ann.post_call(Server.questions.suggest(1, asking("Why does Tom fall?"))),
      () => ann.post_call(Server.questions.suggest(1, asking("Why does Eve fall?"))),
    )
    question = copy admin.send(Server.review.waiting(1))[0]
    admin.send(Server.review.accept(Seen.of(question)))
    hold_vote(admin, Votes { patients: [[question.wording.text]] })
    if is_published { publish_list(admin) }
    admin.send(Server.review.erase(1, question.id))
  })
}

// Round 2 asks about Tom in both worlds, so a match would tell what round 1 had asked. Its vote is
// open at the erasure, so it keeps those words.
test "a later list's comparison doesn't tell what an erased question said" with scenarios {
  set_time_limit(5m)
  two_worlds.run(play, worlds => {
    (admin, bo) = (with_questions(1), joined("bo"))
    _ = worlds.secretly_either(
      owner: admin,
      outsiders: [bo, anonymous()],
      () => admin.post_call(Server.review.add(1, asking("Why does Tom fall?"))),
      () => admin.post_call(Server.review.add(1, asking("Why does Eve fall?"))),
    )
    votes = Votes { patients: [["Q1"]] }
    publish_vote(admin, votes)
    start_next(admin, ["Q1", "Why does Tom fall?"], keeps_questions: false)
    open_voting(admin)
    cast(admin, votes)
    admin.send(Server.review.erase(1, ballot_of(admin, round: 1)[1].id))
    close_voting(admin)
    publish_list(admin)
    expect bo.send(Server.results.report(2)).comparison is not none
  })
}

// Both of her ballots give round 1 the same ten.
test "a later list's comparison doesn't tell what a lone clinician picked" with scenarios {
  set_time_limit(5m)
  two_worlds.run(play, worlds => {
    admin = with_questions(3)
    open_voting(admin)
    (ann, bo) = (voter("ann", :clinicians, []), joined("bo"))
    _ = worlds.secretly_either(
      owner: ann,
      outsiders: [admin, bo, anonymous()],
      () => pick_and_read(ann, ["Q3"]),
      () => pick_and_read(ann, ["Q1", "Q2"]),
    )
    _ = ann.post_call(Server.ballots.my_picks(1))  // She can't read them once voting has closed.
    close_voting(admin)
    publish_list(admin)
    start_next(admin, ["Q1", "Q4"], keeps_questions: false)
    publish_vote(admin, Votes { patients: [["Q1"]] })
    expect bo.send(Server.results.report(2)).comparison?.dropped.size == 2
  })
}

// List what a lower role may use after `except`, so that a route that's added later is refused too.
const only_for_admins = """
  /_calls/people/* except /_calls/people/list /_calls/people/invite /_calls/people/withdraw
  /_calls/people/set_disabled
  """

// This is called for each of two users, on one server. If the test can't make an export work, it
// prints a line to add here, and a release waits for that.
fn set_up_suggester(name: Str) -> Customer {
  user = voter(name, :patients, [])
  user.send(Server.questions.suggest(1, asking("What helps {name}?")))
  everyone = customer(name, user)
  merge_some(name, user, 1)
  everyone
}

// Takes a new round from its start to its publication. Where a request only works once, as opening
// the vote does, the test has the others try it first.
fn set_up_whole_round(name: Str) -> Customer {
  user = joined(name)
  (everyone, admin) = (customer(name, user), signed_in("admin"))
  admin.send(Server.rounds.start(Details { title: "Priorities" }))
  round = latest_round(admin).number
  for group in Group.all { user.send(Server.ballots.choose_group(round, group)) }
  for text in ["Does rest help?", "What helps {name}?", "Who helps {name}?"] {
    user.send(Server.questions.suggest(round, asking(text)))
  }

  waiting = admin.send(Server.review.waiting(round))
  rewording = Edit.of(waiting[2].wording, asking("Who can help {name}?"))
  _ = user.send(Server.questions.reword(round, waiting[2].id, rewording))
  user.send(Server.questions.withdraw(Seen.of(user.send(Server.questions.mine(round))[2].question)))
  merge_some(name, user, round)
  for is_stopped in [false, true] { admin.send(Server.review.set_stopped(round, is_stopped)) }
  admin.send(Server.review.accept(Seen.of(waiting[0])))
  decline_as_it_is(admin, waiting[1], :answered)
  admin.send(Server.review.add(round, asking("Does diet help?")))

  ballot = ballot_of(admin)
  open_voting(admin)
  pick(user, [ballot[0].wording.text])
  close_voting(admin)
  admin.send(Server.review.erase(round, ballot[1].id))
  publish_list(admin)
  everyone
}

fn merge_some(name: Str, user: TestClient, round: Int) {
  for text in ["Why is {name} tired?", "When is {name} tired?"] {
    user.send(Server.questions.suggest(round, asking(text)))
  }

  admin = signed_in("admin")
  first = ticking(admin, ["Why is {name} tired?"])
  admin.send(Server.merging.into_new(round, first, asking("What tires {name}?")))
  second = ticking(admin, ["When is {name} tired?"])
  home = Seen.of(looked_at(admin, "What tires {name}?"))
  admin.send(Server.merging.into_listed(round, second, home))
  mistake = second.value[0].question
  admin.send(Server.review.erase_merged(Seen.of(mistake)))
  erased = Question { ..mistake, wording: mistake.wording.erased_in_place() }
  admin.send(Server.merging.take_out(Seen.of(erased), home.value.question.id))
}

fn set_up_past_voter(name: Str) -> Customer { customer(name, signed_in(name)) }

fn set_up_voter(name: Str) -> Customer { customer(name, voter(name, :patients, ["Q1"])) }

fn customer(name: Str, user: TestClient) -> Customer {
  (signed_out, admin) = (joined("old-{name}"), signed_in("admin"))
  expect signed_out.post("/_calls/sign_out", "").status() == 204
  ((clerk, _), (leaver, leaver_id)) =
    (invited("clerk-{name}", :coordinator), invited("left-{name}", :coordinator))
  Customer {
    people: [user],
    staff: [copy admin, copy clerk],  // They may see every user's data.
    staff_only: [
      "/_calls/merging/*",
      "/_calls/people/*",
      "/_calls/results/publish",
      "/_calls/review/*",
      "/_calls/voting/*",
      "/_calls/rounds/* except /_calls/rounds/latest",
    ],
    refused: [(signed_out, "/_calls/rounds/latest"), (clerk, only_for_admins)],
    leavers: [(leaver, admin.new_call(Server.people.set_disabled(leaver_id, true)))],
  }
}

fn play_with_a_round(scene: fn()) {
  play(() => {
    _ = started()
    scene()
  })
}

fn play_with_a_vote(scene: fn()) {
  play(() => {
    open_voting(with_questions(2))
    scene()
  })
}

// The set-up comes too late to take part, so both of its users do that here. Each is left with a
// ballot, and a declined suggestion that only they may read.
fn play_with_a_result(scene: fn()) {
  play(() => {
    admin = with_questions(2)
    users = access_test.names.map(name => voter(name, :patients, []))
    for i, name in access_test.names {
      decline_as_it_is(admin, suggested(users[i], "What helps {name}?"), :answered)
    }

    open_voting(admin)
    for i, user in users { pick(user, named([i + 1])) }
    close_voting(admin)
    scene()
  })
}

fn play_with_a_list(scene: fn()) {
  play_with_a_result(() => {
    publish_list(signed_in("admin"))
    scene()
  })
}
