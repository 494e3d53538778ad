// A slow, plain model of merging, taking out, erasing and age, which shares no code with the
// server.
import calls { Seen }
import server/scenarios { TestClient }
import ../share/question { Question }
import ./account { joined }
import ./helpers/answering {
  accept_one, decline_one, looked_at, merge_into, merge_into_new, suggested,
}
import ./helpers/reading { overview, removed }
import ./helpers/running { asking, started }
import ./main { play }
import ./merging
import ./questions
import ./review

// A question is known by a number, which counts up as they're written, and its words are N1, N2 and
// so on. One on the ballot holds those that are merged into it.
pub data Listed { number: Int, under: List<Int> = [] }

pub data Model {
  ballot: List<Listed>,
  waiting: List<Int>,
  erased: List<Int> = [],
  by_ann: List<Int>,
  written: Int,
}

fn Model.words(self, number: Int) -> Text {
  if @erased.has(number) { removed } else { "N{number}" }
}

pub fn Model.open_ones(self) -> List<Int> { @ballot.map(it => it.number) + @waiting }
fn Model.merged_ones(self) -> List<Int> { @ballot.flat_map(it => it.under) }

// Whether a question is waiting, and what it holds if it's on the ballot.
pub fn Model.standing(self, number: Int) -> (Bool, List<Int>?) {
  (@waiting.has(number), @ballot.first_where(it => it.number == number)?.under.sorted())
}

pub fn Model.overview(self) -> Text {
  oldest_first = @ballot.sorted_by(it => min(it.number, it.under.min() else it.number))
  listed = oldest_first.map(it => {
    under = it.under.sorted().map(number => @words(number)).join(" ")
    Text(if it.under.is_empty() { "N{it.number}" } else { "N{it.number}({under})" })
  })

  "{listed.join(" ")} | {@waiting.sorted().map(number => @words(number)).join(" ")}"
}

// Takes a question from wherever it is, and returns those that it held.
fn Model.lift(edit self, number: Int) -> List<Int> {
  held = @ballot.filter(it => it.number == number).flat_map(it => it.under)
  @ballot.retain(it => it.number != number)
  @waiting.retain(it => it != number)
  for edit listed in @ballot { listed.under.retain(it => it != number) }
  held
}

fn Model.wait_again(edit self, numbers: [Int]) {
  @waiting.append(numbers.filter(it => not @erased.has(it)))
}

pub fn Model.decline(edit self, number: Int) {
  held = @lift(number)
  @wait_again(held)
}

fn Model.merge(edit self, ticked: [Int], home: Int) {
  for number in ticked {
    moving = @lift(number) + [number]
    for edit listed in @ballot {
      if listed.number == home { listed.under.extend(moving) }
    }
  }
}

pub type Action = suggest | accept | decline | into_new | into_listed | take_out | erase | remove

// `picks` choose among the questions that the action could be for.
pub data Step { action: Action, picks: [u8; 3] }

pub fn one_of(numbers: [Int], pick: u8) -> Int? { numbers.get(pick % max(numbers.size, 1)) }

// Returns the merged suggestion that has this number, which may have lost its words, and its home.
fn merged_at(desk: TestClient, model: Model, number: Int) -> (Question, Text) {
  home = model.ballot.first_where(it => it.under.has(number)) else panic("it isn't merged")
  home_id = looked_at(desk, "N{home.number}").question.id
  position = home.under.count(it => it < number)
  (copy desk.send(Server.merging.by_home(1))[home_id][position], home_id)
}

pub fn take_step(step: Step, edit model: Model, desk: TestClient, ann: TestClient) {
  pick = step.picks[0]
  ticked = step.picks[1..].filter_map(it => one_of(model.open_ones(), it))
  names = ticked.map(number => Text("N{number}"))
  match step.action {
    :suggest => {
      if model.waiting.size >= 10 { return }
      model.written += 1
      _ = suggested(ann, "N{model.written}")
      model.waiting.push(model.written)
      model.by_ann.push(model.written)
    }
    :accept => {
      number = one_of(model.waiting, pick) else return
      accept_one(desk, "N{number}")
      model.ballot.push(Listed { number, under: model.lift(number) })
    }
    :decline => {
      number = one_of(model.open_ones(), pick) else return
      decline_one(desk, "N{number}", :answered)
      model.decline(number)
    }
    :into_new => {
      if ticked.is_empty() { return }
      model.written += 1
      merge_into_new(desk, names.map(it => it[..]), "N{model.written}")
      model.ballot.push(Listed { number: model.written })
      model.merge(ticked, model.written)
    }
    :into_listed => {
      others = model.ballot.map(it => it.number).filter(it => not ticked.has(it))
      home = one_of(others, pick) else return
      merge_into(desk, names.map(it => it[..]), "N{home}")
      model.merge(ticked, home)
    }
    :take_out => {
      number = one_of(model.merged_ones(), pick) else return
      (question, home_id) = merged_at(desk, model, number)
      desk.send(Server.merging.take_out(Seen.of(question), home_id))
      model.wait_again(model.lift(number) + [number])
    }
    :erase => {
      number = one_of(model.merged_ones(), pick) else return
      desk.send(Server.review.erase_merged(Seen.of(merged_at(desk, model, number).0)))
      model.erased.push(number)
    }
    :remove => {
      number = one_of(model.merged_ones().filter(it => model.by_ann.has(it)), pick) else return
      ann.send(Server.questions.withdraw(Seen.of(merged_at(desk, model, number).0)))
      _ = model.lift(number)
    }
  }
}

pub fn first_model(desk: TestClient, ann: TestClient) -> Model {
  for number in 1..=6 { _ = suggested(ann, "N{number}") }
  merge_into_new(desk, ["N2", "N5"], "N7")
  desk.send(Server.review.add(1, asking("N8")))
  Model {
    ballot: [Listed { number: 7, under: [2, 5] }, Listed { number: 8 }],
    waiting: [1, 3, 4, 6],
    by_ann: [1, 2, 3, 4, 5, 6],
    written: 8,
  }
}

test "the ballot and the waiting list match the model after every step" (steps: [Step; 12])
    with scenarios {
  set_time_limit(5m)
  play(() => {
    (desk, ann) = (started(), joined("ann"))
    var model = first_model(desk, ann)
    for step in steps {
      take_step(step, edit model, desk, ann)
      expect overview(desk) == model.overview()
    }
  })
}
