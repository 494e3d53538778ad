// The lemmas that the count's proofs use. None of this runs.
part of counting

// Sorting leaves no trace of the order that a list was in.
proof fn sort_alike(a: [Int], b: [Int]) {
  require a.all_distinct(it => it) and b.all_distinct(it => it)
  require every position: Int { a.has(position) == b.has(position) }
  claim identical(a.sorted(), b.sorted())

  proof permutation_distinct(a, a.sorted(), it => it)
  proof permutation_distinct(b, b.sorted(), it => it)
  prove every position in a.sorted() { a.has(position) and b.sorted().has(position) }
  prove every position in b.sorted() { b.has(position) and a.sorted().has(position) }
  proof same_members_sorted(a.sorted(), b.sorted(), (x, y) => x < y)
}

// A list that has each position once picks out each question once.
proof fn takes_each_once(positions: [Int], questions: [Question]) {
  require positions.size <= Size.max_items() and positions.all_distinct(it => it)
  require every position in positions { 0 <= position < questions.size }
  require every position in 0..questions.size { positions.has(position) }
  claim is_permutation(positions.map(position => questions[position]), questions)

  in_order = range_list(0, questions.size)
  proof pigeonhole(in_order, it => it, positions)
  proof sort_alike(positions, in_order)
  prove is_permutation(positions, in_order)
  proof permutation_map(positions, in_order, position => questions[position])
  prove identical(in_order.map(position => questions[position]), questions)
}

// Where `support` has a group's true counts, its leader by those is its leader by the ballots.
proof fn leaders_agree(
  questions: [Question],
  ballots: [Ballot],
  support: [Headcount],
  voters: Headcount,
) {
  require support.size == questions.size
  claim every group: Group {
    spec has_true_counts = every i, question in questions {
      support[i].in_group(group) == picks_for(question, group, ballots)
    }

    if has_true_counts and voters.in_group(group) > 0 {
      every i in 0..questions.size {
        ranking.leads(i, group, support, voters) == is_leader(i, group, questions, ballots)
      }
    }
  }
}
