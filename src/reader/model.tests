// A slow, plain model of which phrase sets the height. It's written from the owner's rules, and
// shares no code with the reader.
import ./reader { read_sea }
import ./wordings { About, Clause, Gives, pick, stops }

fn Clause.opens_with_mark(self) -> Bool { @opens_with_stop and pick(stops, @opening).size == 1 }

table expected_rank(about: About, gives: Gives, last_named: About) -> Int {
  :sea     | _          | _        => 3
  :weather | _          | _        => 1
  :other   | :figure(_) | :weather => 1
  :other   | :figure(_) | _        => 3
  :other   | _          | _        => 2
}

// The last thing named since the last comma, semicolon or end of a sentence.
fn last_named_in(clauses: [Clause]) -> About {
  last = clauses.last_where(clause => clause.about is not :other or clause.opens_with_mark())
  last?.about else :other
}

// What the last clause is about, where "tide at 1.6 m" is all about the tide.
fn topic_of(clauses: [Clause]) -> About {
  last = clauses.last_where(clause => clause.about is not :other or clause.opens_with_stop)
  last?.about else :other
}

// Whether the sea's name and then a verb lead to the last clause's height, with no comma,
// semicolon, end of a sentence or name of the weather on the way. An adjective is written before
// its own noun.
fn ends_statement(clauses: [Clause]) -> Bool {
  last = clauses.size - 1
  any name in 0..last {
    clauses[name].about is :sea
      and clauses[name + 1..].any(clause => clause.verb is not none)
      and not clauses[name + 1..].any(clause => clause.opens_with_mark())
      and not clauses[name + 1..last].any(clause => clause.about is :weather)
      and (clauses[last].about is not :weather or clauses[last].gives is :adjective(_))
  }
}

fn expect_ranked(clauses: [Clause]) {
  var expected = 2, best = 0, sea_has_height = false, is_stated = false
  for at, clause in clauses {
    :adjective(level) | :figure(level) = clause.gives else continue
    topic = topic_of(clauses[..=at])
    if topic is :sea { sea_has_height = true }
    rank = expected_rank(clause.about, clause.gives, last_named_in(clauses[..=at]))
    if is_stated and rank < 3 { continue }
    if ends_statement(clauses[..=at]) { is_stated = true }
    if topic is :weather and sea_has_height { continue }
    if rank >= best {
      best = rank
      expected = level
    }
  }

  expect read_sea(clauses.map(clause => clause.written()).join("")).height == expected
}

test "the last of the highest-ranking phrases sets the height" (clauses: List<Clause>) {
  expect_ranked(clauses)

  // A long description nearly always has a phrase of the first rank, which hides the lower ones.
  for few in clauses.chunks(4) { expect_ranked(few) }
}
