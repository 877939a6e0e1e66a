import random
import ./flat_table { Hash, Hashed }
import ./rows { Item, Region }

// A sample row. A person is listed under their team, if they have one.
data Number { value: u8 }
data Person { team: Number?, age: u8 }

Number is Hashed {
  fn hash(self, _seed: u64) -> Hash { @value % 4 }
}

Person is Row {
  Id = Number
  Member = Number

  fn listing(self, id: Number) -> Listing<Number>? {
    Listing { key: key_of(try @team), member: id }
  }

  fn id_of(_key: RegionalItem, member: Number) -> Number { member }
}

fn number(value: u8) -> Number { Number { value } }

fn key_of(team: Number) -> RegionalItem {
  RegionalItem { region: Region(team.value), item: Item { style: 1, size: 1 } }
}

fn Side.commit(edit self, draft: Draft<R>) {
  moves = @settle(draft)
  @leave(moves)
  @enter(moves)
}

type Few = u8 where it < 6
type Step = put(Few, Few?, u8) | remove(Few) | commit

test "its rows and its index agree with a Map" (steps: List<Step>) {
  var side = Side<Person>.new(0), draft = Draft<Person>.new(), model = Map<u8, Person>()
  for step in steps + [:commit] {
    match step {
      :put(id, team, age) => {
        person = Person { team: team.map(value => number(value % 2)), age }
        expect draft.stage(side, number(id), person) == model.has(id)
        model[id] = person
      }
      :remove(id) => {
        expect draft.stage(side, number(id), none) == model.has(id)
        model.swap_remove(id)
      }
      :commit => {
        side.commit(replace(edit draft, Draft.new()))
        expect side.size() == model.size
        for value in 0..u8(6) {
          expect side.get(number(value)) == model.get(value)
          team = model.filter((_, person) => person.team == number(value)).keys()
          expect side.probe(key_of(number(value))).map(id => id.value).sorted() == team.sorted()
        }

        expect side.index.is_empty() == model.all((_, person) => person.team is none)
      }
    }
  }
}

test "only a net change to a row's listing is a move" {
  var side = Side<Person>.new(0), first = Draft<Person>.new(), second = Draft<Person>.new()
  for id in 0..u8(3) {
    _ = first.stage(side, number(id), Person { team: number(1), age: 30 })
  }

  side.commit(first)

  _ = second.stage(side, number(0), Person { team: number(1), age: 31 })
  _ = second.stage(side, number(1), none)
  _ = second.stage(side, number(1), Person { team: number(1), age: 30 })
  _ = second.stage(side, number(2), Person { team: number(2), age: 30 })
  expect side.settle(second).map(move => move.id.value) == [2]
}

test "rows leave a long run in any order" (seed: u32) {
  var rng = random.new(seed), side = Side<Person>.new(0), team = Set<u8>()
  for _ in 0..150 {
    var draft = Draft<Person>.new()
    for _ in 0..3 {
      id = u8(rng.below(20))
      if team.swap_remove(id) {
        _ = draft.stage(side, number(id), none)
      } else {
        team.add(id)
        _ = draft.stage(side, number(id), Person { team: number(1), age: 30 })
      }
    }

    side.commit(draft)
    expect side.probe(key_of(number(1))).map(id => id.value).sorted() == team.keys().sorted()
  }
}
