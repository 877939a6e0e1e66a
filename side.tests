import random
import ./flat_table { Hash, Hashed }
import ./rows { Item, Region }

// A sample row. A person is listed under their team, if they have one.
data Number { value: u8 }
data Person { team: Number?, age: u8 }

Number is Hashed {
  fn hash(self, _seed: u64) -> Hash { @value % 4 }
}

Person is Row {
  Id = Number
  Member = Number

  fn listing(self, id: Number) -> Listing<Number>? {
    Listing { key: key_of(try @team), member: id }
  }

  fn id_of(_key: RegionalItem, member: Number) -> Number { member }
}

fn number(value: u8) -> Number { Number { value } }

fn key_of(team: Number) -> RegionalItem {
  RegionalItem { region: Region(team.value), item: Item { style: 1, size: 1 } }
}

fn Side.commit(edit self) {
  expect @stage() is none
  @settle()
  @leave()
  @enter()
  @finish()
}

type Few = u8 where it < 6
type Step = put(Few, Few?, u8) | remove(Few) | commit

test "its rows and its index agree with a Map" (steps: List<Step>) {
  var side = Side<Person>.new(0), model = Map<u8, Person>()
  for index, step in steps + [:commit] {
    match step {
      :put(id, team, age) => {
        person = Person { team: team.map(value => number(value % 2)), age }
        side.queue(index, number(id), person, if model.has(id) { :present } else { :absent })
        model[id] = person
      }
      :remove(id) => {
        side.queue(index, number(id), none, if model.has(id) { :present } else { :absent })
        model.swap_remove(id)
      }
      :commit => {
        side.commit()
        expect side.size() == model.size
        for value in 0..u8(6) {
          expect side.get(number(value)) == model.get(value)
          team = model.filter((_, person) => person.team == number(value)).keys()
          expect side.probe(key_of(number(value))).map(id => id.value).sorted() == team.sorted()
        }

        expect side.lists_nothing() == model.all((_, person) => person.team is none)
      }
    }
  }
}

test "the first change whose need isn't met is found, counting the changes before it" {
  var side = Side<Person>.new(0)
  person = Person { team: none, age: 30 }
  side.queue(3, number(0), person, :absent)
  side.queue(4, number(0), person, :nothing)
  side.queue(5, number(0), none, :present)
  side.queue(7, number(0), person, :present)
  side.queue(8, number(1), person, :present)
  expect side.stage() == 7
}

test "only a net change to a row's listing is a move" {
  var side = Side<Person>.new(0)
  for id in 0..u8(3) {
    side.queue(id, number(id), Person { team: number(1), age: 30 }, :absent)
  }

  side.commit()

  side.queue(0, number(0), Person { team: number(1), age: 31 }, :present)
  side.queue(1, number(1), none, :present)
  side.queue(2, number(1), Person { team: number(1), age: 30 }, :absent)
  side.queue(3, number(2), Person { team: number(2), age: 30 }, :present)
  expect side.stage() is none
  side.settle()
  expect side.moves.map(move => move.id.value) == [2]
}

test "rows leave a long run in any order" (seed: u32) {
  var rng = random.new(seed), side = Side<Person>.new(0), team = Set<u8>()
  for _ in 0..100 {
    for index in 0..6 {
      id = u8(rng.below(2 * max_short + 10))
      if team.swap_remove(id) {
        side.queue(index, number(id), none, :present)
      } else {
        team.add(id)
        side.queue(index, number(id), Person { team: number(1), age: 30 }, :absent)
      }
    }

    side.commit()
    expect side.probe(key_of(number(1))).map(id => id.value).sorted() == team.keys().sorted()
  }
}
