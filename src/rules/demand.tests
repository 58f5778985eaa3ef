import ../samples { september, size, species }

fn sizes_for(birds: Size, fitted: [(Str, u32)]) -> List<Int> {
  counts = Map.of(fitted, ((code, count)) => (size(code), count))
  split(birds, shares([size("1"), size("1B")], counts))
}

test "a catch is split among a species' sizes as its earlier birds were" {
  expect sizes_for(100, []) == [100, 0]
  expect sizes_for(100, [("1B", 1)]) == [91, 10]
  expect sizes_for(100, [("1", 290), ("1B", 100), ("2", 50)]) == [75, 25]
}

test "species that share a size add up, whatever order the catches come in" {
  half = [Share { size: size("0"), weight: 1 }, Share { size: size("1"), weight: 1 }]
  shares_of =
    Map.of_pairs([(species("SOSP"), shares([size("1")], Map())), (species("YEWA"), copy half[..])])
  catches = [
    (3, "YEWA", 1),
    (1, "SOSP", 2),
    (1, "SOSP", 3),
    (2, "YEWA", 1),
    (4, "YEWA", 3),
    (4, "YEWA", 1),
  ].map(((day, code, birds)) => Catch {
    day: september(day),
    species: species(code),
    size: none,
    birds,
  })

  var needs = Map<BandSize, List<Need>>()
  add_season(edit needs, catches, shares_of)
  expect needs[size("1")].map(need => (need.day.day, need.bands)) == [(1, 5), (2, 6), (4, 8)]
  expect needs[size("0")].map(need => (need.day.day, need.bands)) == [(2, 1), (4, 3)]
}

test "the order covers the busiest season, and the warning goes by the earliest" {
  needs = [(20, 100), (25, 300), (9, 140), (10, 151)].map(((day, bands)) => Need {
    day: september(day),
    bands,
  })

  expect advise(150, needs, 10, 100)
    == Advice { needed: 300, runs_out_on: september(10), runs_low_on: september(9), strings: 2 }
  expect advise(300, needs, 10, 100)
    == Advice { needed: 300, runs_out_on: none, runs_low_on: september(25), strings: 1 }
  expect advise(330, needs, 10, 100).strings == 0 and advise(0, [], 10, 100).strings == 0
}
