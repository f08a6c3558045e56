import ./party { Plan }
import ./plain
import ./samples { graph_of, point_at, positions }

test "the search for an edge moves on from a point that's in the middle" {
  // Point 0 has the fewest neighbors, but it hangs from the middle of the strip.
  elements = samples.grid(21, 2).map(element => element.map(point => point + 1)) + [[0, 11]]
  trials = plain.trials(plain.neighbors_in(elements, 43), List.filled_by(43, at => u32(at)))
  expect trials[..3].map(trial => trial.order[0]) == [0, 1, 21] and trials.size == 3 + 8
  graph = graph_of(elements, 43)
  var race = Race.new(Party.new(graph, Plan { helpers: 0 }))
  expect positions(graph, race.run(graph, point_at(graph, 0)).order) == trials[1].order
}

test "the further starts can beat those that found the edges" {
  var wins = 0
  for seed in 0..10 {
    elements = samples.scrambled(samples.grid(20, 8), 160, seed)
    trials = plain.trials(plain.neighbors_in(elements, 160), List.filled_by(160, at => u32(at)))
    graph = graph_of(elements, 160)
    var race = Race.new(Party.new(graph, Plan { helpers: 0 }))
    best = race.run(graph, point_at(graph, trials[0].order[0]))
    expect positions(graph, best.order) == trials.min_by(trial => trial.bandwidth)?.order
    wins += Int(trials[..trials.size - 8].all(trial => best.bandwidth < trial.bandwidth))
  }

  expect wins > 0
}

test "a race is won by the plain search's best sweep" (seed: u16) {
  elements = samples.ragged(16, 10, seed)
  graph = graph_of(elements, 160)
  neighbors = plain.neighbors_in(elements, 160)
  var race = Race.new(Party.new(graph, Plan { helpers: 0 }))
  for piece in plain.pieces(elements, 160) {
    trials = plain.trials(neighbors, piece)
    best = race.run(graph, point_at(graph, trials[0].order[0]))
    expect positions(graph, best.order) == trials.min_by(trial => trial.bandwidth)?.order
  }
}
