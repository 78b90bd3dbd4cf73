test "sightings from different heights close in on a top's" {
  var notebook = Notebook()
  notebook.record_sighting(7, :above, 1000)
  notebook.record_sighting(7, :above, 400)
  notebook.record_sighting(7, :below, 2000)
  notebook.record_sighting(7, :below, 2500)
  expect notebook.notes.get(7) == Note { number: 1, at_least: 1001, at_most: 1999 }

  notebook.record_climb(7, 1500)
  expect notebook.notes.get(7)
    == Note { number: 1, at_least: 1500, at_most: 1500, is_climbed: true }
}

test "the top that she's on is ruled out by one above it, but not by one that's level" {
  var notebook = Notebook()
  notebook.record_climb(0, 1500)
  notebook.record_sighting(1, :level, 1500)
  notebook.record_sighting(2, :below, 1500)
  expect [0, 1, 2].map(id => notebook.rules_out(id)) == [false, false, true]

  notebook.record_sighting(3, :above, 1500)
  expect [0, 1, 2, 3].map(id => notebook.rules_out(id)) == [true, true, true, false]
}

expect not Notebook().rules_out(0)
