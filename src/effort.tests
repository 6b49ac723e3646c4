import ./digging { Areas, Measure }

type Split = Int where 0 <= it <= 1_000_000

test "doorsteps of one size count the same together, however their snow is split among them" (
  amounts: [Split; 3],
) {
  measure = Measure.true_area(Areas { doorstep: 4_876_000, cells: 6_000_000 })
  jobs = List.filled(3, Job { name: "door", cells: [0], max_depth: 0, piles: [], measure })
  [a, b, c] = amounts
  whole = Effort((a + b + c) * 4876 / 6000)
  expect by_job(jobs, [[a, b, c]]).sum() == whole
  expect by_job(jobs, [[0, a, 0], [0, b, 0], [0, c, 0]]) == [0, whole, 0]
}

test "a digging that took snow is one of the `times`, even if its effort rounds to nothing" {
  measure = Measure.true_area(Areas { doorstep: 1, cells: 2 })
  jobs = [Job { name: "door", cells: [0], max_depth: 0, piles: [], measure }]
  tally = Tally { times: 3, most: 2, total: 3 }
  expect summarize(jobs, [[[1], [0]], [[1], [4]]])
    == Summary { by_storm: [0, 2], by_job: [tally], all: tally }
}
