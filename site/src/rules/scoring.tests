test "both ends of a range count, and a miss by one earns nothing" {
  report = Report { low: 200, high: 300 }
  expect [199, 200, 300, 301].map(truth => score(report, truth)) == [0, 656, 656, 0]
}

test "an exact answer earns the most, and ruling nothing out earns the least" {
  expect score(Report { low: 250, high: 250 }, 250) == 1000
  expect score(Report { low: 1, high: 500 }, 250) == 1
}

test "a range is cut to fit the form" {
  expect Report.nearest(0, 40) == Report { low: 1, high: 40 }
  expect Report.nearest(300, 900) == Report { low: 300, high: 500 }
  expect Report.nearest(600, 900) == Report { low: 500, high: 500 }
}

test "each rank begins at its own score" {
  expect [0, 1, 399, 400, 649, 650, 799, 800, 899, 900, 1000].map(points => "{rank(points)}") == [
    "Reassigned to Parking", "Junior Seed Clerk", "Junior Seed Clerk", "Deputy Bird Counter",
    "Deputy Bird Counter", "Inspector of Pigeons", "Inspector of Pigeons",
    "Chief Inspector of Pigeons", "Chief Inspector of Pigeons", "Pigeon Counter Royal",
    "Pigeon Counter Royal",
  ]
}
