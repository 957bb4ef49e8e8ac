import ./samples { drawn_oak }

const three_ridges = drawn_oak([0, 0, 0], ["########", "########", "########"]).shape

fn Chart.column(self, slot: Int) -> List<Mark> { List.filled_by(3, layer => @marks[layer][slot]) }

test "a new chart has only the notches that the ridges are in" {
  chart = Chart(three_ridges, Pose { reach: 2 })
  expect chart.column(0) == [:notch, :notch, :unknown]
  expect chart.column(each(1..8)) == [:unknown, :unknown, :unknown]
}

test "a blocked attempt says nothing of the layers below the one that resists" {
  var chart = Chart {}
  chart.record(three_ridges, Pose { reach: 3, twist: 1 }, 1)
  expect chart.column(1) == [:notch, :wood, :unknown]
}

test "a forecast goes by the chart" {
  start = Pose { reach: 3 }
  var chart = Chart(three_ridges, start)
  chart.record(three_ridges, Pose { reach: 3, twist: 1 }, 1)
  expect chart.forecast(three_ridges, start, :pull) == :open
  expect chart.forecast(three_ridges, start, :push) == :end_of_travel
  expect chart.forecast(three_ridges, start, :left) == :untried
  expect chart.forecast(three_ridges, start, :right) == :blocked(1)
}
