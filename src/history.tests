test "an upload is dated, and starts with nothing" {
  var history = History.new([])
  history.upload()
  history.start_next_day()
  history.upload()
  expect history.videos == [Tally { uploaded_on: 0 }, Tally { uploaded_on: 1 }]
}

test "an impression lower down counts as less of a look" {
  var history = History.new([1.0, 0.75, 0.5, 0.25])
  history.upload()
  history.upload()
  history.record(1, 0, false)
  history.record(1, 3, true)
  expect history.videos[0] == Tally { uploaded_on: 0 }
  expect history.videos[1] == Tally { uploaded_on: 0, impressions: 2, clicks: 1, looks: 1.25 }
}
