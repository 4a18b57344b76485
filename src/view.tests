import ./helpers { soils }

test "the next run is listed with its checks and blanks" {
  var app = App { queue: soils("rf") }, session = ui.Session.new((80, 24))
  frame = session.render((edit provider) => with ui.View = edit provider { show(edit app) })
  rows = frame.text().lines()[1..8].map(line => line.words().list().join(" "))
  expect rows == ["1 Check", "2 Blank", "3 S1", "4 S1 (dup)", "5 Blank", "6 S2", "7 Check"]
}
