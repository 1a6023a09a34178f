import system { FakeLog, FakeStdout }

test "each chart shows the remedy that its title names" {
  var stdout = FakeStdout.new()
  code = with Console = edit stdout, Log = FakeLog.new() { main() }
  expect code == 0

  svg = stdout.out.utf8_lossy()
  [_, level, wrapped, staggered, tilted, thinned, left, shortened, middle] = svg.split_text("<g ")
      .list() else {
    panic("there are eight charts")
  }

  expect level.count("122) rotate(0)") == 3
  expect wrapped.contains(">Zealand<") and left.contains(">Kingdom<")
  expect staggered.count("122) rotate(0)") == 4 and staggered.count("140) rotate(0)") == 3
  expect tilted.count("rotate(-45)") == 13
  expect thinned.contains(">Week 104<") and not thinned.contains(">Week 2<")
  expect shortened.count("<tspan") == 12 and shortened.contains(">United Kingd…<")
  expect shortened.count("<title>") == 1 and shortened.contains("<title>{long_name}</title>")
  expect middle.count("<title>") == 4 and middle.contains(">Manufa…North<")
}
