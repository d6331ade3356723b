import system { FakeLog, FakeStdout }

test "the demo finds room for the pond" {
  var stdout = FakeStdout.new()
  code = with Console = edit stdout, Log = FakeLog.new() { main() }
  expect code == 0
  expect stdout.out.utf8_lossy() == """
      day 12: orchard -350, level 250
      day 20: tanker 700, level 950
      day 28: barley -500, level 450
    No pond on day 2: the level would be -50 at time 12, below the floor
    At most 150 can be taken on day 2
    The pond can be filled on day 20
    No late tanker: the level would be -50 at time 20, below the floor
    With both put off:
      day 12: orchard -350, level 250
      day 25: pond -300, level 650
      day 25: tanker 700, level 650
      day 28: barley -500, level 150
    No reserve yet: the level would be 150 at time 30, below the floor
      days 1 to 29: keep 100
      days 30 to 90: keep 500
      days 91 to 120: keep 100
    With 3 entries archived, the tank opens at 650:
      day 28: barley -500, level 150
      day 30: second tanker 700, level 850
    Saved and loaded, it holds 850 on day 30

    """
}
