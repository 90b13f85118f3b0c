import system { FakeLog, FakeStdout }

test "six answers sort the pots" {
  var stdout = FakeStdout.new()
  code = with Console = edit stdout, Log = FakeLog.new() { main() }
  expect code == 0
  expect stdout.out.utf8_lossy().trim_end() == """
    At first (* is forced by hints):
      tea cup*, mug*, beaker, rice bowl, bud vase
      soup bowl, salad bowl, fruit bowl
      tulip vase, lily vase
    Does the rice bowl go with the tea cup? No
    Does the bud vase go with the mug? No
    Does the soup bowl go with the salad bowl? Yes
    Does the bud vase go with the soup bowl? No
    Does the rice bowl go with the soup bowl? Yes
    Does the fruit bowl go with the salad bowl? Yes
    After those answers:
      tea cup*, mug*, beaker
      rice bowl*, soup bowl*, salad bowl*, fruit bowl*
      bud vase*, tulip vase, lily vase
    The tea cup can't join the salad bowl, as these can't all hold:
      the mug goes with the tea cup
      the tea cup goes with the salad bowl
      the mug doesn't go with the salad bowl
    """
}
