// Failed commits that follow the same commit are rivals, since any of them may come to read whole.

import ./letters { Device, TornPage }

// Commits a, and then tears x and y.
fn Device.tear_rivals(edit self) -> (TornPage, TornPage) {
  @commit_each("a")
  x = @tear("x")
  expect @open() == ["a"]
  (x, @tear("y"))
}

test "a commit that follows the earlier rival settles it" {
  var device = Device.formatted()
  (x, y) = device.tear_rivals()
  device.heal(x)
  expect device.open() == ["a", "x"]
  device.commit_each("b")
  device.heal(y)
  expect device.open() == ["a", "x", "b"]
  expect device.rescue() == (["a", "x", "b"], 0)
}

test "a commit that follows the later rival settles it" {
  var device = Device.formatted()
  (x, y) = device.tear_rivals()
  device.heal(y)
  expect device.open() == ["a", "y"]
  device.commit_each("b")
  device.heal(x)
  expect device.open() == ["a", "y", "b"]
}

test "with no commit to settle it, the latest rival wins" {
  var device = Device.formatted()
  (x, y) = device.tear_rivals()
  device.heal(x)
  expect device.open() == ["a", "x"]
  device.heal(y)
  expect device.open() == ["a", "y"]
}
