// A page that a cut has ruined may read as erased.

import ../simulator { Damage }
import ./letters { Device }

test "a ruined page that reads as erased comes back from its copy" {
  var device = Device.formatted()
  device.commit_each("ab")
  device.cut_commit("c", Damage { remains: :garbled })
  device.blank(0)
  expect device.open() == ["a", "b"]
  device.commit_each("d")
  expect device.open() == ["a", "b", "d"]
}
