import clock { FakeClock }
import tasks

test "an instant's age counts a sleep, and doesn't go back with the device's clock" {
  (jump, age) = each((0m, 5m), (40m, 45m), (-3h, 5m))
  var device = FakeClock()
  device.jump_after(1m, jump)
  with Clock = edit device {
    instant = Instant.now()
    _ = tasks.sleep(5m)
    expect instant.age().round_down(1s) == age
  }
}
