fn is_settled(changed_ms: Int, now_ms: Int) -> Bool {
  changed = system.FileTime.of(Moment.from_ms(changed_ms))
  Stamp { device: 1, inode: 1, changed }.is_settled(Moment.from_ms(now_ms))
}

test "a stamp is settled once the disk's clock must have ticked" {
  expect not is_settled(5001, 5011) and is_settled(5001, 5031)
  expect not is_settled(6000, 8005) and is_settled(6000, 8030)
}

test "a stamp from before the clock was set back is settled" {
  expect is_settled(3_600_001, 5000) and not is_settled(5001, 5000)
}
