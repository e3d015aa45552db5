// share/viability.tests tries just when a batch is fading or barely sprouts.
import ./outlook { batch_storing, dish, outlook_after }

test "a batch is running out with seed for under three tests, and isn't due with none" {
  expect outlook.of(batch_storing(160), []).warnings.is_empty()
  expect outlook.of(batch_storing(159), []).warnings == [:running_out(2)]
  expect outlook.of(batch_storing(101), []).due_on is not none

  empty = outlook.of(batch_storing(each(100, 40)), [])
  expect empty.warnings == [:running_out(0)] and empty.spare == 0 and empty.due_on is none
}

test "a batch whose seed has died is to be collected again" {
  outlook = outlook_after([dish("2025-03-10", :counted(18)), dish("2026-03-10", :counted(0))])
  expect outlook.warnings[..] is [:fading(_), :barely_sprouts]
}

test "a retired batch is never due, and gives no warning" {
  retired =
    outlook.of(Batch { ..batch_storing(110), standing: each(:retired, :replaced("new")) }, [])
  expect retired.due_on is none and retired.warnings.is_empty()
}
