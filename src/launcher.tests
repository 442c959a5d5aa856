import system { FakeDisk }
import unix { FakeProcess }

with Fs, Disk, FileInfo, FileControl = FakeDisk.new(), Process = FakeProcess.new()

test "a log belongs to its job's owner alone, and keeps an earlier run's output" {
  file_details.append("1.log", "first run\n", 0o600)
  (path, size) = each(("1.log", 10), ("2.log", 0))
  Exec.from_file_at_end.answer_next(:failed(:unsupported))
  expect open_log("./{path}", 1000) fails io.Error { reason: :unsupported, .. }
  log = file_details.metadata("./{path}", follow: true) else panic("it's missing")
  expect (log.user, log.mode, log.size) == (1000, 0o600, size)
}
