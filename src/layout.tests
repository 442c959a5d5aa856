import system { FakeDisk }

with Fs, Disk, FileInfo, FileControl = FakeDisk.new()

const layout = Layout { top: "state" }

test "the folders are made, and the orders are private" {
  layout.prepare(0)
  layout.prepare(0)
  private = file_details.metadata("state/private", follow: true) else panic("it's missing")
  expect (private.mode & 0o777) == 0o700
}

test "a folder that someone else owns or can write in is refused" {
  layout.prepare(0)
  expect layout.prepare(1000) fails error.Error { .. }
  file_details.chmod("state/logs", 0o777)
  expect layout.prepare(0) fails error.Error { .. }
}
