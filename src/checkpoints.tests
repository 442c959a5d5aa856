import file_details
import system { FakeDisk }
import tasks
import ./tracking { Tracker }

with Fs, Disk, FileInfo, FileControl = FakeDisk.new()

fn write_checkpoint(text: Str) {
  io.save("/chk", text)
  now = FileTime.of(Clock.now())
  file_details.set_times("/chk", now, now)
}

test "a checkpoint counts once, unless it's left over, empty or still being written" {
  write_checkpoint("old")
  var watch = Watch("/chk")
  _ = tasks.sleep(1m)
  expect watch.read_news("/chk") is :gone

  write_checkpoint("")
  _ = tasks.sleep(1m)
  expect watch.read_news("/chk") is :gone

  write_checkpoint("new")
  expect watch.read_news("/chk") is :no_news
  _ = tasks.sleep(2s)
  expect watch.read_news("/chk") is :written(age) and age.seconds() == 2
  expect watch.read_news("/chk") is :same
}

test "a run that an earlier release started began with a checkpoint if it saw one" {
  is_there = each(false, true)
  if is_there { write_checkpoint("old") }
  expect Watch { ..Watch("/chk"), leftover_had_contents: none }.began_with_checkpoint() == is_there
}

test "a checkpoint whose date moves on has just been written, even if its disk's clock is behind" {
  var watch = Watch("/chk")
  for is_first in [true, false] {
    write_checkpoint("new")
    date = FileTime.of(Clock.now() - 1h)
    file_details.set_times("/chk", date, date)
    _ = tasks.sleep(2s)
    expect watch.read_news("/chk")
      == if is_first { CheckpointNews.put_back(1h + 2s) } else { :written(1h + 2s) }
  }
}

test "a watch is read from among its tracker's fields, as earlier releases saved it" {
  saved = `{"token":"abc","keeper":{"pid":10,"started":100},"leftover_date":"1000000000",`
    + `"found_checkpoint":true,"checkpoint_date":"2000000000","sampled_date":"3000000000"}`
  expect json.decode<Tracker>(saved).checkpoint.value == Watch {
    leftover_date: FileTime.of(Moment.from_seconds(1)),
    leftover_had_contents: true,
    counted_date: FileTime.of(Moment.from_seconds(2)),
    sampled_date: FileTime.of(Moment.from_seconds(3)),
  }
}
