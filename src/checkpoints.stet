// Watches the file that a run saves its work in, and is the only place that looks at one.
import io
import json { Json }
import system { FileTime }

// A checkpoint that changed more recently than this may be half written. Counting it would make its
// job the cheapest to evict at the very moment when that would ruin the file.
const settling_time = 1s

// What became of a run's checkpoint between two samples. A Duration is the age of the file's date.
pub type CheckpointNews =
  | no_news  // It has none, or the file may still be being written.
  | gone     // It's missing, empty, out of sight or left over from before this run.
  | same     // It's the file that last counted.
  | written(Duration)
  // Another file has appeared, and nothing shows that it has just been written.
  | put_back(Duration)

// What has been seen of one run's checkpoint. The leftover is what was there when the run started.
pub type Watch {
  leftover_date: FileTime? = none,
  leftover_had_contents: Bool? = none,  // none if an earlier release began the run
  counted_date: FileTime? = none,  // of the file that last counted
  sampled_date: FileTime? = none,  // of the one that the last sample found, unless it's left over
}

pub Watch is Json {
  leftover_had_contents as "found_checkpoint"
  counted_date as "checkpoint_date"
}

// Call this just before the run starts. What's already there holds none of its work.
pub fn Watch.new(checkpoint: Str?) -> Watch {
  leftover = look_at(checkpoint) else return Watch { leftover_had_contents: false }
  Watch { leftover_date: leftover.date, leftover_had_contents: leftover.has_contents() }
}

pub fn Watch.began_with_checkpoint(self) -> Bool {
  @leftover_had_contents else (@leftover_date is not none)
}

// A new file is reported just once, when it's finished.
pub fn Watch.read_news(edit self, checkpoint: Str?) -> CheckpointNews {
  if checkpoint is none { return :no_news }

  previous = @sampled_date.take()
  date = look_at(checkpoint)?.date else return :gone
  if @leftover_date == date { return :gone }

  @sampled_date = date
  if @counted_date == date { return :same }

  age = Clock.now() - date.moment()
  if age.abs() < settling_time { return :no_news }

  @counted_date = date
  if previous is some(earlier) and earlier <= date { :written(age) } else { :put_back(age) }
}

// `date` is none if its size is 0, since an empty file has saved nothing.
data Found { path: Path, is_folder: Bool, date: FileTime? }

// A checkpoint that can't be seen isn't counted on, so it's as good as missing.
fn look_at(checkpoint: Str?) -> Found? {
  path = system.any_path(try checkpoint)
  stat = try (io.stat(path) catch _ { none })
  Found {
    path,
    is_folder: stat.kind is :folder,
    date: if stat.size > 0 { stat.modified } else { none },
  }
}

// A folder's size doesn't show whether it's empty, so this lists it. One that can't be listed may
// not be. A sample only goes by the date, and so takes an emptied folder for a save, which is among
// README.md's limits.
fn Found.has_contents(self) -> Bool {
  if not @is_folder { return @date is not none }
  names = io.list_names(@path) catch _ { return true }
  not names.is_empty()
}
