import system { FakeDisk }
import ./fixtures { limits_file }

with Fs, Disk, FileInfo, FileControl = FakeDisk.new()

fn put_limits(text: Str) { Fs.files["/proc/40/limits"] = copy text.bytes }

test "each limit is read from its own line" {
  put_limits(limits_file)
  expect limits_of(40) == [
    Limit { resource: :core, soft: 0, hard: 0 },
    Limit { resource: :cpu, soft: 500, hard: unix.unlimited },
    Limit { resource: :heap, soft: 1_000_000, hard: 2_000_000 },
    Limit { resource: :file_size, soft: unix.unlimited, hard: unix.unlimited },
    Limit { resource: :files, soft: 1024, hard: 4096 },
    Limit { resource: :stack, soft: 8 << 20, hard: unix.unlimited },
    Limit { resource: :memory, soft: 3_000_000, hard: 4_000_000 },
    Limit { resource: :processes, soft: 5000, hard: 96_520 },
    Limit { resource: :locked, soft: 65_536, hard: 8 << 20 },
  ]
}

test "a limit that's missing, damaged or huge isn't taken for unlimited" {
  put_limits(limits_file.replace(each("Max processes", "96520"), "-1"))
  expect limits_of(40) is none
  expect parse_bound("18446744073709551614") == unix.unlimited - 1
}
