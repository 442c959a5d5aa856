const maps = """
  00400000-00401000 r-xp 00000000 fe:00 77                         /opt/g16 (deleted)
  08000000-09000000 rw-s 00000000 00:01 26                         /dev/zero (deleted)
  55f0a0000000-55f0a0021000 rw-p 00000000 00:00 0                  [heap]
  7f0000000000-7f0000001000 rw-p 00000000 00:00 0
  7f0000001000-7f0000002000 rw-s 00000000 00:01 26                 /SYSV00000000 (deleted)
  7f0000002000-7f0000003000 rw-s 00000000 00:01 27                 [anon_shmem:fock]
  7f0000003000-7f0000004000 rw-s 00000000 00:1f 2                  /dev/shm/a b (deleted)
  7f0000004000-7f0000005000 rw-s 00000000 00:1f 3                  /dev/shm/table
  7f0000005000-7f0000006000 rw-s 00000000 00:35 9                  /home/ann/scratch (deleted)
  """

const mounts = """
  30 25 0:31 / /dev/shm rw,nosuid shared:4 - tmpfs tmpfs rw
  41 25 0:53 / /home rw - nfs4 server:/home rw
  """

test "shared memory is told from files that are elsewhere, and each piece from the others" {
  found = parse(maps).filter(mapping => mapping.is_in_memory(mounts))
  expect found.map(mapping => (mapping.file, mapping.is_unlinked)) == [
    (MemoryFile { device: 1, inode: 26 }, true),
    (MemoryFile { device: 1, inode: 26, is_system_v: true }, true),
    (MemoryFile { device: 1, inode: 27 }, true),
    (MemoryFile { device: 31, inode: 2 }, true),
    (MemoryFile { device: 31, inode: 3 }, false),
  ]
  expect found[0].range == "8000000-9000000"
}

test "a mapping has its own figures, and not those of one that's left out" {
  smaps = "1-2 rw-s 0 00:1f 3 /dev/shm/a\nRss: 4 kB\n2-3 rw-p 0 00:00 0 [heap]\nRss: 8 kB\n"
  expect parse(smaps).map(mapping => mapping.figures.utf8_lossy()) == ["Rss: 4 kB\n"]
}
