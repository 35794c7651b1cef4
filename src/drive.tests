import ./samples { even_fleet }

fn sample_drive() -> Drive {
  even = even_fleet()
  Drive(even, DriveSpec { ..even.drives[0], written: 1000 }, [0, 2])
}

test "clients' writes and copies both wear the drive" {
  var drive = sample_drive()
  drive.write(400, false)
  drive.begin_copy(1, 100)
  drive.write(300, true)
  drive.write_chunk(1, 60)
  expect not drive.has_whole(1)
  drive.write_chunk(1, 40)
  expect drive.has_whole(1)
  expect drive.wear == Wear { workload: 400, doubled: 300, copied: 100 }
  expect drive.left() == 99_000 - 800
}

test "a chunk that a crash loses is paid for twice, and a whole copy is safe" {
  var drive = sample_drive()
  drive.begin_copy(1, 100)
  drive.write_chunk(1, 40)
  drive.write_chunk(1, 40)
  drive.lose_unsynced()
  expect drive.replica(1).filled == 40
  drive.write_chunk(1, 40)
  drive.write_chunk(1, 20)
  drive.lose_unsynced()
  expect drive.has_whole(0) and drive.has_whole(1)
  expect drive.wear.copied == 140
}

test "discarding a replica frees its room, but gives back no wear" {
  var drive = sample_drive()
  drive.write(5, false)
  drive.discard(2)
  drive.begin_copy(3, 900)
  expect drive.replicas.map(replica => replica.group) == [0, 3]
  expect drive.left() == 99_000 - 5
}

test "the chunk that wears a drive out doesn't complete a copy" {
  var drive = sample_drive()
  drive.write(98_900, false)
  drive.begin_copy(1, 100)
  drive.write_chunk(1, 100)
  expect drive.is_worn_out() and not drive.has_whole(1)
}

test "a replacement pays for the whole replicas, and again for an unfinished copy" {
  var drive = sample_drive()
  drive.begin_copy(1, 100)
  drive.write_chunk(1, 40)
  fitted = drive.replacement()
  expect fitted.wear == Wear { copied: 40, rebuilt: 300 } and fitted.left() == 100_000 - 340
  expect fitted.has_whole(0) and fitted.has_whole(2) and fitted.replica(1).filled == 40
}

test "a drive that fails is worn out with nothing written, and its replacement is sound" {
  var drive = sample_drive()
  drive.break_down()
  expect drive.is_worn_out() and drive.wear == Wear {}
  expect drive.replacement().left() == 100_000 - 300
}
