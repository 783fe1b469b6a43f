// Runs cleaners and applications at the same time.
import tasks
import server/scenarios {
  CommandResult, check_concurrent, main_host, read_file, run_command, write_file,
}
import ./scene { fresh, hold_kernel_lock, set_aside_locks, stale, with_stale_locks }
import ./stalls { acquire, expect_one_clean_removal, stall_anywhere, stall_harmlessly }

const check = "check rules locks"
const clear = "clear rules locks"

// More than a cleaner needs for one lock.
const max_operations = 150

test "a lock that its application replaces at any moment stays" with scenarios {
  with_stale_locks(["a.pid"], () => {
    (_, replacement) = stall_harmlessly(clear, max_operations, () => main_host().edit_disk(disk => {
      _ = disk.files.swap_remove("locks/a.pid")
      disk.write_file("locks/a.pid", fresh)
    }))

    if replacement is not none { expect read_file("locks/a.pid") == fresh }
    expect set_aside_locks().all(lock => lock == stale)
  })
}

test "a lock that its application rewrites in place at any moment stays" with scenarios {
  with_stale_locks(["a.pid"], () => {
    (_, rewrite) = stall_harmlessly(clear, max_operations, () => write_file("locks/a.pid", fresh))
    if rewrite is not none { expect read_file("locks/a.pid") == fresh }
    expect set_aside_locks().all(lock => lock == stale)
  })
}

test "a lock that gains a kernel lock before it moves stays" with scenarios {
  with_stale_locks(["a.pid"], () => {
    inode = scene.inode_of("locks/a.pid")
    _ = stall_harmlessly(clear, max_operations, () => {
      if read_file("locks/a.pid") is not none { hold_kernel_lock(inode) }
    })

    is_held = read_file("/proc/locks") != ""
    expect (read_file("locks/a.pid") == stale) == is_held
  })
}

test "a lock that gains a write lease before it moves stays" with scenarios {
  with_stale_locks(["a.pid"], () => {
    inode = scene.inode_of("locks/a.pid")
    _ = stall_harmlessly(clear, max_operations, () => {
      if read_file("locks/a.pid") is not none { scene.hold_write_lease(inode) }
    })

    is_held = read_file("/proc/locks") != ""
    expect (read_file("locks/a.pid") == stale) == is_held
  })
}

test "a lock whose write lease ends at any moment is either leased or read" with scenarios {
  with_stale_locks(["a.pid"], () => {
    scene.hold_write_lease(scene.inode_of("locks/a.pid"))
    (result, _) = stall_anywhere(check, max_operations, () => write_file("/proc/locks", ""))
    expect result.stdout.lines()[0] is "dead  a.pid  its process has ended (process 8)"
      | "uncertain  a.pid  a process holds a write lease on it, so it wasn't read"
  })
}

test "a directory that's used deep inside at any moment before it moves stays" with scenarios {
  with_stale_locks(["b.d/pid"], () => {
    write_file("locks/b.d/sub/x", "1")
    inode = scene.inode_of("locks/b.d/sub/x")
    _ = stall_harmlessly(clear, limit: 250, meanwhile: () => {
      if read_file("locks/b.d/pid") is not none { hold_kernel_lock(inode) }
    })

    is_held = read_file("/proc/locks") != ""
    expect (read_file("locks/b.d/sub/x") == "1") == is_held
  })
}

// What /proc/locks has when these inodes are locked.
fn kernel_locks(kind: Str, inodes: [Int]) -> Text {
  var text = ""
  for at, inode in inodes { text.add("{at + 1}: {kind} 00:01:{inode} 0 EOF\n") }

  text
}

// Lists the stale lock's kernel lock in the middle of 200 others, and releases some that precede
// it.
fn expect_kernel_lock_among(kind: Str, others: [Int], limit: Int = 80) {
  with_stale_locks(["a.pid"], () => {
    inodes = others[..100] + [scene.inode_of("locks/a.pid")] + others[100..]
    write_file("/proc/locks", kernel_locks(kind, inodes))
    released = each(1, 90)
    (result, _) = stall_anywhere(check, limit, () => {
      write_file("/proc/locks", kernel_locks(kind, inodes[released..]))
    })

    expect result.stdout.starts_with("live")
  })
}

test "a kernel lock is seen, however many others are released during the search" with scenarios {
  expect_kernel_lock_among("FLOCK  ADVISORY  WRITE 5", List.filled_by(200, at => 1_000_000 + at))
}

test "a kernel lock is seen among shared ones that all look the same" with scenarios {
  expect_kernel_lock_among("OFDLCK ADVISORY  READ -1", List.filled(200, 1_000_000), limit: 300)
}

test "a check that meets a lock's replacement never calls the fresh one dead" with scenarios {
  with_stale_locks(["a.pid"], () => {
    (result, _) = stall_anywhere(check, max_operations, () => write_file("locks/a.pid", fresh))
    expect result.exit_code == 0
    expect result.stdout.lines()[0] is "live  a.pid  its process is running, and was when it was written (process 7)"
      | "uncertain  a.pid  it changed after it was judged"
      | "dead  a.pid  its process has ended (process 8)"
  })
}

// Another cleaner runs, and the application takes its lock as soon as it can.
fn clear_and_acquire() -> CommandResult {
  tasks.all(() => run_command(clear), () => acquire("locks")).0
}

test "a stalled cleaner never moves the lock that followed another's work" with scenarios {
  with_stale_locks(["a.pid"], () => {
    (first, second) = stall_anywhere(clear, max_operations, clear_and_acquire)
    if second is some(result) { expect_one_clean_removal("locks", [first, result]) }
  })
}

test "cleaners still take turns if the archive's files are tidied away" with scenarios {
  with_stale_locks(["a.pid"], () => {
    (first, second) = stall_anywhere(clear, max_operations, () => {
      _ = main_host().edit_disk(disk => disk.files.swap_remove("locks/.set-aside/turn"))
      clear_and_acquire()
    })

    if second is some(result) { expect_one_clean_removal("locks", [first, result]) }
  })
}

test "three cleaners and an application, in any order" with scenarios {
  with_stale_locks(["a.pid"], () => {
    (results, _) = simulate(
      only: [],
      () => tasks.all(() => tasks.map_index(3, _ => run_command(clear)), () => acquire("locks")),
    )

    expect_one_clean_removal("locks", results)
  })
}

test "two cleaners act as if one ran after the other" with scenarios {
  set_time_limit(120s)
  with_stale_locks(["a.pid", "b.d/pid"], () => { check_concurrent(clear, clear, reads: [check]) })
}
