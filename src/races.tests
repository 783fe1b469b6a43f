// Runs cleaners and applications at the same time.
import sim
import tasks
import server/scenarios { check_concurrent, main_host, read_file, run_command, write_file }
import ./scene { fresh, hold_kernel_lock, set_aside_locks, stale, with_stale_locks }

const clear = "clear rules locks"

// More than a cleaner needs for one lock, which each test that uses this checks.
const max_operations = 150

// Long enough for the others to do all they can, but not for a stalled read to time out.
const stall = 5s

// Runs a cleaner, and `meanwhile` just before one of its file operations, each in turn. Returns
// false if the cleaner had finished by then.
fn interrupt_cleaner(meanwhile: concurrent fn(), limit: Int = max_operations) -> Bool {
  operation = each(1..=limit)
  (result, other) =
    sim.pause_at_file_operation(operation, stall, () => run_command(clear), _ => meanwhile())
  if operation == limit { expect other is none }
  expect result.exit_code == 0
  other is not none
}

test "a lock that its application replaces at any moment stays" with scenarios {
  with_stale_locks(["a.pid"], () => {
    was_replaced = interrupt_cleaner(() => main_host().edit_disk(disk => {
      _ = disk.files.swap_remove("locks/a.pid")
      disk.write_file("locks/a.pid", fresh)
    }))

    if was_replaced { expect read_file("locks/a.pid") == fresh }
    expect set_aside_locks().all(lock => lock == stale)
  })
}

test "a lock that its application rewrites in place at any moment stays" with scenarios {
  with_stale_locks(["a.pid"], () => {
    was_rewritten = interrupt_cleaner(() => write_file("locks/a.pid", fresh))
    if was_rewritten { expect read_file("locks/a.pid") == fresh }
    expect set_aside_locks().all(lock => lock == stale)
  })
}

test "a lock that gains a kernel lock before it moves stays" with scenarios {
  with_stale_locks(["a.pid"], () => {
    inode = scene.inode_of("locks/a.pid")
    _ = interrupt_cleaner(() => if read_file("locks/a.pid") is not none { hold_kernel_lock(inode) })
    is_held = read_file("/proc/locks") != ""
    expect (read_file("locks/a.pid") == stale) == is_held
  })
}

test "a lock that gains a write lease before it moves stays" with scenarios {
  with_stale_locks(["a.pid"], () => {
    inode = scene.inode_of("locks/a.pid")
    _ = interrupt_cleaner(() => if read_file("locks/a.pid") is not none {
      scene.hold_write_lease(inode)
    })

    is_held = read_file("/proc/locks") != ""
    expect (read_file("locks/a.pid") == stale) == is_held
  })
}

test "a lock whose write lease ends at any moment is either leased or read" with scenarios {
  with_stale_locks(["a.pid"], () => {
    scene.hold_write_lease(scene.inode_of("locks/a.pid"))
    operation = each(1..=max_operations)
    (result, other) = sim.pause_at_file_operation(
      operation,
      stall,
      () => run_command("check rules locks"),
      _ => write_file("/proc/locks", ""),
    )

    if operation == max_operations { expect other is none }
    expect result.stdout.lines()[0] is "dead  a.pid  its process has ended (process 8)"
      | "uncertain  a.pid  a process holds a write lease on it, so it wasn't read"
  })
}

test "a directory that's used deep inside at any moment before it moves stays" with scenarios {
  with_stale_locks(["b.d/pid"], () => {
    write_file("locks/b.d/sub/x", "1")
    inode = scene.inode_of("locks/b.d/sub/x")
    _ = interrupt_cleaner(
      () => if read_file("locks/b.d/pid") is not none { hold_kernel_lock(inode) },
      limit: 250,
    )

    is_held = read_file("/proc/locks") != ""
    expect (read_file("locks/b.d/sub/x") == "1") == is_held
  })
}

// What /proc/locks has when these inodes are locked.
fn kernel_locks(kind: Str, inodes: [Int]) -> Text {
  var text = ""
  for at, inode in inodes { text.add("{at + 1}: {kind} 00:01:{inode} 0 EOF\n") }

  text
}

// Lists the stale lock's kernel lock in the middle of 200 others, and releases some that precede
// it.
fn expect_kernel_lock_among(kind: Str, others: [Int], limit: Int = 80) {
  with_stale_locks(["a.pid"], () => {
    inodes = others[..100] + [scene.inode_of("locks/a.pid")] + others[100..]
    write_file("/proc/locks", kernel_locks(kind, inodes))
    (released, operation) = (each(1, 90), each(1..=limit))
    (result, other) = sim.pause_at_file_operation(
      operation,
      stall,
      () => run_command("check rules locks"),
      _ => write_file("/proc/locks", kernel_locks(kind, inodes[released..])),
    )

    if operation == limit { expect other is none }
    expect result.stdout.starts_with("live")
  })
}

test "a kernel lock is seen, however many others are released during the search" with scenarios {
  expect_kernel_lock_among("FLOCK  ADVISORY  WRITE 5", List.filled_by(200, at => 1_000_000 + at))
}

test "a kernel lock is seen among shared ones that all look the same" with scenarios {
  expect_kernel_lock_among("OFDLCK ADVISORY  READ -1", List.filled(200, 1_000_000), limit: 300)
}

test "a check that meets a lock's replacement never calls the fresh one dead" with scenarios {
  with_stale_locks(["a.pid"], () => {
    operation = each(1..=max_operations)
    (result, other) = sim.pause_at_file_operation(
      operation,
      stall,
      () => run_command("check rules locks"),
      _ => write_file("locks/a.pid", fresh),
    )

    if operation == max_operations { expect other is none }
    expect result.exit_code == 0
    expect result.stdout.lines()[0] is "live  a.pid  its process is running, and was when it was written (process 7)"
      | "uncertain  a.pid  it changed after it was judged"
      | "dead  a.pid  its process has ended (process 8)"
  })
}

// Takes the lock as soon as it's free, as an application that never breaks a lock does.
fn acquire() {
  scenarios.wait_for(10m, () => main_host().edit_disk(disk => {
    is_free = not disk.files.has("locks/a.pid")
    if is_free { disk.write_file("locks/a.pid", fresh) }
    is_free
  }))
}

fn expect_one_clean_removal(reports: [Text]) {
  expect read_file("locks/a.pid") == fresh
  expect set_aside_locks() == [stale]
  expect reports.count(report => report.starts_with("dead")) == 1

  // No cleaner so much as mistook the fresh lock for the stale one.
  expect reports.all(report => not report.starts_with("uncertain"))
}

test "a stalled cleaner never moves the lock that followed another's work" with scenarios {
  with_stale_locks(["a.pid"], () => {
    operation = each(1..=max_operations)
    (first, second) = sim.pause_at_file_operation(
      operation,
      stall,
      () => run_command(clear),
      _ => {
        (result, _) = tasks.all(() => run_command(clear), acquire)
        result
      },
    )

    if operation == max_operations { expect second is none }
    if second is some(result) { expect_one_clean_removal([first.stdout, result.stdout]) }
  })
}

test "cleaners still take turns if the archive's files are tidied away" with scenarios {
  with_stale_locks(["a.pid"], () => {
    operation = each(1..=max_operations)
    (first, second) = sim.pause_at_file_operation(
      operation,
      stall,
      () => run_command(clear),
      _ => {
        _ = main_host().edit_disk(disk => disk.files.swap_remove("locks/.set-aside/turn"))
        (result, _) = tasks.all(() => run_command(clear), acquire)
        result
      },
    )

    if operation == max_operations { expect second is none }
    if second is some(result) {
      expect (first.exit_code, result.exit_code) == (0, 0)
      expect_one_clean_removal([first.stdout, result.stdout])
    }
  })
}

test "three cleaners and an application, in any order" with scenarios {
  with_stale_locks(["a.pid"], () => {
    (results, _) = simulate(
      only: [],
      () => tasks.all(() => tasks.map_index(3, _ => run_command(clear)), acquire),
    )
    expect results.all(result => result.exit_code == 0)
    expect_one_clean_removal(results.map(result => result.stdout))
  })
}

test "two cleaners act as if one ran after the other" with scenarios {
  set_time_limit(120s)
  with_stale_locks(["a.pid", "b.d/pid"], () => {
    check_concurrent(clear, clear, reads: ["check rules locks"])
  })
}
