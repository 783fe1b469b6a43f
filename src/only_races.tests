// Has things change or fail while a run is asked about one lock.
import file_details
import io
import tasks
import server/scenarios { CommandResult, main_host, read_file, run_command, write_file }
import ./scene { fresh, names_in, stale, with_stale_locks }
import ./stalls { kill_after_move, stall, stall_anywhere, try_to_acquire }

const only = "rules locks --only x/a.pid"
const neighbours: [Str] = ["x/a.pid", "x/b.pid"]

// More than a cleaner needs for one lock.
const max_operations = 200

// Wherever a run that's asked about one lock is stalled, it says nothing of the neighbour.
fn stall_only<T>(
  command: Str,
  meanwhile: concurrent fn() -> T,
  limit: Int = max_operations,
) -> (CommandResult, T?) {
  (result, other) = stall_anywhere(command, limit, meanwhile)
  expect not result.stdout.contains("b.pid")
  (result, other)
}

test "a lock that's rewritten at any moment stays, and 0 means that the stale one went"
    with scenarios {
  with_stale_locks(neighbours, () => {
    (result, was_there) = stall_only("clear {only}", () => {
      was_there = read_file("locks/x/a.pid") is not none
      write_file("locks/x/a.pid", fresh)
      was_there
    })

    if was_there is not none { expect read_file("locks/x/a.pid") == fresh }
    if was_there == true {
      expect result.exit_code is 3 | 4
    } else {
      expect result.exit_code == 0 and read_file("locks/x/.set-aside/0001-a.pid/lock") == stale
    }
  })
}

test "a held lock whose inside changes at any moment isn't taken to have gone" with scenarios {
  with_stale_locks(neighbours, () => {
    write_file("locks/x/c.d/pid", fresh)
    write_file("locks/x/c.d/sub/x", "")
    (result, _) = stall_only("{each("check", "clear")} rules locks --only x/c.d", () => {
      main_host().run_function(() => io.remove_tree("locks/x/c.d/sub"))
      write_file("locks/x/c.d/sub", "")
    }, limit: 80)

    expect result.exit_code == 3
  })
}

test "a held lock whose folder is swapped for a link isn't taken to have gone" with scenarios {
  with_stale_locks(neighbours, () => {
    write_file("locks/x/a.pid", fresh)
    (result, _) = stall_only(
      "{each("check", "clear")} {only}",
      () => main_host().run_function(() => {
        io.rename("locks/x", "locks/y")
        file_details.make_symlink("y", "locks/x")
      }),
      limit: 80,
    )

    expect result.exit_code != 0
  })
}

test "a lock whose folder is removed at any moment is no failure" with scenarios {
  with_stale_locks(neighbours, () => {
    (result, _) =
      stall_only("clear {only}", () => main_host().run_function(() => io.remove_tree("locks/x")))
    expect result.exit_code == if result.stdout.starts_with("uncertain") { 4 } else { 0 }
    expect result.stderr == ""
  })
}

test "a lock that's put back and then can't be judged isn't taken to have gone" with scenarios {
  with_stale_locks(neighbours, () => {
    kill_after_move("clear {only}", "locks/x")
    write_file("locks/x/.set-aside/pending/lock", fresh)
    (result, _) =
      stall_only("clear {only}", () => scenarios.remove_file("/proc/self/status"), limit: 250)
    expect result.exit_code != 0
  })
}

test "a run that waits for its turn then judges just its own lock afresh" with scenarios {
  with_stale_locks(neighbours, () => {
    main_host().run_function(() => io.make_folders("locks/x/.set-aside"))
    is_taken = each(true, false)
    (_, result) = tasks.all(
      () => main_host().run_function(() => {
        _turn = io.lock("locks/x/.set-aside/")
        _ = tasks.sleep(stall)
        if is_taken { io.save("locks/x/a.pid", fresh) }
      }),
      () => {
        scenarios.wait(1s)
        run_command("clear {only}")
      },
    )

    expect result.exit_code == if is_taken { 3 } else { 0 }
    expect read_file("locks/x/a.pid") == if is_taken { fresh } else { none }
    expect read_file("locks/x/b.pid") == stale and not result.stdout.contains("b.pid")
  })
}

test "start scripts and other cleaners, in any order, start a program once" with scenarios {
  with_stale_locks(neighbours, () => {
    other = each("clear -r rules locks", "clear rules locks --only x/b.pid")
    (starts, cleaner) = simulate(
      only: [],
      () => tasks.all(() => tasks.map_index(2, _ => run_start_script()), () => run_command(other)),
    )

    expect starts.count(has_started => has_started) == 1 and cleaner.exit_code == 0
    expect read_file("locks/x/a.pid") == fresh
    expect names_in("locks/x") == [".set-aside", "a.pid"]
    expect names_in("locks/x/.set-aside").size == 3
  })
}

// Returns whether the program took its lock, which it never breaks.
fn run_start_script() -> Bool {
  exit_code = run_command("clear {only}").exit_code
  expect exit_code is 0 | 3 | 4
  if exit_code == 0 { expect read_file("locks/x/a.pid") != stale }
  exit_code == 0 and try_to_acquire("locks/x")
}

test "whatever fails, 0 means that the lock has gone, and its neighbour stays" with scenarios {
  with_stale_locks(neighbours, () => {
    first = simulate(() => run_command("clear {only}"))
    if first.exit_code != 0 { expect run_command("clear {only}").exit_code == 0 }
    expect names_in("locks/x") == [".set-aside", "b.pid"]
    expect read_file("locks/x/.set-aside/0001-a.pid/lock") == stale
  })
}

test "whatever fails, a held lock never gets 0" with scenarios {
  with_stale_locks(neighbours, () => {
    write_file("locks/x/a.pid", fresh)

    // With an archive there, the run has changes to make that can fail.
    expect run_command("clear rules locks --only x/b.pid").exit_code == 0
    expect simulate(() => run_command("clear {only}")).exit_code != 0
  })
}
