// Changes a tree while it's being searched, and runs cleaners whose trees overlap.
import file_details
import io
import sim
import tasks
import server/scenarios { CommandResult, main_host, read_file, run_command, write_file }
import ./scene { fresh, names_in, stale, with_stale_locks }

const clear = "clear -r rules locks"

// More than a cleaner needs for one lock, which `interrupt` checks.
const max_operations = 220

// Long enough for the others to do all they can, but not for a stalled read to time out.
const stall = 5s

// Runs a command, and `meanwhile` just before one of its file operations, each in turn.
fn interrupt<T>(
  command: Str,
  meanwhile: concurrent fn() -> T,
  limit: Int = max_operations,
) -> (CommandResult, T?) {
  operation = each(1..=limit)
  (result, other) =
    sim.pause_at_file_operation(operation, stall, () => run_command(command), _ => meanwhile())
  if operation == limit { expect other is none }
  expect result.exit_code == 0 and result.stderr == ""
  (result, other)
}

test "a subfolder that's swapped for a link at any moment leads nowhere" with scenarios {
  with_stale_locks(["x/a.pid"], () => {
    // The program's limits would stop a link that leaves the tree, but not one into a lock.
    (target, link) = each<(Path, Path)>(("outside", "../outside"), ("locks/b.d", "b.d"))
    write_file(if "{link}" == "b.d" { "locks/b.d/a.pid" } else { "outside/a.pid" }, "9\n")
    (result, _) = interrupt(clear, () => main_host().run_function(() => {
      io.rename("locks/x", "moved")
      file_details.make_symlink(link, "locks/x")
    }))

    expect not result.stdout.contains("process 9")
    expect names_in(target) == ["a.pid"]
  })
}

test "a subfolder that's removed at any moment isn't an error" with scenarios {
  with_stale_locks(["x/a.pid"], () => {
    _ = interrupt(clear, () => main_host().run_function(() => io.remove_tree("locks/x")))
  })
}

type Thing = nothing | file | link | folder

fn put(thing: Thing, path: Path) {
  io.remove_tree(path)
  match thing {
    :nothing => {}
    :file => io.save(path, fresh)
    :link => file_details.make_symlink(".", path)
    :folder => io.make_folders("{path}/sub")
  }
}

test "a directory lock gets its line, whatever is replaced in it at any moment" with scenarios {
  with_stale_locks([], () => {
    write_file("locks/x/b.d/pid", fresh)
    write_file("locks/x/b.d/cache/sub/page", "")
    (part, thing) = (each("pid", "cache"), each(Thing.all))
    (result, _) = interrupt(
      each("check -r rules locks", clear),
      () => main_host().run_function(() => put(thing, "locks/x/b.d/{part}")),
      limit: 70,
    )

    [line, _] = result.stdout.lines() else panic("expected one lock")
    is_owned = part == "cache" or thing == :file
    expect line.starts_with("live  x/b.d")
      or (not is_owned and line.starts_with("uncertain  x/b.d"))
  })
}

test "a lock that's left for a later round gets its line, even if /proc then fails" with scenarios {
  with_stale_locks(["x/a.pid"], () => {
    // Only the last round takes on an interrupted run's work.
    main_host().run_function(() => io.make_folders("locks/x/.set-aside/pending"))
    limit = 280
    operation = each(1..=limit)
    (result, _) = sim.pause_at_file_operation(
      operation,
      stall,
      () => run_command(clear),
      _ => scenarios.remove_file("/proc/self/status"),
    )

    if operation == limit { expect result.exit_code == 0 }
    expect result.stdout.contains("  x/a.pid  ") == (result.exit_code != 2)
  })
}

// Takes the lock as soon as it's free, as an application that never breaks a lock does.
fn acquire() {
  scenarios.wait_for(10m, () => main_host().edit_disk(disk => {
    is_free = not disk.files.has("locks/x/a.pid")
    if is_free { disk.write_file("locks/x/a.pid", fresh) }
    is_free
  }))
}

fn expect_one_clean_removal(results: [CommandResult]) {
  expect results.all(result => result.exit_code == 0)
  expect read_file("locks/x/a.pid") == fresh
  expect names_in("locks/x/.set-aside") == ["0001-a.pid", "turn"]
  expect results.count(result => result.stdout.contains("(process 8)")) == 1

  // No cleaner so much as mistook the fresh lock for the stale one.
  for result in results { expect result.stdout.ends_with(" 0 uncertain\n") }
}

test "a stalled cleaner of a tree never moves the lock that followed another's work"
    with scenarios {
  with_stale_locks(["x/a.pid"], () => {
    (stalled, other) =
      each((clear, clear), (clear, "clear rules locks/x"), ("clear rules locks/x", clear))
    (first, second) = interrupt(stalled, () => tasks.all(() => run_command(other), acquire).0)
    if second is some(result) { expect_one_clean_removal([first, result]) }
  })
}

test "cleaners of overlapping trees and an application, in any order" with scenarios {
  with_stale_locks(["x/a.pid"], () => {
    for place in ["locks", "locks/x/y"] { write_file("{place}/b.pid", "9\n") }
    commands = [clear, clear, "clear -r rules locks/x", "clear rules locks/x"]
    (results, _) = simulate(
      only: [],
      () => tasks.all(() => tasks.map_index(4, at => run_command(commands[at])), acquire),
    )

    expect_one_clean_removal(results)
    expect results.sum(result => result.stdout.count("0001-b.pid")) == 2
  })
}

test "a busy folder holds up no other, and is judged afresh after the wait" with scenarios {
  with_stale_locks(["x/a.pid", "y/a.pid"], () => {
    main_host().run_function(() => io.make_folders("locks/x/.set-aside"))
    is_moved = each(true, false)
    (_, result) = tasks.all(
      () => main_host().run_function(() => {
        _turn = io.lock("locks/x/.set-aside/")
        _ = tasks.sleep(stall)
      }),
      () => {
        scenarios.wait(1s)
        tasks.all(
          () => run_command(clear),
          () => {
            scenarios.wait(1s)
            expect read_file("locks/y/a.pid") is none
            if is_moved {
              main_host().run_function(() => io.rename("locks/x", "moved"))
            } else {
              scene.hold_open(7, scene.inode_of("locks/x/a.pid"))
            }
          },
        ).0
      },
    )

    expect result.exit_code == 0
    expect read_file(if is_moved { "moved/a.pid" } else { "locks/x/a.pid" }) == stale
    if is_moved { expect names_in("moved/.set-aside") == [] }
  })
}

test "whatever fails in a tree, no lock is lost, and the next run finishes" with scenarios {
  with_stale_locks(["x/a.pid", "x/y/a.pid"], () => {
    first = simulate(() => run_command(clear))
    if first.exit_code != 0 { expect run_command(clear).exit_code == 0 }
    for place in ["locks/x", "locks/x/y"] {
      expect read_file("{place}/a.pid") is none
      expect read_file("{place}/.set-aside/0001-a.pid/lock") == stale
      expect read_file("{place}/.set-aside/0001-a.pid/evidence.json")?.contains("process_gone")
        == true
      expect not main_host().edit_disk(disk => disk.is_folder("{place}/.set-aside/pending"))
    }
  })
}
