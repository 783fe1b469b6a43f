// Changes a tree while it's being searched, and runs cleaners whose trees overlap.
import file_details
import io
import tasks
import server/scenarios { main_host, read_file, run_command, write_file }
import ./scene { fresh, names_in, stale, with_stale_locks }
import ./stalls { acquire, expect_one_clean_removal, stall, stall_anywhere, stall_harmlessly }

const clear = "clear -r rules locks"

// More than a cleaner needs for one lock.
const max_operations = 220

test "a subfolder that's swapped for a link at any moment leads nowhere" with scenarios {
  with_stale_locks(["x/a.pid"], () => {
    // The program's limits would stop a link that leaves the tree, but not one into a lock.
    (target, link) = each<(Path, Path)>(("outside", "../outside"), ("locks/b.d", "b.d"))
    write_file(if "{link}" == "b.d" { "locks/b.d/a.pid" } else { "outside/a.pid" }, "9\n")
    (result, _) = stall_harmlessly(clear, max_operations, () => main_host().run_function(() => {
      io.rename("locks/x", "moved")
      file_details.make_symlink(link, "locks/x")
    }))

    expect not result.stdout.contains("process 9")
    expect names_in(target) == ["a.pid"]
  })
}

test "a subfolder that's removed at any moment isn't an error" with scenarios {
  with_stale_locks(["x/a.pid"], () => {
    _ = stall_harmlessly(
      clear,
      max_operations,
      () => main_host().run_function(() => io.remove_tree("locks/x")),
    )
  })
}

type Thing = nothing | file | link | folder

fn put(thing: Thing, path: Path) {
  io.remove_tree(path)
  match thing {
    :nothing => {}
    :file => io.save(path, fresh)
    :link => file_details.make_symlink(".", path)
    :folder => io.make_folders("{path}/sub")
  }
}

test "a directory lock gets its line, whatever is replaced in it at any moment" with scenarios {
  with_stale_locks([], () => {
    write_file("locks/x/b.d/pid", fresh)
    write_file("locks/x/b.d/cache/sub/page", "")
    (part, thing) = (each("pid", "cache"), each(Thing.all))
    command = each("check -r rules locks", clear)
    (result, _) = stall_harmlessly(command, limit: 70, meanwhile: () => {
      main_host().run_function(() => put(thing, "locks/x/b.d/{part}"))
    })

    [line, _] = result.stdout.lines() else panic("expected one lock")
    is_owned = part == "cache" or thing == :file
    expect line.starts_with("live  x/b.d")
      or (not is_owned and line.starts_with("uncertain  x/b.d"))
  })
}

test "a lock that's left for a later round gets its line, even if /proc then fails" with scenarios {
  with_stale_locks(["x/a.pid"], () => {
    // Only the last round takes on an interrupted run's work.
    main_host().run_function(() => io.make_folders("locks/x/.set-aside/pending"))
    (result, was_there) = stall_anywhere(clear, limit: 400, meanwhile: () => {
      scenarios.remove_file("/proc/self/status")
      read_file("locks/x/a.pid") is not none
    })

    if was_there != true { expect result.exit_code == 0 }
    expect result.stdout.contains("  x/a.pid  ") == (result.exit_code != 2)
  })
}

test "a stalled cleaner of a tree never moves the lock that followed another's work"
    with scenarios {
  set_time_limit(120s)
  with_stale_locks(["x/a.pid"], () => {
    (stalled, other) =
      each((clear, clear), (clear, "clear rules locks/x"), ("clear rules locks/x", clear))
    (first, second) = stall_harmlessly(stalled, max_operations, () => {
      tasks.all(() => run_command(other), () => acquire("locks/x")).0
    })

    if second is some(result) { expect_one_clean_removal("locks/x", [first, result]) }
  })
}

test "cleaners of overlapping trees and an application, in any order" with scenarios {
  with_stale_locks(["x/a.pid"], () => {
    for place in ["locks", "locks/x/y"] { write_file("{place}/b.pid", "9\n") }
    commands = [clear, clear, "clear -r rules locks/x", "clear rules locks/x"]
    (results, _) = simulate(
      only: [],
      () => tasks.all(
        () => tasks.map_index(4, at => run_command(commands[at])),
        () => acquire("locks/x"),
      ),
    )

    expect_one_clean_removal("locks/x", results)
    expect results.sum(result => result.stdout.count("0001-b.pid")) == 2
  })
}

test "a busy folder holds up no other, and is judged afresh after the wait" with scenarios {
  with_stale_locks(["x/a.pid", "y/a.pid"], () => {
    main_host().run_function(() => io.make_folders("locks/x/.set-aside"))
    is_moved = each(true, false)
    (_, result) = tasks.all(
      () => main_host().run_function(() => {
        _turn = io.lock("locks/x/.set-aside/")
        _ = tasks.sleep(stall)
      }),
      () => {
        scenarios.wait(1s)
        tasks.all(
          () => run_command(clear),
          () => {
            scenarios.wait(1s)
            expect read_file("locks/y/a.pid") is none
            if is_moved {
              main_host().run_function(() => io.rename("locks/x", "moved"))
            } else {
              scene.hold_open(7, scene.inode_of("locks/x/a.pid"))
            }
          },
        ).0
      },
    )

    expect result.exit_code == 0
    expect read_file(if is_moved { "moved/a.pid" } else { "locks/x/a.pid" }) == stale
    if is_moved { expect names_in("moved/.set-aside") == [] }
  })
}

test "whatever fails in a tree, no lock is lost, and the next run finishes" with scenarios {
  with_stale_locks(["x/a.pid", "x/y/a.pid"], () => {
    first = simulate(() => run_command(clear))
    if first.exit_code != 0 { expect run_command(clear).exit_code == 0 }
    for place in ["locks/x", "locks/x/y"] {
      expect read_file("{place}/a.pid") is none
      expect read_file("{place}/.set-aside/0001-a.pid/lock") == stale
      expect read_file("{place}/.set-aside/0001-a.pid/evidence.json")?.contains("process_gone")
        == true
      expect not main_host().edit_disk(disk => disk.is_folder("{place}/.set-aside/pending"))
    }
  })
}
