// Has a process open a dead lock at any moment of a run, and keep it open.
import io
import json
import server/scenarios { main_host, read_file, wait }
import ./report { Entry }
import ./scene { stale, with_stale_locks }
import ./stalls { stall_anywhere }

// More than a cleaner needs for one lock.
const max_operations = 240

table Form | arguments: Str             | prefix: Str {
  folder   | "rules locks/x"            | ""
  tree     | "rules locks -r"           | "x/"
  only     | "rules locks --only x/b.d" | "x/"
}

// Returns false if the lock had already left its place.
fn open_for_two_seconds() -> Bool {
  if read_file("locks/x/b.d/pid") is none { return false }
  scene.hold_open(7, scene.inode_of("locks/x/b.d/pid"))
  wait(2s)
  true
}

test "a lock that has been open for two seconds stays, wherever the run had got to" with scenarios {
  with_stale_locks(["x/b.d/pid"], () => {
    form = each(Form.all)
    (result, was_opened) =
      stall_anywhere("clear {form.arguments} --json", max_operations, open_for_two_seconds)
    entry = json.decode<Entry>(result.stdout)
    expect entry.name == "{form.prefix}b.d"
    if was_opened == true {
      expect read_file("locks/x/b.d/pid") == stale
      expect entry.reason == "held_open" and entry.evidence.has("process 7 has it open")
      expect result.exit_code == if form == :only { 4 } else { 0 }
    } else {
      expect read_file("locks/x/.set-aside/0001-b.d/lock/pid") == stale and result.exit_code == 0
    }
  })
}

test "a reader is found wherever the search meets its exec from another thread" with scenarios {
  with_stale_locks(["a.pid"], () => {
    scene.hold_open(7, scene.inode_of("locks/a.pid"))

    // The first thread has ended, and the second is about to take its place.
    main_host().run_function(() => {
      io.rename("/proc/7/task/7", "/proc/7/task/70")
      io.make_folders("/proc/7/task/7/fdinfo")
    })

    (result, _) = stall_anywhere("check rules locks", max_operations, () => {
      main_host().run_function(() => {
        io.remove_tree("/proc/7/task/7")
        io.rename("/proc/7/task/70", "/proc/7/task/7")
      })
    })

    expect result.stdout.starts_with("uncertain  a.pid  a process has it open")
  })
}
