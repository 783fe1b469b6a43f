// Kills cleaners, cuts their power and fails their disks.
import json
import sim
import server/scenarios { read_file, run_command, write_file }
import ./scene { fresh, names_in, set_aside_locks, stale, start_process, with_stale_locks }
import ./stalls { kill_after_move }

const clear = "clear rules locks"

fn expect_evidence_with_every_lock() {
  if not names_in("locks").has(".set-aside") { return }
  for case in names_in("locks/.set-aside") {
    if read_file("locks/.set-aside/{case}/lock") is none { continue }
    evidence = json.parse(read_file("locks/.set-aside/{case}/evidence.json") else "")
    expect evidence.at("finding").at("reason").text() == "process_gone"
  }
}

test "whatever fails, no lock is lost, and the next run finishes the work" with scenarios {
  with_stale_locks(["a.pid"], () => {
    write_file("locks/b.pid", fresh)
    write_file("locks/c.pid", "9\n")
    result = simulate(() => run_command(clear))
    if result.exit_code == 0 { expect set_aside_locks() == [stale, "9\n"] }
    expect_evidence_with_every_lock()

    expect run_command(clear).exit_code == 0
    expect names_in("locks") == [".set-aside", "b.pid", "notes.txt"]
    expect not names_in("locks/.set-aside").has("pending")
    expect_evidence_with_every_lock()

    // On a disk with no journal, a power cut after an unfinished run can leave a lock at both its
    // names. It's then set aside twice.
    var filed = set_aside_locks().sorted()
    if result.exit_code != 0 { filed.dedup() }
    expect filed == [stale, "9\n"]
  })
}

test "a dead lock that an interrupted cleaner moved is filed, and reported" with scenarios {
  with_stale_locks(["a.pid"], () => {
    kill_after_move(clear, "locks")
    expect run_command(clear).stdout == """
      dead  a.pid  its process has ended (process 8)
          set aside in .set-aside/0001-a.pid
      0 live, 1 dead, 0 uncertain

      """
  })
}

test "a fresh lock that an interrupted cleaner moved goes back" with scenarios {
  with_stale_locks(["a.pid"], () => {
    kill_after_move(clear, "locks")
    write_file("locks/.set-aside/pending/lock", fresh)
    _ = simulate(() => run_command(clear))
    expect run_command(clear).exit_code == 0
    expect read_file("locks/a.pid") == fresh
    expect names_in("locks/.set-aside") == ["turn"]
  })
}

test "a lock that an interrupted cleaner moved goes back if a process has it open" with scenarios {
  with_stale_locks(["a.pid"], () => {
    kill_after_move(clear, "locks")
    scene.hold_open(7, scene.inode_of("locks/.set-aside/pending/lock"))
    result = run_command(clear)
    expect result.exit_code == 0 and result.stdout.contains("a process has it open")
    expect read_file("locks/a.pid") == stale
    expect names_in("locks/.set-aside") == ["turn"]
  })
}

test "a fresh lock never goes back over another, and the run says so" with scenarios {
  with_stale_locks(["a.pid"], () => {
    kill_after_move(clear, "locks")
    write_file("locks/.set-aside/pending/lock", fresh)
    start_process(9)
    write_file("locks/a.pid", "9\n")
    result = run_command(clear)
    expect result.exit_code == 1
    expect result.stdout.contains("a fresh lock was moved to .set-aside/0001-displaced-a.pid")
    expect read_file("locks/a.pid") == "9\n"
    expect set_aside_locks() == [fresh]
  })
}

test "a moved lock whose evidence is damaged is left for the administrator" with scenarios {
  with_stale_locks(["a.pid"], () => {
    kill_after_move(clear, "locks")
    write_file("locks/.set-aside/pending/evidence.json", "\{")
    result = run_command(clear)
    expect result.exit_code == 2 and result.stderr.contains("its evidence is damaged")
    expect set_aside_locks() == [stale]
  })
}

test "whatever fails, a directory or a link is kept whole, and with its evidence" with scenarios {
  with_stale_locks(["b.d/pid"], () => {
    write_file("locks/b.d/sub/x", "1")
    scene.make_link("c.link", "server:8")
    _ = simulate(() => run_command(clear))
    expect run_command(clear).exit_code == 0
    expect names_in("locks") == [".set-aside", "notes.txt"]

    var kept = List<Text>()
    for case in names_in("locks/.set-aside") {
      if case == "turn" { continue }
      expect names_in("locks/.set-aside/{case}") == ["evidence.json", "lock"]
      name = case.cut('-').1 else panic("a case has a number and a name")
      kept.push_unique(name)
      if name == "b.d" {
        expect read_file("locks/.set-aside/{case}/lock/pid") == stale
        expect read_file("locks/.set-aside/{case}/lock/sub/x") == "1"
      }
    }

    expect kept.sorted() == ["b.d", "c.link"]
  })
}
