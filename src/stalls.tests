// Stalls a run at each of its steps while something else happens, or leaves it killed part way.
import io
import sim
import server/scenarios { CommandResult, main_host, read_file, run_command }
import ./scene { fresh, names_in, stale }

// Long enough for the others to do all they can, but not for a stalled read to time out.
pub const stall = 5s

// Runs a command, and `meanwhile` just before one of its file operations, each in turn. The second
// result is none if the command had ended by then, as it must have by operation `limit`.
pub fn stall_anywhere<T>(
  command: Str,
  limit: Int,
  meanwhile: concurrent fn() -> T,
) -> (CommandResult, T?) {
  operation = each(1..=limit)
  (result, other) =
    sim.pause_at_file_operation(operation, stall, () => run_command(command), _ => meanwhile())
  if operation == limit { expect other is none }
  (result, other)
}

// The same, for a command that has to succeed whenever `meanwhile` happens.
pub fn stall_harmlessly<T>(
  command: Str,
  limit: Int,
  meanwhile: concurrent fn() -> T,
) -> (CommandResult, T?) {
  (result, other) = stall_anywhere(command, limit, meanwhile)
  expect result.exit_code == 0 and result.stderr == ""
  (result, other)
}

// Takes the folder's a.pid if it's free, as an application that never breaks a lock does.
pub fn try_to_acquire(folder: Str) -> Bool {
  main_host().edit_disk(disk => {
    is_free = not disk.files.has("{folder}/a.pid")
    if is_free { disk.write_file("{folder}/a.pid", fresh) }
    is_free
  })
}

// Takes it as soon as it's free.
pub fn acquire(folder: Str) { scenarios.wait_for(10m, () => try_to_acquire(folder)) }

// Of the cleaners that raced with `acquire`, just one set the stale lock aside.
pub fn expect_one_clean_removal(folder: Path, results: [CommandResult]) {
  expect results.all(result => result.exit_code == 0)
  expect read_file("{folder}/a.pid") == fresh
  expect names_in("{folder}/.set-aside") == ["0001-a.pid", "turn"]
  expect read_file("{folder}/.set-aside/0001-a.pid/lock") == stale
  lines = results.map(result => result.stdout).join("").lines()
  expect lines.count(line => line.contains("(process 8)")) == 1

  // No cleaner so much as mistook the fresh lock for the stale one.
  expect lines.count(line => line.starts_with("dead") and line.contains("a.pid")) == 1
  for result in results { expect result.stdout.ends_with(" 0 uncertain\n") }
}

// Leaves what that command does if it's killed just after it has moved the folder's first lock.
pub fn kill_after_move(command: Str, folder: Path, name: Str = "a.pid") {
  expect run_command(command).exit_code == 0
  main_host().run_function(() => make_first_case_pending(folder, name))
}

// Undoes the last step of setting a lock aside.
pub fn make_first_case_pending(folder: Path, name: Str = "a.pid") {
  io.rename("{folder}/.set-aside/0001-{name}", "{folder}/.set-aside/pending")
}
