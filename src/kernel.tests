import io
import system { FakeDisk }
import tasks
import unix { FakeProcess }

with Fs, Disk, FileInfo, FileControl = FakeDisk.new(), Process = FakeProcess.new()

fn add_process(pid: Int, ticks: Int, numbers: Str) {
  io.make_folders("/proc/{pid}")
  io.save("/proc/{pid}/stat", "{pid} (app) S {"0 ".repeat(16)}1 0 {ticks} 0 0\n")
  io.save("/proc/{pid}/status", status_with(numbers, numbers))
}

fn status_with(process: Str, thread: Str) -> Text { "NStgid:\t{process}\nNSpid:\t{thread}\n" }

fn mount_proc(own_numbers: Str = "4242") {
  io.make_folders("/proc/self")
  io.save("/proc/self/status", status_with(own_numbers, own_numbers))
}

test "a number's suspects include the processes in containers" {
  mount_proc()
  add_process(7, 100, "7")
  add_process(900, 200, "900\t7")
  add_process(901, 300, "901\t8")
  expect Census().suspects(7)
    == [Suspect { state: :running(1s) }, Suspect { state: :running(2s), is_in_container: true }]
  expect Census().suspects(9) == []
}

test "a process that /proc hides or garbles isn't taken for gone" {
  mount_proc()
  Process.live_pids = [7]
  expect Census().suspects(7) == [Suspect { state: :hidden }]

  add_process(8, 100, "8")
  io.save("/proc/8/stat", "8 (app)")
  expect Census().suspects(8) == [Suspect { state: :hidden }]

  add_process(9, 100, "9")
  Fs.denied = ["/proc/9/stat", "/proc/9/status"]
  expect Census().suspects(9) == [Suspect { state: :hidden }]
}

// What /proc can show of process 900, which is 7 in its container, as its threads end or call exec.
// A discarded thread has no count, and on Linux before 5.8 no numbers. No state means no files.
table Glimpse       | state: Str | threads: Int | process: Str | thread: Str {
  one_thread        | "R"        | 1            | "900\t7"     | "900\t7"
  two_threads       | "S"        | 2            | "900\t7"     | "900\t7"
  first_ended       | "Z"        | 2            | "900\t7"     | "900\t7"
  half_swapped      | "Z"        | 2            | "900\t7"     | "900\t8"
  swapped           | "X"        | 2            | "900\t7"     | "901\t8"
  being_discarded   | "Z"        | 0            | "900\t7"     | "901\t8"
  discarded         | "X"        | 0            | "900\t7"     | "0\t0"
  discarded_earlier | "X"        | 0            | "0\t0"       | "0\t0"
  missing           | ""         | 0            | ""           | ""
}

type Glimpses = List<Glimpse> where it.size <= 6

fn Glimpse.stat(self) -> Text { "900 (app) {@state} {"0 ".repeat(16)}{@threads} 0 200 0 0\n" }

// Has the next read give those contents.
fn Glimpse.show(self, contents: Str) {
  Fs.read.answer_next(if self is :missing { :failed(:missing) } else { :ok(copy contents.bytes) })
}

test "a running process is never taken to have ended, whatever its threads do" (
  glimpses: Glimpses,
) {
  mount_proc()
  add_process(900, 200, "900")
  Process.live_pids = [900]
  census = Census()
  for glimpse in glimpses { glimpse.show(glimpse.stat()) }
  [suspect] = census.suspects(900) else panic("expected one process")
  expect suspect.state == :running(2s) or (suspect.state == :hidden and glimpses.has(:missing))
}

test "a container's process is found by its number there, whatever its threads do" (
  glimpses: Glimpses,
) {
  mount_proc()
  add_process(900, 200, "900\t7")
  Process.live_pids = [900]
  Glimpse.one_thread.show(io.read_text("/proc/self/status"))
  for glimpse in glimpses { glimpse.show(status_with(glimpse.process, glimpse.thread)) }
  expect Census().outer_pids.get(7) == [900]
}

test "a real zombie has ended, even after a look that settled nothing" {
  mount_proc()
  add_process(900, 200, "900")
  io.save("/proc/900/stat", "900 (app) {each("Z", "X")} {"0 ".repeat(16)}1 0 200 0 0\n")
  census = Census()
  if each(true, false) { Glimpse.discarded.show(Glimpse.discarded.stat()) }
  expect census.suspects(900) == [Suspect { state: :zombie }]
}

test "a first process that's between threads says nothing of the clock" {
  Fs.read.answer_next(:failed(each(:missing, :invalid)))
  expect not has_original_proc()
}

test "a failed read doesn't show that a process is gone" {
  mount_proc()
  add_process(7, 100, "7")
  census = Census()
  Fs.read.answer_next(:failed(:other))
  expect census.suspects(7) fails io.Error { reason: :other, .. }
}

test "another namespace's /proc is refused" {
  mount_proc("4242\t2")
  expect Census() fails Unavailable.foreign_proc
}

test "a clock that was set forward after the boot is noticed" {
  boot = Clock.now().round_down(1s)

  // The clock was a day slow when the first process mounted /proc, 3 s after the boot.
  Fs.time = (boot - 24h + 3s).micros() * 1000
  add_process(1, 300, "1")
  io.save("/proc/1/mountinfo", "2 1 0:1 / /proc rw - proc proc rw\n")
  io.make_folders("/proc/2")
  io.save("/proc/2/stat", "2 (kthreadd) S 0 0 0 0 -1 2129984 0\n")
  _ = tasks.sleep(1h)
  machine = describe_machine(none)
  expect machine.boot.round_down(1s) == boot
  expect machine.earliest_boot?.round_down(1s) == boot - 24h

  // A chroot's /proc is among the first process's mounts too, but was mounted later.
  io.save("/proc/1/mountinfo", "2 1 0:24 / /proc rw - proc\n3 1 0:1 / /jail/proc rw - proc\n")
  expect describe_machine(none).earliest_boot is none
}

test "a disk is local only if its mount is listed and says so" {
  mount_proc()
  folder = io.Folder.open_or_create("locks")
  (mountinfo, is_local) = each(
    ("1 0 0:1 / / rw - ext4 /dev/vda rw", true),
    ("1 0 0:1 / / rw - nfs files:/ rw", false),
    ("99 0 0:99 / /mnt rw - ext4 /dev/vda rw", false),
  )

  io.save("/proc/self/mountinfo", mountinfo)
  expect describe_machine(mount_of(folder)).has_local_disk == is_local
}

test "every kernel lock is found, wherever the windows end" {
  count = each(0..200)
  io.make_folders("/proc")
  lines = List.filled_by(count, at => "{at + 1}: FLOCK  ADVISORY  WRITE 5 00:01:{at} 0 EOF\n")
  io.save("/proc/locks", lines.join(""))
  expect lock_table(none).locked.keys() == List.filled_by(count, at => at)
}
