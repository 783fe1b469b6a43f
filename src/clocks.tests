// Sets the clock forward under a running application, and judges its locks from different places.
import server/scenarios { move_clock, run_command, wait, write_file }
import ./scene { names_in, on_machine, start_process }

table Span | length: Duration {
  second   | 1s
  minutes  | 2m
  day      | 24h
}

type Event = pass(Span) | set_forward(Span) | restart_application
type Events = List<Event> where it.size <= 6
type Place = host | hardened_service | container

fn start_application() {
  start_process(7)
  write_file("locks/a.pid", "7\n")
  write_file("locks/b.mutex/x", "1")
  write_file("locks/c.pid", " ")
}

fn play(events: Events) {
  for event in events {
    match event {
      :pass(span) => wait(span.length)
      :set_forward(span) => move_clock(span.length)
      :restart_application => start_application()
    }
  }
}

fn enter(place: Place) {
  match place {
    :host => {}
    :hardened_service => scene.mount_private_proc()
    :container => {
      scene.mount_proc()
      start_process(1)
      start_process(2)
    }
  }
}

test "a running application keeps its locks, whenever the clock is set forward" (
  earlier: Events,
  place: Place,
  later: Events,
) with scenarios {
  on_machine(() => {
    start_application()
    play(earlier)
    enter(place)
    play(later)
    write_file("locks/ended.pid", "8\n")
    expect run_command("clear rules locks").exit_code == 0
    left = names_in("locks")
    expect ["a.pid", "b.mutex", "c.pid"].all(name => left.has(name))
    expect left.has("ended.pid") == (place is :container)
  })
}
