// The pipe that most tests of waits begin with, and the ways to see who is blamed for it.
import ../../replay { Replay, Suspect }
import ../helpers { replay_of }

// Describes each stall as `WAITER: BLAME`. A question mark follows a holder that never used the
// pipe.
pub fn blamed(trace: [Text]) -> List<Text> {
  replay = replay_of(trace)
  replay.stalls().map(stall => {
    blame = match stall.blame {
      :held_by(suspects) => suspects.map(suspect => describe(replay, suspect)).join(" ")
      :let_go_late(suspect, cause, _) => "{describe(replay, suspect)} until {cause.line}"
      :unknown => "unknown"
    }

    "{replay.processes[stall.wait.process].pid}: {blame}"
  })
}

fn describe(replay: Replay, suspect: Suspect) -> Text {
  "{replay.processes[suspect.holder.process].pid}{if suspect.has_used { "" } else { "?" }}"
}

// 1 reads a pipe. Its children 2 and 3 have both ends, and 2 has written to it. This is 5 lines.
pub const piped: List<Text> = [
  "1 pipe([3, 4]) = 0",
  "1 fork() = 2",
  "1 fork() = 3",
  "1 close(4) = 0",
  `2 write(4, "a", 1) = 1`,
]

pub fn blamed_after(rest: [Text]) -> List<Text> { blamed(piped + rest) }

pub const waits = "1 read(3,  <unfinished ...>"
pub const sees_the_end = `1 <... read resumed>"", 9) = 0`
pub const polls = `1 poll([{fd=-1}, {fd=3, events=POLLIN}], 2, -1 <unfinished ...>`
pub const watches = `1 epoll_ctl(4, EPOLL_CTL_ADD, 3, {events=EPOLLIN, data={u32=3}}) = 0`
pub const is_killed = "3 +++ killed by SIGKILL +++"
pub const writes_some = `2 write(4, "a"..., 9) = 4`

// The ways for process 1 to wait on a pipe: the handle that it keeps, the two parts of its call,
// and the line that then shows that the other end has gone.
pub table Waiter | keeps: Int | call: Str                             | rest: Str                           | then: Str {
  reader         | 3          | "read(3, "                            | `"", 9) = 0`                        | "getpid() = 1"
  writer         | 4          | `write(4, "ab", 2`                    | ") = -1 EPIPE (Broken pipe)"        | "--- SIGPIPE \{} ---"
  cut_writer     | 4          | `write(4, "ab", 2`                    | ") = 1"                             | "--- SIGPIPE \{} ---"
  poller         | 3          | `poll([{fd=3, events=POLLIN}], 1, -1` | `) = 1 ([{fd=3, revents=POLLHUP}])` | `read(3, "", 9) = 0`
  selector       | 3          | "select(4, [3], NULL, NULL, NULL"     | ") = 1 (in [3])"                    | `read(3, "", 9) = 0`
  event_loop     | 3          | "epoll_wait(5, "                      | `[{events=EPOLLHUP}], 1, -1) = 1`   | `read(3, "", 9) = 0`
}
