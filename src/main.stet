// lookagain serve --state FOLDER --capture PROGRAM --budget N
// lookagain add URL...
//
// `serve` is the daemon, and every other command is a request to it.
import cli
import io
import settings
import sockets
import system
import ./cadence { Bounds }
import ./client
import ./daemon
import ./protocol { Request }
import ./schedule { Count, Policy }

// Learns how often web pages change, and captures them when they're likely to have something new.
data Options {
  socket: cli.File?,  // the daemon's socket (default: $LOOKAGAIN_SOCKET, or lookagain.sock)
  command: Command,
}

type Command =
  | serve(Serve)                             // run the daemon
  | add(urls: Urls, Add)                     // start watching pages
  | remove(urls: Urls)                       // stop watching pages
  | ignore(url: Text, patterns: List<Text>)  // replace a page's boilerplate patterns

data Serve {
  state: cli.File,         // where to keep what's learned
  budget: Count,           // the most captures to start in any 24 hours
  jobs: Count = 4,         // the most captures to run at once
  pause: Pause = 1m,       // the least time between two captures of one site
  shortest: Period = 1h,   // the shortest interval for a page
  longest: Period = 720h,  // the longest interval for a page
} where shortest <= longest, "--shortest is above --longest"

data Add {
  ignore: List<Text>,  // a pattern for a line of boilerplate, such as 'Visitors: *'
}

type Urls = List<Text> where it.size > 0
type Pause = Duration where it >= 0s, "can't be negative"
type Period = Duration where it >= 1s, "has to be at least 1s"

Options is cli.Cli { socket as "--socket PATH", command as "COMMAND" }
Serve is cli.Cli { state as "--state FOLDER" }
Add is cli.Cli { ignore as "--ignore PATTERN" }

fn serve(socket: Path, options: Serve) -> u8 {
  Serve { budget, jobs, pause, shortest, longest, .. } = options
  policy = Policy { budget, jobs, pause, bounds: Bounds { shortest, longest } }
  (exit_code, _) = sockets.until_signal([:int, :term, :hup], 10s, () => {
    daemon.run(options.state.path(), socket, policy) catch e {
      return io.report(1, "lookagain: {e}")
    }

    0
  })

  exit_code
}

fn send(socket: Path, request: Request) -> u8 {
  reply = client.ask(socket, request) catch e { return io.report(3, "lookagain: {e}") }
  if not reply.ok {
    return io.report(1, "lookagain: {system.unquoted_line(reply.text)}")
  }

  io.with_stdout(add => add(reply.text)) catch e { return io.report(3, "lookagain: {e}") }
  0
}

fn main() -> u8 {
  options = cli.read<Options>("lookagain") catch e { return cli.report(e) }
  from_variable = settings.path("LOOKAGAIN_SOCKET") catch e {
    return io.report(2, "lookagain: {e}")
  }

  socket: Path = options.socket?.path() else from_variable else "lookagain.sock"
  request: Request = match options.command {
    :serve(given) => return serve(socket, given)
    :add(urls, given) => :add(protocol.Add { urls, patterns: given.ignore })
    :remove(urls) => :remove(protocol.Remove { urls })
    :ignore(url, patterns) => :ignore(protocol.Ignore { url, patterns })
  }

  send(socket, request)
}
