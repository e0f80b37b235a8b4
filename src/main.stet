// lookagain serve --state FOLDER --capture PROGRAM --budget N
// lookagain add URL...
//
// `serve` is the daemon, and every other command is a request to it.
import cli
import error
import exec
import io
import net
import settings
import sockets
import system
import tasks
import time
import ./cadence { Bounds }
import ./captures
import ./client { all_as_typed, as_typed }
import ./daemon
import ./outlook { Count, Policy }
import ./protocol { Request }

// Nothing starts a program without a permit from the store.
claim never uses exec.Exec.spawn except [captures.Captures.launch]

// Learns how often web pages change, and captures them when they're likely to have something new.
data Options {
  socket: cli.Setting?,  // the daemon's socket (default: $LOOKAGAIN_SOCKET, or lookagain.sock)
  command: Command,
}

type Command =
  | serve(Serve)  // run the daemon
  | add(urls: Urls, Add)  // start watching pages
  | remove(urls: Urls)  // stop watching pages
  | now(urls: Urls)  // capture these pages as soon as possible
  | ignore(url: Text, patterns: List<Text>)  // replace a page's boilerplate patterns
  | ignore_site(site: Text, patterns: List<Text>)  // replace the patterns for all of a site's pages
  | pause(site: Text, duration: Pause?)  // give a site its own pause, or the usual one again
  | closing(site: Text, date: time.Date?)  // give priority to a site that's closing, on YYYY-MM-DD
  | staying(site: Text)  // take back a closing
  | report(urls: List<Text>)  // explain the interval of these pages, or of all
  | overdue  // list the pages that are past their time
  | noisy  // list the pages whose last five comparisons all found a change
  | changes(url: Text)  // show the lines that differ between a page's last two captures

data Serve {
  state: cli.File,             // where to keep what's learned
  capture: cli.Setting,        // the command that's given a URL, and prints that page
  budget: Count,               // the most captures to start in any 24 hours
  jobs: Count = 4,             // the most captures to run at once
  pause: Pause = 1m,           // the least time between two captures of one site
  shortest: Period = 1h,       // the shortest interval for a page
  longest: Period = 720h,      // the longest interval for a page
  timeout: Period = 10m,       // the time limit for one capture
  max_bytes: Size = 64 << 20,  // the most that one capture may print
} where shortest <= longest, "--shortest is above --longest"

data Add {
  ignore: List<Text>,  // a pattern for a line of boilerplate, such as 'Visitors: *'
}

type Urls = List<Text> where it.size > 0
type Pause = Duration where it >= 0s, "can't be negative"
type Period = Duration where it >= 1s, "has to be at least 1s"

Options is cli.Cli { socket as "--socket PATH", command as "COMMAND" }
Serve is cli.Cli { state as "--state FOLDER", capture as "--capture PROGRAM" }
Add is cli.Cli { ignore as "--ignore PATTERN" }

fn serve(socket: net.Host, options: Serve) -> u8 {
  claim before daemon.run(_, _, policy, _) {
    policy.budget == options.budget
      and policy.pause == options.pause
      and policy.jobs == options.jobs
      and policy.bounds.shortest == options.shortest
      and policy.bounds.longest == options.longest
  }

  Serve { budget, jobs, pause, shortest, longest, timeout, max_bytes, .. } = options
  policy = Policy { budget, jobs, pause, bounds: Bounds { shortest, longest } }
  folder = options.state.path()
  command = captures.Options {
    program: options.capture,
    locks: "{folder}/locks",
    timeout,
    max_bytes,
  }

  (exit_code, _) = sockets.until_signal([:int, :term, :hup], 10s, () => {
    daemon.run(folder, socket, policy, command) catch e {
      // A signal also makes the calls of a daemon that's still starting fail.
      if not tasks.is_canceled() { return io.report(1, "lookagain: {e}") }
    }

    0
  })

  exit_code
}

fn send(socket: net.Host, request: Request) -> u8 {
  reply = client.ask(socket, request) catch e { return io.report(3, "lookagain: {e}") }
  if not reply.ok { return refuse(reply.text) }
  io.with_stdout(add => add(reply.text)) catch e { return io.report(3, "lookagain: {e}") }
  0
}

fn refuse(reason: Str) -> u8 { io.report(1, "lookagain: {system.unquoted_line(reason)}") }

fn find_socket(option: cli.Setting?) -> net.Host {
  if option is some(given) {
    return settings.parse_socket(given.setting()) else fail error.other("--socket can't be empty")
  }

  settings.socket("LOOKAGAIN_SOCKET") else net.socket_at("lookagain.sock")
}

fn main() -> u8 {
  options = cli.read<Options>("lookagain") catch e { return cli.report(e) }
  socket = find_socket(options.socket) catch e { return io.report(2, "lookagain: {e}") }
  request: Request = match options.command {
    :serve(given) => return serve(socket, given)
    :add(urls, given) =>
      :add(protocol.Add { urls: all_as_typed(urls), patterns: all_as_typed(given.ignore) })
    :remove(urls) => :remove(protocol.Remove { urls: all_as_typed(urls) })
    :now(urls) => :now(protocol.Now { urls: all_as_typed(urls) })
    :ignore(url, patterns) =>
      :ignore(protocol.Ignore { url: as_typed(url), patterns: all_as_typed(patterns) })
    :ignore_site(site, patterns) =>
      :ignore_site(protocol.IgnoreSite { site: as_typed(site), patterns: all_as_typed(patterns) })
    :pause(site, duration) => :pause(protocol.Pause { site: as_typed(site), seconds: duration })
    :closing(site, date) => :closing(protocol.Closing { site: as_typed(site), date })
    :staying(site) => :staying(protocol.Staying { site: as_typed(site) })
    :report(urls) => :report(protocol.Report { urls: all_as_typed(urls) })
    :overdue => :overdue
    :noisy => :noisy
    :changes(url) => :changes(protocol.Changes { url: as_typed(url) })
  } catch refusal {
    return refuse(refusal.text)
  }

  send(socket, request)
}
