// What goes over the socket. A connection carries one request and then its reply, each as a line of
// JSON, such as {"command":"add","urls":["https://example.org/"]} and {"ok":true,"text":"…"}.
import json { Json }
import printf
import time

pub type Request =
  | add(Add)
  | remove(Remove)
  | now(Now)
  | ignore(Ignore)
  | ignore_site(IgnoreSite)
  | report(Report)
  | overdue
  | noisy
  | changes(Changes)
  | pause(Pause)
  | closing(Closing)
  | staying(Staying)

pub data Add { urls: List<Text>, patterns: List<Text> = [] }
pub data Remove { urls: List<Text> }
pub data Now { urls: List<Text> }
pub data Ignore { url: Text, patterns: List<Text> }
pub data IgnoreSite { site: Text, patterns: List<Text> }
pub data Report { urls: List<Text> = [] }  // With none, it covers every page.
pub data Changes { url: Text }

// Without `seconds`, the site goes back to the daemon's usual pause.
pub data Pause { site: Text, seconds: time.Seconds? = none }

pub data Closing { site: Text, date: time.Date? = none }
pub data Staying { site: Text }

pub Request is Json {
  tag = :member("command")
  ignore_site as "ignore-site"
}

pub fn Request.only_reads(self) -> Bool { self is :report(_) | :overdue | :noisy | :changes(_) }

// `text` is for a person to read, and has no control characters but line breaks.
pub data Reply { ok: Bool, text: Text }

pub Reply is Json

// Why a request is refused. Either end of the socket may find the mistake.
pub data Refusal { text: Text }

pub fn refusal(subject: Str, problem: Str) -> Refusal {
  Refusal { text: "\"{printf.replace_control_chars(subject)}\" {problem}" }
}
