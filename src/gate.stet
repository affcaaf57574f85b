// Decides whether a database may be asked. It keeps to the waits that the database asks for, across
// tries, pages and metals, and gives up on one that never answers.
import json { Json }
import tasks
import time
import web
import ./formation { Database }

// The run goes on without a database that asks for longer than this.
const longest_wait = 96s

// A database that never answers would cost 91 s for each metal.
const max_silent_metals = 2

// Why a database may not be asked.
pub type Refusal = long_wait(seconds: Text) | given_up

// Why a call brought nothing.
pub type Unread = refused(Refusal) | failed(reason: Text)

pub fn Unread.reason(self) -> Text {
  match self {
    :failed(reason) => reason
    :refused(:long_wait(seconds)) => "the database asked for a wait of {seconds} s"
    :refused(:given_up) =>
      "we gave up on the database, after no answer for {max_silent_metals} metals in a row"
  }
}

// Calls a database, with each of the client's tries going through a `Gate`.
pub fn get_json<T: Json + Owned>(database: Database, api: web.Client, path: Url) -> T {
  var gate = Gate { database }
  with Http = edit gate { api.get_json<T>(path) } catch e {
    refusal = gate.refusal else fail Unread.failed(e.operator_message())
    fail Unread.refused(refusal)
  }
}

// Stands between the HTTP client and the network for one call. `refusal` is what ended it early.
type Gate { database: Database, refusal: Refusal? = none }

Gate is Http {
  // One try, from start to end.
  fn send(edit self, url: Url, via: web.Route, request: web.Request) -> Http.send {
    history = Histories.of(@database)
    if history.refusal() is some(refusal) { return @call_off(refusal) }
    if history.pending_wait() is some(wait) {
      match tasks.sleep(wait.remaining()) {
        :woke => {}
        :timed_out => return :timed_out
        :canceled => return :canceled
        :malformed => return :malformed
      }
    }

    answer = Http.send(url, via, request)
    Histories.note_try(@database, is_timeout(answer), wait_in(answer))

    // A long wait ends the call at once, even if the client would have made no other try.
    if Histories.of(@database).refusal() is some(refusal) { @call_off(refusal) } else { answer }
  }

  forward send_listed,
    send_public,
    count_try,
    new_call,
    read,
    write,
    finish,
    close,
    socket_headers,
    accept_socket,
    run_socket,
    receive,
    send_message,
    unsent_bytes,
    wait_until_sent,
    close_socket,
    wait_to_retry
}

// A try can't fail through the client, so the gate keeps the refusal and cancels the call.
fn Gate.call_off(edit self, take refusal: Refusal) -> web.Http.send {
  @refusal = refusal
  :ok(:canceled(none))
}

// What one database's tries have shown so far.
type History {
  last_wait: Wait? = none,
  this_metal: Contact = :untried,
  silent_metals: Int = 0,  // How many there were in a row, before this metal.
}

// `seconds` is the figure that the database gave.
type Wait { seconds: Text, length: Duration, asked_at: MonotonicTime }

// A metal is `heard` once any of its tries has done anything but time out.
type Contact = untried | silent | heard

fn History.refusal(self) -> Refusal? {
  if @silent_metals >= max_silent_metals { return :given_up }
  wait = try @pending_wait()
  if wait.length > longest_wait { :long_wait(wait.seconds) } else { none }
}

fn History.pending_wait(self) -> Wait? {
  if @last_wait is some(wait) and wait.remaining() > 0s { wait } else { none }
}

fn Wait.remaining(self) -> Duration { @length - (Clock.monotonic() - @asked_at) }

// It's a port since the two databases are read by tasks that run at the same time.
pub shared port Histories = HistoryTable { of, begin_metal, note_try }

pub type HistoryTable { by_database: Map<Database, History> }

pub fn HistoryTable.new() -> HistoryTable { HistoryTable { by_database: Map() } }

fn HistoryTable.of(self, database: Database) -> History {
  @by_database.get(database) else History {}
}

fn HistoryTable.begin_metal(edit self, database: Database) {
  edit history = @by_database.get_or_insert(database, History {})
  match history.this_metal {
    :untried => {}  // It was skipped, which says nothing about the database.
    :silent => history.silent_metals += 1
    :heard => history.silent_metals = 0
  }

  history.this_metal = :untried
}

fn HistoryTable.note_try(edit self, database: Database, has_timed_out: Bool, take wait: Wait?) {
  edit history = @by_database.get_or_insert(database, History {})
  if wait is not none { history.last_wait = wait }
  if not has_timed_out {
    history.this_metal = :heard
  } else if history.this_metal is :untried {
    history.this_metal = :silent
  }
}

// An answer whose body stalls is :truncated, and so isn't a timeout.
fn is_timeout(answer: web.Http.send) -> Bool {
  answer is :timed_out | :ok(:timed_out) | :ok(:not_sent(:timed_out))
}

// A Retry-After counts with any error status.
fn wait_in(answer: web.Http.send) -> Wait? {
  :ok(:response(response)) = answer else return none
  if response.status < 400 { return none }

  // The database's clock may not agree with ours, so a date is measured from the answer's own.
  sent_at = date_of(response) else Clock.now()
  length = try response.retry_after(sent_at, limit: forever)
  figure = (try response.header("retry-after")).trim()
  seconds: Text = if figure.to_float() is none { "{length.round_up(1s).seconds()}" } else { figure }
  Wait { seconds, length, asked_at: Clock.monotonic() }
}

fn date_of(response: web.Response) -> Moment? {
  time.parse_http(try response.header("date"), Clock.now())
}
