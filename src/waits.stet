// Keeps to the waits that databases ask for, across tries, pages and metals.
import tasks
import time
import web
import ./formation { Database }
import ./silence { Silences }

// The run goes on without a database that asks for longer than this.
const longest_wait = 96s

// `seconds` is the figure that the database gave.
pub type Wait { seconds: Text, length: Duration, asked_at: MonotonicTime }

fn Wait.remaining(self) -> Duration { @length - (Clock.monotonic() - @asked_at) }

pub fn Wait.reason(self) -> Text { "the database asked for a wait of {@seconds} s" }

pub shared port Waits = Latest { note, latest }

// The last wait that each database asked for.
pub type Latest { by_database: Map<Database, Wait> }

pub fn Latest.new() -> Latest { Latest { by_database: Map() } }

fn Latest.note(edit self, database: Database, take wait: Wait) { @by_database[database] = wait }

fn Latest.latest(self, database: Database) -> Wait? { @by_database.get(database) }

// Returns a wait that isn't over, if it was too long to be waited out.
pub fn long_wait(database: Database) -> Wait? {
  wait = try Waits.latest(database)
  if wait.length > longest_wait and wait.remaining() > 0s { wait } else { none }
}

// Stands between a database's client and the network, so that it sees the client's retries too. It
// heeds a Retry-After that comes with any error status, and tells `Silences` of each try.
pub data Gate { database: Database, metal: Str }

pub Gate is Http {
  fn send(self, url: Url, via: web.Route, request: web.Request) -> Http.send {
    if long_wait(@database) is some(wait) { return :ok(:invalid(wait.reason())) }
    if Waits.latest(@database) is some(wait) and wait.remaining() > 0s {
      match tasks.sleep(wait.remaining()) {
        :woke => {}
        :timed_out => return :timed_out
        :canceled => return :canceled
        :malformed => return :malformed
      }
    }

    answer = Http.send(url, via, request)
    Silences.note_try(@database, @metal, silence.is_timeout(answer))
    match answer {
      :ok(:response(response)) if response.status >= 400 => {
        if wait_in(response) is some(wait) { Waits.note(@database, wait) }
      }
      :ok(_) => {}
      :timed_out | :canceled | :malformed => return answer
    }

    // The client never tries again after :invalid.
    if long_wait(@database) is some(wait) { :ok(:invalid(wait.reason())) } else { answer }
  }

  forward send_listed,
    send_public,
    count_try,
    new_call,
    read,
    write,
    finish,
    close,
    socket_headers,
    accept_socket,
    run_socket,
    receive,
    send_message,
    unsent_bytes,
    wait_until_sent,
    close_socket,
    wait_to_retry
}

// The database's clock may not agree with ours, so a date is measured from the answer's own.
fn wait_in(response: web.Response) -> Wait? {
  sent_at = date_of(response) else Clock.now()
  length = try response.retry_after(sent_at, limit: forever)
  figure = (try response.header("retry-after")).trim()
  seconds: Text = if figure.to_float() is none { "{length.round_up(1s).seconds()}" } else { figure }
  Wait { seconds, length, asked_at: Clock.monotonic() }
}

fn date_of(response: web.Response) -> Moment? {
  time.parse_http(try response.header("date"), Clock.now())
}
