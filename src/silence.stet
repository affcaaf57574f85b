// Finds when to give up on a database that never answers, since each metal would cost 91 s.
import web
import ./formation { Database }

const max_silent_metals = 2

pub const reason =
  "we gave up on the database, after no answer for {max_silent_metals} metals in a row"

pub shared port Silences = Tally { note_try, is_too_long }

pub type Tally { by_database: Map<Database, Silence> }

// `last_heard` is the last metal to get anything but a timeout, and `metals` are those tried since.
data Silence { last_heard: Text? = none, metals: Set<Text> = Set() }

pub fn Tally.new() -> Tally { Tally { by_database: Map() } }

fn Tally.note_try(edit self, database: Database, metal: Str, has_timed_out: Bool) {
  edit silence = @by_database.get_or_insert(database, Silence {})
  if not has_timed_out {
    silence = Silence { last_heard: metal }
  } else if silence.last_heard != metal {
    silence.metals.add(metal)
  }
}

// A metal counts from its first timeout, so ask this before a page, and not between its tries.
fn Tally.is_too_long(self, database: Database) -> Bool {
  @by_database.get(database) is some(silence) and silence.metals.size >= max_silent_metals
}

// An answer whose body stalls is :truncated, and so isn't a timeout.
pub fn is_timeout(answer: web.Http.send) -> Bool {
  answer is :timed_out | :ok(:timed_out) | :ok(:not_sent(:timed_out))
}
