// How long a try lasts, and when a page gets another.
import web
import server/scenarios { FakeResponse, Peers, run_command }
import ../database { page_of, read_from }
import ../gate { Histories }
import ../main { with_databases }
import ../samples { Record, six_entries }
import ./fakes { Fault, Scripted, Stocked, Struggling, pages_of, sound_pages }
import ./output { provisional_pairs }

with scenarios
with Peers = Scripted {}
with Histories = gate.HistoryTable.new()

test "a page gets 30 seconds" with Peers = Stocked { page_size: 2 } {
  (delay_ms, exit_code) = each((29_000, 0), (31_000, 1))
  with_databases(() => {
    Peers.slow_down(delay_ms)
    expect run_command("Al").exit_code == exit_code
  })
}

test "a 429 or 503 gets one try if it says so, or has bad gzip" {
  header: (Text, Text) = each(("x-should-retry", "false"), ("content-encoding", "gzip"))
  busy = FakeResponse { status: each(429, 503), headers: [header], body: "busy" }
  with_databases(() => {
    Peers.script("a", [busy] + sound_pages(["Al"]))
    run = run_command("Al")
    expect Peers.asked_of("a") == "Pt,Al 1"
    expect provisional_pairs(run.stdout) == "Pt-Al" and run.exit_code == 1
  })
}

test "a database that refuses every other request is read to the end" {
  more = List.filled_by(94, i => Record { id: "e{i + 7}", formula: "PtAl{i + 4}", energy: -20 })
  pages = pages_of(six_entries + more, 1)
  with_databases(() => {
    Peers.script("a", pages + pages)
    untroubled = run_command("Al")
    expect untroubled.exit_code == 0

    Peers.script("a", (pages + pages).flat_map(page => [FakeResponse { status: 429 }, page]))
    expect run_command("Al") == untroubled
    expect Peers.times_of("a").size == 400
  })
}

type ShortWait = Int where 0 <= it <= 96
data Setback { fault: Fault, wait: ShortWait? }
type TwoSetbacksAtMost = List<Setback> where it.size <= 2
type PageCount = Int where 2 <= it <= 12

test "no page is lost that would come by its third try, however many retries came before it" (
  setbacks_by_page: List<TwoSetbacksAtMost>,
  page_count: PageCount,
) with Peers = Struggling {} {
  var troubles = List<FakeResponse?>()
  for setbacks in setbacks_by_page {
    for setback in setbacks { troubles.push(setback.fault.response(setback.wait)) }
    troubles.push(none)
  }

  with_databases(() => {
    Peers.resize(page_count)
    untroubled = run_command("Al V Ni Co")
    expect untroubled.exit_code == 0

    Peers.begin(troubles + [none])
    expect run_command("Al V Ni Co") == untroubled
  })
}

// The rest try one database's client by itself, on exact replies.

test "a page that comes at the third try isn't a gap" {
  expect read_from([web.reply(500), web.reply(429), page_of(1, 1, [1])]) == ("1", [])
}

test "a busy or failing database gets three tries, and no more" {
  busy = web.reply(each(429, 500, 502, 503, 504))
  expect read_from([busy, busy, page_of(1, 1, [1])]) == ("1", [])
  expect read_from([busy, busy, busy]).1.size == 1
}
