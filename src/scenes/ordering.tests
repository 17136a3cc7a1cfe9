// What `run` orders, and how it follows the duplicator.
import server/scenarios { Peers, checkpoint, run_command, set_peer }
import ../fakes { FakePatron, Servers, ada }
import ./helpers { dispatch, with_library }

with scenarios

with Peers = Servers()

test "a run fills a patron's places, and the next has nothing to do" {
  with_library([ada(["crime", "sea"])], () => {
    expect dispatch("run") == [
      "Order ada-1 is for Ada, with 2 books.",
      "Order ada-2 is for Ada, with 2 books.",
      "Order ada-1 is on cartridge C1.",
      "Order ada-2 is on cartridge C2.",
      "0 orders are still being copied.",
    ]
    expect Peers.books_of("ada-1") == ["crime1", "sea1"]
    expect Peers.books_of("ada-2") == ["sea2", "crime2"]
    expect dispatch("run") == ["0 orders are still being copied."]
  })
}

test "a copy that outlasts the wait is picked up by the next run" {
  with_library([ada(["sea"])], () => {
    Peers.set_copy_time(1h)
    expect dispatch("run --wait 1m").last() == "1 order is still being copied."
    expect dispatch("show ada")[0] == "Order ada-1, placed 2027-03-01: on order"
    expect dispatch("run --wait 2h")[0] == "Order ada-1 is on cartridge C1."
  })
}

test "an order that the duplicator forgets is placed again" {
  with_library([ada(["sea"])], () => {
    _ = dispatch("run --wait 0s")
    Peers.forget("ada-1")
    expect dispatch("run")[0] == "Order ada-1 is on cartridge C2."
  })
}

test "only what was loaded is recorded, and the rest goes on the next cartridge" {
  with_library([ada(["sea"])], () => {
    Peers.set_broken(["sea1"])
    _ = dispatch("run --wait 0s")
    Peers.set_broken([])
    expect dispatch("run").has("Order ada-1 couldn't load sea1.")
    expect dispatch("show ada")[..3] == [
      "Order ada-1, placed 2027-03-01: ready to mail, cartridge C1",
      "  sea2 Title of sea2",
      "  sea1 wasn't loaded",
    ]
    expect Peers.books_of("ada-2") == ["sea1"]
  })
}

test "the staff hear of a patron who'd otherwise wait in silence" {
  with_library([ada(["poetry"])], () => {
    expect dispatch("run")[0] == "Ada (ada) has no cartridges, and there's nothing to send."
  })
}

// ## Servers that fail

test "nothing is ordered while the circulation server is down" {
  with_library([ada(["sea"])], () => {
    set_peer("circulation", :status(503))
    expect run_command("run").exit_code == 3 and Peers.orders.is_empty()
  })
}

test "a duplicator that's down isn't called for every order, and none is lost" {
  with_library(List.filled_by(40, n => FakePatron { ..ada(["sea"]), id: "p{n}" }), () => {
    set_peer("duplication", :status(401))
    since = checkpoint()
    result = run_command("run")
    expect result.exit_code == 3 and result.stderr.contains("40 orders must wait")
    expect since.outgoing_calls("GET /orders").size == 32

    set_peer("duplication", :ok)
    expect dispatch("run").count(line => line.contains("is on cartridge")) == 40
  })
}

test "a duplicator that's overloaded, hangs or can't be reached isn't called for every order" {
  with_library(List.filled_by(33, n => FakePatron { ..ada(["sea"]), id: "p{n}" }), () => {
    set_peer("duplication", each(:status(429), :status(503), :stall, :drop, :down))
    result = run_command("run")
    expect result.exit_code == 3 and result.stderr.contains("33 orders must wait")
    expect result.stderr.count("can't follow order") == 32
  })
}

test "orders that the duplicator refuses don't stop the other patrons' books" {
  set_time_limit(120s)
  status = each(400, 404, 409, 413, 500, 200)  // The last has no state in its body.
  count = each(32, 65)
  crime_fans = List.filled_by(count, n => FakePatron { ..ada(["crime"]), id: "p{n}", limit: 1 })
  with_library(crime_fans + [ada(["sea"])], () => {
    Peers.refuse("crime1", status)
    result = run_command("run")
    expect result.stdout.contains("Order ada-1 is on cartridge C1.")
    expect result.exit_code == 3 and result.stderr.contains("{count} orders must wait")
  })
}

test "only a 422 to placing an order fails it, and after any other status it waits" {
  status = each(400, 403, 404, 409, 410, 421, 422, 423, 429, 500, 503)
  is_for_placing = each(true, false)
  with_library([ada(["sea"])], () => {
    if is_for_placing {
      Peers.refuse("sea1", status)
    } else {
      set_peer("duplication", :status(status))
    }

    has_failed = is_for_placing and status == 422
    expect run_command("run").exit_code == if has_failed { 0 } else { 3 }
    expect dispatch("show ada")[0].ends_with(if has_failed { "failed" } else { "on order" })
  })
}
