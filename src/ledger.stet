// The record of every order, which is one file that's replaced whole.
import bytes { Bytes }
import crc
import io
import ./account { Account, Order }
import ./catalog { BookId, Volume, Volumes }
import ./failure { Failure }
import ./names { name_key }
import ./patron { PatronId }

pub data Ledger {
  accounts: Map<PatronId, Account> = Map(),
  last_return: Size = 0,  // the id of the last return that's been recorded
  lists_made: Size = 0,   // Mailing lists are numbered from 1.
  lists_printed: Size = 0,
  volumes: Map<BookId, Volume> = Map(),  // each book's place in its series, as it was last noted
  unaddressed: List<OrderId> = [],  // printed on a list while a record that they need was missing
  batches: Size = 0,  // Reports that are recorded together are a batch. They're numbered from 1.
}

pub Ledger is Bytes { is_saved = true }

pub Ledger is Volumes {
  fn volume_of(self, id: BookId) -> read Volume? { @volumes.get(id) }
}

// An order's place in the ledger. People and both servers know it by its name, such as ada-3 for
// Ada's third.
pub data OrderId { patron: PatronId, at: Size }

pub fn OrderId.name(self) -> Text { "{@patron}-{@at + 1}" }

pub fn Ledger.order(self, id: OrderId) -> read Order { @accounts[id.patron].orders[id.at] }

pub fn Ledger.orders_where(self, is_wanted: fn(Order) -> Bool) -> List<OrderId> {
  var ids = List<OrderId>()
  for patron, account in @accounts {
    for at, order in account.orders {
      if is_wanted(order) { ids.push(OrderId { patron, at }) }
    }
  }

  ids
}

pub fn Ledger.still_out(self, list: Size) -> List<OrderId> {
  @orders_where(order => order.stage is :mailed and order.mailing_list == list)
}

// Returns the order with exactly this name.
pub fn Ledger.find(self, name: Str) -> OrderId? {
  claim if result is some(id) { name == "{id.patron}-{id.at + 1}" }

  (patron, digits) = name.cut_last('-')
  number = try (try digits).to_int()
  if not (1 <= number <= (try @accounts.get(patron)).orders.size) { return none }
  id = OrderId { patron, at: number - 1 }
  if id.name() == name { id } else { none }
}

// The same, for a name that the staff have given.
pub fn Ledger.find_or_refuse(self, name: Str) -> OrderId {
  @find(name) else fail Failure.refused("there's no order {name}")
}

// Orders are never removed, so if one that a command has seen is gone, so is the ledger that had
// it.
pub fn Ledger.fail_if_replaced(self, seen: OrderId, period: Str) {
  if @accounts.get(seen.patron) is some(account) and seen.at < account.orders.size { return }
  fail Failure.refused("the ledger was replaced {period}, and lacks order {seen.name()}")
}

// Only this makes a ledger. If any command did, a mistyped folder would start everyone afresh, and
// send them all their books again.
pub fn create(folder: Path) {
  {
    io.make_private_folders(folder)
    io.save_new("{folder}/ledger", encode(Ledger {}))
  } catch e {
    if e.reason is :exists { fail Failure.refused("there's a ledger already: {e}") }
    fail Failure.unfinished("can't make the ledger: {e}")
  }
}

pub fn load(folder: Path) -> Ledger {
  decode(io.read("{folder}/ledger") catch e { fail file_failure(e) })
}

// Every change is made here, on the latest ledger, while other runs wait. The result is safely on
// the disk. It's saved even if nothing changed, since what was read may be from a run that was
// killed before it could sync.
pub fn change<E>(folder: Path, apply: fn(edit Ledger) fails E) -> Ledger {
  _lock = io.lock("{folder}/") catch e { fail file_failure(e) }
  var ledger = load(folder)
  apply(edit ledger)
  save(folder, ledger)
  ledger
}

fn save(folder: Path, ledger: Ledger) {
  io.save("{folder}/ledger", encode(ledger)) catch e { fail file_failure(e) }
}

// Keeps two people from printing the same list. It isn't the ledger's own lock, so a slow printer
// doesn't hold up a run.
pub program_only fn lock_mailing(folder: Path) -> io.Lock {
  io.lock("{folder}/mail.lock") catch e { fail file_failure(e) }
}

// The same, for reminders.
pub program_only fn lock_reminding(folder: Path) -> io.Lock {
  io.lock("{folder}/remind.lock") catch e { fail file_failure(e) }
}

// The file ends with a checksum, since damage to an id could otherwise go unnoticed, and erase a
// patron's history.
fn encode(ledger: Ledger) -> List<u8> {
  var saved = bytes.encode(ledger)
  saved.put_be32(crc.crc32(0, saved))
  saved
}

fn decode(saved: [u8]) -> Ledger {
  end = saved.size - 4
  if end < 0 or saved.be32(end) != crc.crc32(0, saved[..end]) {
    fail Failure.refused("the ledger is damaged")
  }

  var ledger = bytes.try_decode<Ledger>(saved[..end])
    else fail Failure.refused("the ledger is from another version")

  // Older versions kept a name's curly apostrophes and odd spaces.
  for _, edit volume in ledger.volumes { volume.series = name_key(volume.series) }

  ledger
}

fn file_failure(e: io.Error) -> Failure {
  if e.reason is :missing { return no_ledger() }
  :unfinished("can't use the ledger: {e}")
}

fn no_ledger() -> Failure {
  :refused("there's no ledger. Check DISPATCH_DATA, or start one with `dispatch init`")
}
