// The command `mail` puts the loaded cartridges on a numbered list and prints that, and `reprint`
// prints one again. Their words are in printout.stet.
import time { Date }
import ./account { Account }
import ./circulation { Circulation, Library, MissingRecord }
import ./desk { hold_notice }
import ./failure { Failure }
import ./inspect
import ./ledger { Ledger, OrderId }
import ./output
import ./patron { address_lines }
import ./printout { destination, list_text }
import ./promises { keeps_every_history }
import ./recheck

// Reading the catalog takes a while, and a cartridge may reach the returns desk in that time.
spec fn has_latest_returns() -> Bool {
  Circulation.returns_after returned _
    and after Circulation.library returned _ { Circulation.returns_after returned _ }
}

// A list is saved before it's printed, so nothing leaves without a record. It's marked as printed
// afterward, so one that was cut short is printed again the next time.
pub fn mail(folder: Path, server: Circulation) {
  claim before Account.mail { has_latest_returns() }
  claim before list_text { has_latest_returns() }
  claim never uses address_lines except [destination]

  _lock = ledger.lock_mailing(folder)
  last_return = ledger.load(folder).last_return
  var library = read_library(server)
  returns = server.returns_after(last_return)

  var news = "", new_list: Size? = none
  var saved = ledger.change(folder, (edit latest) => {
    desk.note_volumes(edit latest, edit library.catalog, edit news)
    _ = desk.scrap_doubtful(edit latest, edit news)  // Only an older ledger has any.
    desk.record_returns(edit latest, returns, edit news)
    new_list = make_list(edit latest, library, time.date(Clock.now()), edit news)
  })

  lists = lists_to_print(saved, library, edit news)
  output.warn_of_news(news)

  if lists.is_empty() { output.print("There's nothing to mail.\n") }
  for list in lists {
    output.print(list_text(saved, library, list, is_repeat: list != new_list))

    // While that was printing, a run may have overwritten a cartridge that's on the next list.
    saved = ledger.change(folder, (edit latest) => mark_printed(edit latest, library, list))
  }

  circulation.fail_if_any(library.problems)
}

pub fn reprint(folder: Path, server: Circulation, list: Size) {
  claim before list_text { has_latest_returns() }
  claim never uses address_lines except [destination]

  var saved = ledger.load(folder)
  if not (1 <= list <= saved.lists_made) { fail Failure.refused("there's no mailing list {list}") }
  library = read_library(server)
  returns = server.returns_after(saved.last_return)
  saved = ledger.load(folder)  // A run may have overwritten one of the cartridges in that time.

  // This isn't saved, so the command that does save these returns will tell the news.
  var news = ""
  desk.record_returns(edit saved, returns, edit news)

  output.print(list_text(saved, library, list, is_repeat: true))
  circulation.fail_if_any(library.problems)
}

fn read_library(server: Circulation) -> Library {
  library = server.library()
  for problem in library.problems { output.warn(problem) }
  library
}

// Returns the new list's number, or none if there's nothing to mail.
fn make_list(edit saved: Ledger, library: Library, today: Date, edit news: Text) -> Size? {
  claim keeps_every_history(old saved, saved)

  list = saved.lists_made + 1
  for id in saved.orders_where(order => order.stage is :ready) {
    invariant keeps_every_history(old saved, saved)

    patron = library.patrons.get(id.patron) else {
      news.add(hold_notice(id, MissingRecord.patron.describe()))
      continue
    }

    edit account = saved.accounts[id.patron]
    if inspect.find_flaw(account, patron, library.catalog, account.orders[id.at].items)
        is some(flaw) {
      desk.scrap_or_hold(edit account, id, flaw, library, edit news)
    } else if account.is_paused() {
      news.add(hold_notice(id, "{patron.name} is paused"))
    } else if account.has_room_in_mail(patron) {
      account.mail(id.at, list, patron, library.catalog, today)
      saved.lists_made = list
    } else {
      news.add(hold_notice(id, "{patron.name} has no room for it"))
    }
  }

  if saved.lists_made == list { list } else { none }
}

// Returns the record for want of which a listed cartridge has no address.
fn missing_record(saved: Ledger, library: Library, id: OrderId) -> MissingRecord? {
  some(:missing(record)) = recheck.objection(library, id, saved.order(id)) else return none
  record
}

// Returns the lists that lacked a record which is now back, and those that aren't printed yet.
fn lists_to_print(saved: Ledger, library: Library, edit news: Text) -> List<Size> {
  var lists = List<Size>()
  for id in saved.unaddressed {
    order = saved.order(id)
    if order.stage is not :mailed { continue }

    if missing_record(saved, library, id) is some(record) {
      news.add(hold_notice(id, record.describe()))
    } else {
      lists.push_unique(order.mailing_list else panic("an order that's out is on a list"))
    }
  }

  for list in saved.lists_printed + 1..=saved.lists_made { lists.push(list) }
  lists
}

fn mark_printed(edit saved: Ledger, library: Library, list: Size) {
  claim keeps_every_history(old saved, saved)

  // No later list counts as printed along with this one.
  claim saved.lists_printed <= list or saved.lists_printed == old saved.lists_printed

  on_other_lists = saved.unaddressed.filter(id => saved.order(id).mailing_list != list)
  on_this_list = saved.still_out(list).filter(id => missing_record(saved, library, id) is not none)
  saved.unaddressed = on_other_lists + on_this_list
  saved.lists_printed = max(saved.lists_printed, list)
}
