// The command `remind`: it prints a letter to each patron who has an overdue cartridge.
import time { Date }
import ./circulation { Circulation }
import ./desk
import ./failure { Failure }
import ./history
import ./ledger { Ledger, OrderId }
import ./output
import ./patron { Patron, PatronId, address_lines }
import ./promises { keeps_every_history }

// The ledger is written whole, so it's too slow to save it after each of thousands of letters.
const max_batches = 10

// `due` is the date that the letter gives, which a renewal may since have changed.
data Overdue { id: OrderId, due: Date }
data Letter { text: Text, cartridges: List<Overdue> }
data Reminder { cartridge: Overdue, printed: Date }

// A letter is printed before it's recorded, so an interruption can repeat one but not skip it.
pub fn remind(folder: Path, server: Circulation) {
  claim before write_letters { desk.record_returns returned _ }
  claim before reminders_in(letter) { output.print(letter.text) returned _ }

  _lock = ledger.lock_reminding(folder)
  last_return = ledger.load(folder).last_return
  var problems = List<Text>()
  patrons = server.patrons(edit problems)
  for problem in problems { output.warn(problem) }
  returns = server.returns_after(last_return)

  var news = ""
  saved =
    ledger.change(folder, (edit latest) => desk.record_returns(edit latest, returns, edit news))
  letters = write_letters(saved, patrons, time.date(Clock.now()), edit news)
  output.warn_of_news(news)

  if letters.is_empty() {
    output.print("There's nobody to remind.\n")
  } else {
    for batch in letters.chunks(letters.size.ceil_div(max_batches)) { send(folder, batch) }
  }

  circulation.fail_if_any(problems)
}

fn write_letters(
  saved: Ledger,
  patrons: Map<PatronId, Patron>,
  today: Date,
  edit news: Text,
) -> List<Letter> {
  overdue = saved
    .orders_where(order => order.needs_reminder(today))
    .sorted_by(id => (id.patron[..], id.at))
    .map(id => Overdue { id, due: saved.order(id).present_loan().due })

  var letters = List<Letter>()
  for patron_id, cartridges in overdue.group_by(cartridge => cartridge.id.patron) {
    patron = patrons.get(patron_id) else {
      news.add("There's no letter for {patron_id}, who has no readable record.\n")
      continue
    }

    gap = if letters.is_empty() { "" } else { "\n" }
    letters.push(Letter { text: "{gap}{letter_text(saved, patron, cartridges)}", cartridges })
  }

  letters
}

fn letter_text(saved: Ledger, patron: Patron, cartridges: [Overdue]) -> Text {
  var text = "Reminder\n{address_lines(patron)}Please send these back, or ask to renew them:\n"
  for cartridge in cartridges {
    order = saved.order(cartridge.id)
    text.add("Cartridge {order.barcode()}, order {cartridge.id.name()}, due {cartridge.due}\n")
    text.add(history.contents(order.items))
  }

  text + "End of reminder.\n"
}

// If the printer stops, the letters before that one still count.
fn send(folder: Path, letters: [Letter]) {
  var reminders = List<Reminder>(), stoppage: Failure? = none
  for letter in letters {
    output.print(letter.text) catch failure {
      stoppage = failure
      break
    }

    reminders += reminders_in(letter)
  }

  _ = ledger.change(folder, (edit latest) => record_reminders(edit latest, reminders))
  if stoppage is some(failure) { fail failure }
}

// The date is read for each letter, since a printer may stall for days.
fn reminders_in(letter: Letter) -> List<Reminder> {
  printed = time.date(Clock.now())
  letter.cartridges.map(cartridge => Reminder { cartridge, printed })
}

fn record_reminders(edit saved: Ledger, reminders: [Reminder]) {
  claim keeps_every_history(old saved, saved)

  for reminder in reminders {
    invariant keeps_every_history(old saved, saved)

    Overdue { id, due } = reminder.cartridge
    saved.fail_if_replaced(id, "meanwhile")
    saved.accounts[id.patron].record_reminder(id.at, due, reminder.printed)
  }
}
