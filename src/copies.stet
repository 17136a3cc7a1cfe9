// Whether a patron has had a book, in whichever recording. `repeat` is the `again` wish that asks
// for it, if one does.
import ./account { Account, Item, Stage }
import ./catalog { Volumes, Work }
import ./patron { WishId }

// Any copy will do for a first one, but an `again` wish is met only by a copy that was sent for it.
fn would_meet(sent: Item, repeat: WishId?) -> Bool { repeat is none or sent.repeat == repeat }

// The patron has read a copy that meets the request.
pub fn is_met(account: Account, volumes: any Volumes, work: Work, repeat: WishId?) -> Bool {
  has_copy(account, volumes, work, repeat, stage => stage.is_read)
}

// A copy that would have met the request is lost or written off.
pub fn is_missing(account: Account, volumes: any Volumes, work: Work, repeat: WishId?) -> Bool {
  has_copy(account, volumes, work, repeat, stage => stage.is_missing)
}

pub fn is_out(account: Account, volumes: any Volumes, work: Work) -> Bool {
  has_copy(account, volumes, work, none, stage => stage is :mailed)
}

pub fn is_out_or_on_order(account: Account, volumes: any Volumes, work: Work) -> Bool {
  has_copy(account, volumes, work, none, stage => stage.is_open)
}

fn has_copy(
  account: Account,
  volumes: any Volumes,
  work: Work,
  repeat: WishId?,
  is_counted: fn(Stage) -> Bool,
) -> Bool {
  account.orders.any(order => {
    is_counted(order.stage)
      and order.items.any(
        sent => would_meet(sent, repeat) and volumes.is_recording(sent.book, work)
      )
  })
}
