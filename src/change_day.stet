// The day that a change to bills goes by. Copies' clocks may disagree at midnight, so each bill
// records the day on which its shares last changed, and no later change goes back from that. These
// take a lock, so that no other copy can record a later day meanwhile.
import sql
import time { Date }
import server/db { Tx }
import ./access { HeldDates, LockedDates, LockedFile }
import ./lima

pub fn of_bill(edit tx: Tx, locked: LockedFile, term_id: Int) -> Date {
  day_for(edit tx, locked.bills().where("term_id = {term_id}").read_only())
}

pub fn of_term(edit tx: Tx, locked: LockedDates) -> Date { day_for(edit tx, locked.bills()) }

// For a bill whose shares have changed. Saves its day as `changed_on`, and returns it.
pub fn record(edit tx: Tx, locked: LockedFile, held: HeldDates) -> Date {
  today = of_bill(edit tx, locked, held.term_id)
  tx.must_change("update {locked.bills()} set changed_on = {today} where term_id = {held.term_id}")
  today
}

// It's the clock's day, or the next if one of these bills has already changed on that. A day that's
// further ahead came from a clock that was badly wrong, and would have every date pass for good.
fn day_for(edit tx: Tx, bills: sql.Rows<access.Bills>) -> Date {
  today = lima.today()
  tx.one<Date>("select changed_on from {bills} where changed_on = {today}::date + 1 limit 1")
    else today
}
