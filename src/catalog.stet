// The terms, and the courses that each one offers.
import error
import json { Json }
import time { Date }
import server/db { Tx }
import server/http { Created }
import server/verbs { Verbs }
import ./access { Bursar }
import ./api { Added, Name }

pub fn add_routes(edit router: http.Router<Text>) { router.change("POST /terms", add_term) }

// The database has no year 0, which a Date allows.
type Day = Date where 2000 <= it.year <= 2999, "must be in the years 2000 to 2999"

type DueDates = List<Day>
  where 1 <= it.size <= 12 and is_rising(it), "must be 1 to 12 dates, each later than the last"

fn is_rising(dates: [Day]) -> Bool {
  every at in 1..dates.size { dates[at - 1] < dates[at] }
}

data NewTerm is Json { name: Name, starts_on: Day, changes_until: Day, due_dates: DueDates }

fn add_term(bursar: Bursar, edit tx: Tx, new: NewTerm) -> Created<Added> {
  Created(
    tx.execute_one<Added>("""
      insert into {access.all_terms(bursar)} (name, starts_on, changes_until, due_dates)
      values ({new.name}, {new.starts_on}, {new.changes_until}, {new.due_dates}::date[])
      on conflict (name) do nothing returning id
      """)
      else fail error.conflict("Another term has that name.", code: "name_taken")
  )
}
