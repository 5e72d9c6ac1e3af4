// A sponsor's heavy reads take turns, since many at once would keep the database from the students.
import error
import server/slots
import ./access { SponsorReader }

// For a read that may have to total all of a sponsor's letters. The bursar's clerks share one
// token, so they don't take turns.
pub fn in_turn<T>(reader: SponsorReader, list: fn() -> T fails error.Error) -> T {
  sponsor_id = reader.sponsor_id else return list()
  slots.run_when_free("letters of sponsor {sponsor_id}", () => 1, 20s, list)
    else fail error.new(429, "Your other lists are still running.", code: "busy")
}
