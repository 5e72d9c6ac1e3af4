// Totals of many letters. Only the letters are limited to the reader's, and the other rows are
// found from each of those. If they were limited too, Postgres might search all of a sponsor's rows
// for every letter.
part of access

// A letter, with all that its sponsor may see of the student.
pub data NamedLetter is Json, Row {
  id: Int,
  reference: Text,
  term_id: Int,
  sponsor_id: Int,
  sponsor: Text,
  student_id: Int,
  student_code: Text,
  student: Text,
  promise: Promise,
  filed_at: Moment,
  withdrawn_at: Moment?,
}

pub data TotaledLetter is Row { letter: NamedLetter, totals: LetterTotals }

pub fn SponsorReader.totaled_letters(self) -> sql.Rows<TotaledLetter> {
  """
    select letter.*, sponsor.name as sponsor, student.code as student_code, student.name as student,
      billed, invoiced, paid
    from {@letters()}
      join {Sponsors.rows()} on sponsor.id = letter.sponsor_id
      join {Students.rows()} on student.id = letter.student_id
      cross join lateral (
        select coalesce(sum(entry.amount), 0) as billed from {Entries.rows()}
        where entry.letter_id = letter.id) as entries
      cross join lateral (
        select coalesce(sum(invoice_line.amount), 0) as invoiced from {InvoiceLines.rows()}
        where invoice_line.letter_id = letter.id) as lines
      cross join lateral (
        select coalesce(sum(payment.net), 0) as paid from {Payments.rows()}
        where payment.letter_id = letter.id) as payments
    """
}

pub data PaidOnLetter is Row { sponsor_id: Int, term_id: Int, paid: Soles }

// This is quicker, where the other totals aren't needed.
pub fn SponsorReader.paid_on_letters(self) -> sql.Rows<PaidOnLetter> {
  """
    select letter.sponsor_id, letter.term_id, paid from {@letters()}
      cross join lateral (
        select coalesce(sum(payment.net), 0) as paid from {Payments.rows()}
        where payment.letter_id = letter.id) as payments
    """
}
