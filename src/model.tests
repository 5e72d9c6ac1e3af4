// A slow, plain version of one student's bill, written from NOTES.md. It shares no code with the
// server, which billing.tests compares it with.
import time { Date }
import ./money { Soles }

// ## Shares

pub table Subject | code: Str {
  calculus        | "MAT"
  physics         | "FIS"
  chemistry       | "QUI"
}

pub data Line { subject: Subject, kind: Text, price: Soles, is_repeat: Bool }

// These are the prices in `scenes.new_term`.
fn prices(subject: Subject) -> List<(Text, Soles)> {
  match subject {
    :calculus => [("tuition", 1000)]
    :physics => [("tuition", 800)]
    :chemistry => [("tuition", 600), ("lab", 150.50), ("materials", 49.50)]
  }
}

pub table Offer | promise: Str                           | ceiling: Soles {
  capped        | `{"covers":["tuition"],"ceiling":900}` | 900
  first_tries   | `{"covers":["tuition"],"first_attempts_only":true,"ceiling":1100}` | 1100
  half          | `{"covers":["tuition"],"percent":50,"except_courses":["FIS"]}` | 9999
  one_course    | `{"covers":["tuition","lab"],"percent":75,"only_courses":["QUI"]}` | 9999
}

pub fn Offer.most_for(self, line: Line) -> Soles {
  is_tuition = line.kind == "tuition"
  match self {
    :capped if is_tuition => line.price
    :first_tries if is_tuition and not line.is_repeat => line.price
    :half if is_tuition and line.subject is not :physics => Soles.units(line.price.units / 2)
    :one_course if line.subject is :chemistry and line.kind != "materials" => {
      Soles.units(line.price.units * 3 / 4)
    }
    else => 0
  }
}

// The most that these offers can pay together, by the bound that division.tests explains.
fn most_together(offers: [Offer], lines: [Line]) -> Soles {
  var lowest = lines.sum(line => line.price)
  for chosen in 0..(1 << lines.size) {
    var bound = Soles(0), others = List<Line>()
    for at, line in lines {
      if ((chosen >> at) & 1) == 1 { bound += line.price } else { others.push(line) }
    }

    bound += offers.sum(offer => min(offer.ceiling, others.sum(line => offer.most_for(line))))
    lowest = min(lowest, bound)
  }

  lowest
}

pub type Sponsor = scholarship | employer

pub data Letter { id: Int, offer: Offer, sponsor: Sponsor, is_withdrawn: Bool = false }

// `attempted` has the subjects that were taken before this term.
pub data Bill {
  subjects: List<Subject> = [],
  attempted: List<Subject> = [],
  letters: List<Letter> = [],
  payments: List<Payment> = [],
  installments: List<Installment>,
  due_dates: List<Date>,  // The term's own.
}

pub fn Bill.lines(self) -> List<Line> {
  @subjects.flat_map(subject => {
    is_repeat = @attempted.has(subject)
    prices(subject).map(((kind, price)) => Line { subject, kind, price, is_repeat })
  })
}

// A payer is a letter's id, or none for the student. A letter is billed for what it adds to those
// that pay before it.
pub fn Bill.billed(self, payer: Int?) -> Soles {
  lines = @lines()
  var before = List<Offer>()
  for sponsor in [Sponsor.scholarship, :employer] {
    for letter in @letters.filter(each => each.sponsor == sponsor and not each.is_withdrawn) {
      if payer == letter.id {
        return most_together(before + [letter.offer], lines) - most_together(before, lines)
      }

      before.push(letter.offer)
    }
  }

  if payer is none { lines.sum(line => line.price) - most_together(before, lines) } else { 0 }
}

// ## Money

// A refund's amount is negative.
pub data Payment { id: Int, payer: Int?, amount: Soles, is_void: Bool = false }

pub fn Bill.paid(self, payer: Int?) -> Soles {
  @payments.filter(each => each.payer == payer and not each.is_void).sum(each => each.amount)
}

pub fn Bill.due(self, payer: Int?) -> Soles { max(@billed(payer) - @paid(payer), 0) }
pub fn Bill.credit(self, payer: Int?) -> Soles { max(@paid(payer) - @billed(payer), 0) }

// A letter's refund also has to come out of what its sponsor's letters have to spare between them.
pub fn Bill.refundable(self, payer: Int?) -> Soles {
  own = @letters.first_where(each => payer == each.id) else return @credit(payer)
  letters = @letters.filter(each => each.sponsor == own.sponsor)
  letters.sum(each => @credit(each.id) + min(@paid(each.id), 0)).clamp(0, @credit(payer))
}

pub fn Bill.status(self, letter: Letter) -> Text {
  if letter.is_withdrawn { return "withdrawn" }
  if @due(letter.id) > 0 { return "unpaid" }
  if @billed(letter.id) == 0 { "unused" } else { "paid" }
}

// ## Installments

pub data Installment { due_on: Date, amount: Soles = 0, fell_due_at: Soles? = none }

// Brings the installments into line with the student's share, if that or any other has changed.
pub fn Bill.spread(edit self, today: Date, has_changed: Bool) {
  for edit each in @installments {
    if each.due_on < today and each.fell_due_at is none { each.fell_due_at = each.amount }
  }

  var rise = @billed(none) - @installments.sum(each => each.amount)
  if rise == 0 and not has_changed { return }

  for edit each in @installments {
    refill = rise.clamp(0, (each.fell_due_at else continue) - each.amount)
    each.amount += refill
    rise -= refill
  }

  // What's still to come, up to the term's last date, is shared out again. So it takes a fall
  // first.
  coming = @due_dates.filter(day => day >= today)
  for edit each in @installments {
    if each.due_on >= today and coming.any(day => day >= each.due_on) {
      rise += replace(edit each.amount, 0)
    }
  }

  for edit each in reverse @installments {
    cut = (-rise).clamp(0, each.amount)
    each.amount -= cut
    rise += cut
  }

  if coming.is_empty() {
    if rise == 0 { return }
    due_on = Date.from_day_number(today.day_number() + 30)
    if not @installments.any(each => each.due_on == due_on) {
      @installments.push(Installment { due_on })
    }

    for edit each in @installments {
      if each.due_on == due_on { each.amount += rise }
    }

    return
  }

  for edit each in @installments {
    at = coming.find(each.due_on) else continue
    odd = if at < rise.units % coming.size { 1 } else { 0 }
    each.amount = Soles.units(rise.units / coming.size + odd)
  }
}

pub fn Bill.may_move_to(self, at: Int, to: Date, today: Date) -> Bool {
  to >= today
    and @due_dates[..at].all(day => day < to)
    and @due_dates[at + 1..].all(day => day > to)
}

pub fn Bill.fell_due_on(self, day: Date) -> Soles {
  @installments.filter(each => each.due_on == day).sum(each => each.fell_due_at else 0)
}

pub fn Bill.move(edit self, at: Int, to: Date, today: Date) {
  both = [@due_dates[at], to]
  var amount = @installments.filter(each => both.has(each.due_on)).sum(each => each.amount)
  @installments.retain(each => not both.has(each.due_on))
  if at == @due_dates.size - 1 and to != @due_dates[at] {
    for edit each in @installments {
      if not @due_dates.has(each.due_on) and today <= each.due_on < to {
        amount += replace(edit each.amount, 0)
      }
    }
  }

  @installments.push(Installment { due_on: to, amount })
  @installments.sort_by(each => each.due_on)
  @due_dates[at] = to
}

// The student's payments go to the earliest installments.
pub fn Bill.unpaid(self, at: Int) -> Soles {
  so_far = @installments[..at + 1].sum(each => each.amount)
  (so_far - @paid(none)).clamp(0, @installments[at].amount)
}

pub fn Bill.is_overdue(self, at: Int, today: Date) -> Bool {
  @installments[at].due_on < today and @unpaid(at) > 0
}
