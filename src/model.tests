// A slow, plain version of one student's bill, written from NOTES.md. It shares no code with the
// server, which billing.tests compares it with.
import ./money { Soles }

pub table Subject | code: Str {
  calculus        | "MAT"
  physics         | "FIS"
  chemistry       | "QUI"
}

pub data Line { subject: Subject, kind: Text, price: Soles, is_repeat: Bool }

// These are the prices in `scenes.new_term`.
fn prices(subject: Subject) -> List<(Text, Soles)> {
  match subject {
    :calculus => [("tuition", 1000)]
    :physics => [("tuition", 800)]
    :chemistry => [("tuition", 600), ("lab", 150.50), ("materials", 49.50)]
  }
}

pub table Offer | promise: Str                           | ceiling: Soles {
  capped        | `{"covers":["tuition"],"ceiling":900}` | 900
  first_tries   | `{"covers":["tuition"],"first_attempts_only":true,"ceiling":1100}` | 1100
  half          | `{"covers":["tuition"],"percent":50,"except_courses":["FIS"]}` | 9999
  one_course    | `{"covers":["tuition","lab"],"percent":75,"only_courses":["QUI"]}` | 9999
}

pub fn Offer.most_for(self, line: Line) -> Soles {
  is_tuition = line.kind == "tuition"
  match self {
    :capped if is_tuition => line.price
    :first_tries if is_tuition and not line.is_repeat => line.price
    :half if is_tuition and line.subject is not :physics => Soles.units(line.price.units / 2)
    :one_course if line.subject is :chemistry and line.kind != "materials" => {
      Soles.units(line.price.units * 3 / 4)
    }
    else => 0
  }
}

// The most that these offers can pay together, by the bound that division.tests explains.
fn most_together(offers: [Offer], lines: [Line]) -> Soles {
  var lowest = lines.sum(line => line.price)
  for chosen in 0..(1 << lines.size) {
    var bound = Soles(0), others = List<Line>()
    for at, line in lines {
      if ((chosen >> at) & 1) == 1 { bound += line.price } else { others.push(line) }
    }

    bound += offers.sum(offer => min(offer.ceiling, others.sum(line => offer.most_for(line))))
    lowest = min(lowest, bound)
  }

  lowest
}

pub type Sponsor = scholarship | employer

pub data Letter { id: Int, offer: Offer, sponsor: Sponsor, is_withdrawn: Bool = false }

// `attempted` has the subjects that were taken before this term.
pub data Bill {
  subjects: List<Subject> = [],
  attempted: List<Subject> = [],
  letters: List<Letter> = [],
}

pub fn Bill.lines(self) -> List<Line> {
  @subjects.flat_map(subject => {
    is_repeat = @attempted.has(subject)
    prices(subject).map(((kind, price)) => Line { subject, kind, price, is_repeat })
  })
}

// A payer is a letter's id, or none for the student. A letter is billed for what it adds to those
// that pay before it.
pub fn Bill.billed(self, payer: Int?) -> Soles {
  lines = @lines()
  var before = List<Offer>()
  for sponsor in [Sponsor.scholarship, :employer] {
    for letter in @letters.filter(each => each.sponsor == sponsor and not each.is_withdrawn) {
      if payer == letter.id {
        return most_together(before + [letter.offer], lines) - most_together(before, lines)
      }

      before.push(letter.offer)
    }
  }

  if payer is none { lines.sum(line => line.price) - most_together(before, lines) } else { 0 }
}
