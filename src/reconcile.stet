// Where the customer's worksheet departs from the running sheet, and what each departure is worth.
import ./contract { Contract }
import ./customer { Stated, Worksheet }
import ./delivery { Delivery }
import ./figure { Figure, Millionths }
import ./item { Label, Reading }
import ./running { Amendment, Delivered, Running }
import ./sheet { Line, Value }
import ./tables { Tables }
import ./tank { Dip }

// `index` is the line's place on our sheet, and `expected` is that line with the running sheet's
// figure. `worth` is none if their figure is refused.
pub data Departure { index: Size, expected: Line, stated: Stated, worth: Millionths? }

// `start` is our delivered figure, and `end` is the running sheet's after the last departure.
pub data Reconciliation { departures: List<Departure>, start: Delivered, end: Delivered }

pub fn Reconciliation.change(self) -> Millionths {
  claim result.units == @end.units - @start.units

  @end - @start
}

// A departure that's refused counts for nothing.
spec fn total_worth(departures: [Departure]) -> Int {
  departures.sum(departure => (departure.worth else 0).units)
}

// A figure with more than six places has no `value`.
spec fn ends_on_their_figure(end: Delivered, theirs: Worksheet) -> Bool {
  if theirs.get(Label.delivered())?.value is some(:number(own)) and -1_000_000 < own < 1_000_000 {
    end == own
  }
}

pub fn line_by_line(
  terms: Contract,
  barge: Tables,
  worked: Delivery,
  ours: [Line],
  theirs: Worksheet,
) -> Reconciliation {
  proved require worked.opening.is_worked_out(terms, barge)
  proved require worked.closing.is_worked_out(terms, barge)
  proved require sheet.is_sheet_of(ours, worked)

  // The worths add up exactly to the change, which is from the delivered figure on our sheet.
  claim total_worth(result.departures) == result.change().units
  claim ours.last() is some(last) and last.value == :number(result.start)

  // Nothing of the customer's own delivered figure is left unexplained.
  claim ends_on_their_figure(result.end, theirs)

  // If the verdict names a line, that's the first departure. A worksheet that agrees has none.
  claim match customer.compare(ours, theirs) {
    :agrees => result.departures.is_empty()
    :differs(index, stated) => result.departures.first() is some(first)
      and first.index == index
      and first.expected == ours[index]
      and first.stated == stated
    :not_on_our_sheet(_, _) => true
  }

  var running = Running.new(terms, barge, worked), departures = List<Departure>()
  for index, line in ours {
    invariant running.delivered.units == worked.delivered().units + total_worth(departures)
    invariant if index == ours.size { ends_on_their_figure(running.delivered, theirs) }
    invariant if departures.first() is some(first) {
      first.index < index
        and first.expected == ours[first.index]
        and theirs.get(first.expected.label) == first.stated
        and first.stated.value != first.expected.value
        and ours[..first.index].all(earlier => customer.is_undisputed(earlier, theirs))
    } else {
      ours.all(any_line => running.figure(any_line.label) == any_line.value)
        and ours[..index].all(earlier => customer.is_undisputed(earlier, theirs))
    }

    stated = theirs.get(line.label) else continue
    value = running.figure(line.label) else continue
    if stated.value == value { continue }

    worth = if amendment_at(line.label, value, theirs) is some(amendment) {
      running.put_in(line.label, amendment)
    } else {
      none
    }

    departures.push(Departure { index, expected: Line { ..line, value }, stated, worth })
  }

  Reconciliation { departures, start: worked.delivered(), end: running.delivered }
}

// Returns none if a figure that it needs is left out, or reaches a million.
fn amendment_at(label: Label, expected: Value, theirs: Worksheet) -> Amendment? {
  stated = try theirs.get(label)
  if stated.value == :empty { return :empty }
  value = try rounded(stated)
  if expected is not :empty { return :number(value) }

  :dip(Dip {
    depth: value,
    temperature: try their_reading(theirs, label, :temperature),
    density: try their_reading(theirs, label, :density),
  })
}

fn their_reading(theirs: Worksheet, depth: Label, reading: Reading) -> Figure? {
  rounded(try theirs.get(Label { ..depth, item: :reading(reading) }))
}

fn rounded(stated: Stated) -> Figure? {
  if stated.value is some(:number(exact)) { return Figure.of(exact) }
  figure.read_rounded(stated.written)
}
