// Writes the crew's list of the drawn cables, which can also be read as a schedule.
import csv
import ./report { number }
import ./review { Review }
import ./trays { Layout }

pub fn text(layout: Layout, checked: Review) -> Text {
  // A writer for people would put a ' before some ids, and then they wouldn't read back.
  var writer = csv.Writer.for_programs(',', line_ending: :lf)
  writer.write_row(["id", "route", "diameter", "min_bend_radius", "length", "priority"])
  for outcome in checked.outcomes {
    if outcome.verdict is not :drawn { continue }
    cable = outcome.cable
    writer.write_row([
      cable.id,
      cable.route.join(" "),
      number(cable.diameter),
      number(cable.min_radius),
      "{layout.length_of(cable.route)}",
      "1",  // No row that's added below can then get room sooner.
    ])
  }

  writer.take_text()
}
