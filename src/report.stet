// The tables that a finished move leaves in its folder, as CSV.
import ./numbers { Numbers }

pub fn numbers_table(known: Numbers) -> Text {
  var csv = "old,new\n"
  for old_number in known.new_by_old.keys().sorted() {
    csv.add("{old_number},{known.new_by_old[old_number]}\n")
  }

  csv
}
