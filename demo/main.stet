// Follows one set of minutes from its draft to its disposal.

import time { Date }
import volume { Problem, Volume }

fn attempt(what: Str, work: fn() fails Problem) {
  work() catch problem { return Console.print("  {what}: refused, {problem}") }
  Console.print("  {what}: done")
}

fn print_due(edit records: Volume) {
  due = records.due()
  Console.print("On {records.today()}, due for disposal: {due.size}")
  for file in due {
    Console.print("  {file.paths.join(" = ")}, kept until {file.retained_until}")
  }
}

fn main() {
  var records = Volume.new(1000, Date { year: 2027, month: 1, day: 7 })
  for path in ["/minutes", "/web", "/scratch"] { records.make_folder(path) }
  records.set_period("/minutes", :years(7))
  records.set_period("/scratch", :days(1))

  records.create("/minutes/january", "The council met at seven.\n")
  records.link("/minutes/january", "/web/latest")
  records.make_append_only("/minutes/january")
  records.append("/minutes/january", "The road contract was awarded.\n")
  Console.print("The minutes are sealed, and kept until {records.seal("/minutes/january")}")

  records.create("/scratch/forgery", "Nothing was decided.\n")
  attempt("truncate them", () => records.truncate("/minutes/january", 0))
  attempt("write through the other link", () => records.write("/web/latest", 0, "No"))
  attempt("rename over them", () => records.rename("/scratch/forgery", "/minutes/january"))

  records.place_hold("road contract audit", "/minutes")
  attempt("move them out of a held folder", () => {
    records.rename("/minutes/january", "/scratch/january")
  })

  Console.print("  they're still held by: {records.info("/scratch/january").holds.join(", ")}")

  // A real program would save the image to a file, and mount it on a later day.
  records = Volume.mount(records.image())
  records.advance_to(Date { year: 2034, month: 1, day: 8 })
  print_due(edit records)
  Console.print("The hold is released")
  records.release_hold("road contract audit")
  print_due(edit records)
  for file in records.due() { attempt("dispose of them", () => records.dispose(file.id)) }
}
