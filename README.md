# volume

A simulated file system for council records, as a Stet package. Files pass from draft to append-only to sealed, and inherit retention periods from their folders. Named holds freeze whole subtrees. What's due for disposal comes from a date-ordered index on the volume's own disk.

Add it to a program with `stet add PATH_TO_THIS_FOLDER council/volume`, and then:

```stet
import council/volume { Volume }
import time { Date }

fn main() {
  // 1,000 blocks of 4 KiB. The volume has no clock, so you tell it the date.
  var records = Volume.new(1000, Date { year: 2027, month: 1, day: 7 })
  records.make_folder("/minutes")
  records.set_period("/minutes", :years(7))
  records.create("/minutes/january", "Motion carried.")
  Console.print("kept until {records.seal("/minutes/january")}")  // 2034-01-07
  records.truncate("/minutes/january", 0) catch problem { Console.print("{problem}") }

  records.advance_to(Date { year: 2034, month: 1, day: 8 })
  for file in records.due() {
    records.dispose(file.id)
    Console.print("disposed of {file.paths.join(", ")}")
  }
}
```

demo/main.stet goes on to hard links, holds and images. Build it with `stet build demo/main.stet`.

## Calls
| For | Call |
|-|-|
| The volume | `Volume.new`, `today`, `advance_to`, `free_blocks`, `blocks_read` |
| Saving it | `image` returns it as bytes, `Volume.mount` opens those, and `verify` checks every block |
| Names | `make_folder`, `list`, `link`, `rename`, `remove` |
| Bytes | `create`, `read`, `write`, `append`, `truncate`, `info` |
| Stages | `make_append_only`, `seal` |
| Retention | `set_period` (in `:days`, `:months` or `:years`, or `:permanent`), `period`, `retain_until` |
| Holds | `place_hold`, `release_hold`, `holds` |
| Disposal | `due`, whole or a page at a time, and `dispose` |

volume.stet describes each. A call that's refused fails with a `Problem`, such as `:sealed` or `:held`, and changes nothing.

| May it be | Draft | Append-only | Sealed | Under a hold |
|-|-|-|-|-|
| added to at its end | yes | yes | no | no |
| overwritten, truncated or renamed over | yes | no | no | no |
| moved, or given another name | yes | yes | yes | yes, and it stays held |
| relieved of one of several names | yes | yes | yes | no |
| destroyed | by `remove` | no | by `dispose`, after its date | no |

The disk is in memory, so nothing lasts until you save its image, as with `io.save`. Checksums catch accidental damage, but can't repair it, and they aren't signatures: someone who can edit the saved image can forge it.

## What's proved
These hold for every call of the package, about the file's record, the date and the holds that the call has just looked up:
- Bytes are written only to a draft, or past the end of an append-only file. Only a draft is truncated or renamed over.
- A file's stage never goes back, a sealed file's size and day of sealing never change, and its retention date only moves later. Nor does the volume's date go back.
- A file is destroyed only if it's a draft, or is sealed and its date has passed.
- Nothing is written, truncated, removed or destroyed if a hold was found on it.
- A disposal list has only files whose date in the index has passed, and on which no hold was found. Making it never lists a folder, or reads a file's record or bytes.
- Each hold that's found on something before a move is found on it afterward, or is pinned to it.

## What's only tested
The lookups themselves, and all that's beneath them: following paths, finding the holds over all of a file's names, working out which periods apply, the B+trees, the allocator, rolling back a failed call, and images. So is that fair calls succeed, that the expiry index agrees with the records, and that every file that's due is offered.

Made-up calls are compared with a plain version of the whole volume (tests/model.tests), on full disks and across mounts too. Damaged and forged images are tested not to cause a panic. Offsets and arithmetic are checked at run time where they aren't proved.

## Layout and speed
store/ has the disk, and eight B+trees on it, which store/catalog.stet lists. rules/ has the stages and periods, as pure functions. files.stet checks and makes every change to a file.

A disposal list reads the expired end of the index, and the names above each file there. So its cost grows with the files that have expired, held or not, and hardly at all with the rest. Changing a folder's period, or moving it under another, visits the files that inherit from it.

test/large.stet, with the argument 1000, gave these times on one core for a million small records:

| Step | Time |
|-|-|
| Create, seal or dispose of one record | 4 to 7 µs |
| List the 1,000 that are due, just after mounting | 3 ms |
| List 950,000 that are due | 2.5 s |
| Lengthen the period of all of them | 4 s |
| Write or read a file of 1 GB | under 1 s |
