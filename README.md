# volume

This Stet package is a simulated file system for council records. It seals files against change, keeps them as long as their folders' schedule says, freezes them under named holds, and lists those that are due for disposal. A register says what has happened to each record, even after it's gone.

## Getting started
Make a program with `stet new clerk tool empty`. In its folder, run `stet add PATH_TO_THIS_FOLDER council/volume`, and put this in src/main.stet:

```stet
import council/volume { Volume }
import io
import time { Date }

fn main() {
  // Make the volume only once. It has 1,000 blocks of 4 KiB, and no clock, so you give the date.
  var records = Volume.new(1000, Date { year: 2027, month: 1, day: 7 })
  records.make_folder("/minutes")
  records.set_period("/minutes", :years(7))
  records.create("/minutes/january", "Motion carried.")
  Console.print("kept until {records.seal("/minutes/january")}")  // 2034-01-07

  // The volume is in memory, so no change lasts until you save its image.
  io.save("records.image", records.image())

  // On any later day, mount that image and bring its date up to date.
  records = Volume.mount(io.read("records.image"))
  records.verify()
  records.advance_to(Date { year: 2034, month: 1, day: 8 })
  for file in records.due() {
    records.dispose(file.id, note: "Resolution 34-12")
    Console.print("disposed of {file.paths.join(", ")}")  // /minutes/january
  }

  io.save("records.image", records.image())
}
```

Run `stet needs src/main.stet --fix`, which lets the program write records.image, and then `stet run src/main.stet`. This package's demo/main.stet goes on to hard links and holds.

## Calls
volume.stet describes each call. One that's refused fails with a `Problem`, such as `:sealed` or `:held`, and changes nothing.

| For | Call |
|-|-|
| The volume | `Volume.new`, `today`, `advance_to`, `free_blocks`, `blocks_read` |
| Images | `image`, `Volume.mount`, `verify` |
| Names | `make_folder`, `list`, `link`, `rename`, `remove` |
| Bytes | `create`, `read`, `write`, `append`, `truncate`, `info` |
| Stages | `make_append_only`, `seal` |
| Retention | `set_period` (`:days`, `:months`, `:years` or `:permanent`), `period`, `retain_until` |
| Holds | `place_hold`, `lift_hold`, `release_hold`, `holds` |
| Disposal | `due`, `dispose` |
| History | `register` |

A file starts as a draft. Sealing starts its retention period, which it inherits from the nearest folder above that has one. It's due on the day after that ends, unless a hold covers any of its names.

| May it be | Draft | Append-only | Sealed | Under a hold |
|-|-|-|-|-|
| added to at its end | yes | yes | no | no |
| overwritten, truncated or renamed over | yes | no | no | no |
| moved, or given another name | yes | yes | yes | yes |
| relieved of one of several names | yes | yes | yes | no |
| destroyed | by `remove` | no | by `dispose`, once it's due | no |

## Holds
A hold freezes a file, or a folder and all below it, and can be placed on many paths. `release_hold` ends it everywhere.

`lift_hold("suit", "/parks")` takes it off one path that `holds` lists, and leaves the others, above or below. Any of a file's names stands for them all. An unlisted path is refused as `:no_such_hold`, even if the hold covers it from above. A hold ends with its last path.

**A hold follows any name that's moved out from under a folder that it's on,** even into another such folder, and even if the file's other names stay. It's then listed on what was moved, and has to be lifted from that too. A move within the folder lists nothing.

## The register
Each entry has a `number`, counting from 1 without gaps, the volume's `date`, and an `event`. Paths are as they were then, and a file's several paths are in byte order. A `note`, such as who gave approval, is the call's optional last argument.

| Event | Made when |
|-|-|
| `:sealed(id, paths, size, until)` | a file is sealed |
| `:linked(id, path)` | a sealed file gains a name |
| `:unlinked(id, path)` | a sealed file loses a spare name |
| `:moved(id, old_path, new_path)` | a sealed file or any folder is moved. A folder gets one entry, whatever is in it |
| `:extended(id, old_date, new_date)` | a retention date moves later, by any route |
| `:period_set(path, period)` | a folder's own period is set or cleared |
| `:held(hold, path, id)` | a hold is placed where it wasn't listed, even if it covered that from above |
| `:lifted(hold, path, id, note)` | a hold is lifted from one path, even its last |
| `:released(hold, note)` | a hold is released |
| `:disposed(id, paths, size, sealed_on, until, note)` | a file is disposed of |

A folder has no id. Nothing else makes an entry, including a hold that follows a move and a call that changes nothing. A call's own entry comes first, and then those for the records that it extended, in order of id.

`register` returns, in order, the entries that meet all that you give of these:
- `kind` is an event's, such as `:disposed`.
- `first_day` and `last_day` are inclusive.
- `id` is a file's, from `info`, and still works after its disposal.
- `path` matches entries that give it or a path below it. It has to be well formed, but needn't exist.
- `after`, a number, and `limit` choose a page.

## Limits
**Holds and dates**
- Any caller may release a hold or set the date, so your program must guard both. A date that's too far ahead makes records due early, and can't be taken back. One that's left behind shortens what's sealed that day.
- Narrowing a hold from / to /police frees what was moved out of /police while the hold was only on /.
- A seal or a hold protects a file and not its path, so a held file can be moved aside and its name reused. Unless it's sealed, that makes no entry.
- A period that's set too long can't be taken back from the files that it reached. It binds an append-only file that was only briefly under it.

**The register**
- Placing a hold where it had followed a move makes no entry. So `holds`, and not the register, says what's held.
- `register(:moved, …)` misses the moves of files that weren't sealed yet.
- Disposal wipes a record's bytes, but its names stay in the register for good, as do notes and the names of holds. A removed draft's name may linger in the image too.
- The register goes on growing on a full volume, by about 150 bytes an entry, so an image can be larger than its capacity.

**Space**
- A fiftieth of the volume, rounded down, is a reserve for `place_hold` and `retain_until`. `free_blocks` counts it. Any other call that would take a block and leave fewer free fails with `:no_space`.
- Once the reserve is used up, those two can fail as well, while disposing and lifting always have room. One hold on a folder takes far less than one on each of its files.

**Damage**
- Checksums catch accidental damage, but can't repair it. Someone who can edit an image can forge it, and someone who has an older one can mount that.
- `mount` refuses an image that's cut or lengthened, or whose first block fails its checksum. Other damage, to a block or its checksum, fails the calls that need that block as `:damaged`, and `verify` looks for it everywhere. Damage to an image's last four bytes fails only `verify`, until the volume is saved and mounted again.
- An image doesn't store its length. So a cut one can still mount, if a file's bytes were made to hold the first block's checksum just where the table of checksums would then begin. When that was tried, `verify` failed.
- `seal` refuses a damaged file, if it has no other reason to. `seal(path, accept_damage: true)` seals it anyway, which is the only way to dispose of a damaged append-only file. Its damaged bytes still can't be read.
- A call fails if its entry would go in a damaged block of the register or its indexes. That can stop all sealing, holding, lifting, releasing and disposing, though files can still be read and listed as due.
- A damaged free block is given up, along with the free blocks that were freed before it, which can be all of the free space and the reserve. The call that meets it uses other blocks, and `free_blocks` then stops counting the lost ones. If too few are left, it fails with `:no_space`. `verify` goes on reporting the damage.

**Older images**
- They still mount, and mean the same. One from before the register starts with none of its history, and one from before the reserve regains that as blocks are freed.
- Earlier versions didn't have a hold follow a move between two of its folders, or a move of one name while another stayed. Such a file is freed with its folder, so place the hold on the file to keep it.
- Don't go back to an older version. It may enter nothing in the register, or fail with `:damaged` on a `:lifted` entry.

## What's proved
The proofs are about one call at a time: what it decides from what it has just looked up, and what it asks to store. **Storing and looking up are only tested.** A rule that's marked "in full" is proved down to the disk's bytes, without that gap. These are the main rules, and `stet prove --list-claims` lists them all.

- **Failure.** A call that fails leaves every byte of the disk's blocks as it was (in full).
- **Bytes.** They're written only to a draft, or past the end of an append-only file, and only in the blocks that are listed for that file. Only a draft is truncated or renamed over.
- **Names.** No call takes a name that's in use, or puts a folder inside itself. A file is destroyed, or loses its last name, only if it's a draft, or is sealed and its date has passed.
- **Dates.** A file's stage, its retention date and the volume's date never go back, and a sealed file's size and day of sealing never change. A record is kept at least as long as the nearest period above each of its names, including one that a link, a move or a new period brings.
- **Holds.** The search for holds reports just those on the file and on the folders above its names. Nothing is written, truncated, removed or destroyed unless that found none. A spare name may go by an earlier search, if neither its file nor any folder has since been held, moved or linked. It's only tested that nothing else can bring a file under a hold.
- **Moving and lifting.** Each hold on a folder that a name leaves is listed on what was moved. Only `release_hold` and `lift_hold` take a hold off anything, and only the one that they're given. `lift_hold` takes it off just one file or folder, where it was listed.
- **Disposal lists.** A page has just the files in its range whose date in the expiry index has passed and on which no hold was found, provided that the index returns its rows in order and skips none. Making it never lists a folder, or reads a file's record or bytes.
- **The register.** No file is sealed, no retention date moves and no record is destroyed without an entry. Links, moves, removals, periods and holds get the entries in the table above, each with the next number and the volume's date. A reading has just the entries that were asked for, in order, and skips none that the indexes haven't ruled out.
- **Space.** Every call but `place_hold` and `retain_until` leaves `free_blocks` at the reserve or more, or else no lower than it was. Making an entry doesn't change it (both in full).
- **Damage.** No write past the first block gives a damaged one a new checksum, except to wipe it. Unless the caller accepts damage, a file is sealed only if all of its listed blocks pass their checks. A damaged free block's place is taken only by one that has never been used.

A call that's added later can write to the disk only by the routes that volume.stet lists, and a new public method has to prove the claims below `Volume` there. That doesn't stop code from replacing a whole volume with another, or from editing those lists.

## What's only tested
- **The store** is only tested. That includes that what's stored is found again, that the indexes agree, that an entry never changes or goes away, and that the count of free blocks is right. It also includes that no block has two uses, which is what keeps other writes out of a sealed file.
- **Answers** are only tested: where a path leads, what `read`, `info`, `list` and `holds` return, a disposal list's paths and order, and which id, kind and paths an event counts as giving.
- **Outcomes** are only tested: that fair calls succeed and take effect, which problem a refusal gives, that a move lists no needless hold, and that one call extends a record only once.
- **Images** are only tested: which ones `Volume.mount` accepts, what `verify` reports, that freed blocks are wiped, that damage is still known after saving, that older images mean the same, and that forged ones cause no panic.
- **Costs** are only tested, by counting the blocks that are read.

The tests compare made-up calls with a plain version of the volume (tests/model.tests), and audit the images that they leave (store/audit.tests). Offsets and arithmetic are checked at run time where they aren't proved, as is that a block has passed its checksum before it's read.

## Speed
The scripts in test/ gave these times on one core, for a million small records or entries.

| Step | Time |
|-|-|
| Create, seal or dispose of one record | 4 to 7 µs |
| List the 1,000 that are due, just after mounting | 3 ms |
| List 950,000 that are due | 2.5 s |
| Lengthen the period of all of them | 4 s |
| Read ten entries by number or by day | about 10 µs |
| Search all the entries by path | 0.2 s |

A disposal list's cost grows with the files that have expired, and hardly at all with the rest. Even a list of one may pass over every held file that has expired.

While the volume has any hold, writing to a file, or removing or replacing one of its names, searches above all of them. A run of removals shares one search, unless they're refused as held, or a hold, a move, a link or a mount comes between them. Renaming costs about the same however many names a file has.

## Working on the package
volume.stet has the public calls, and files/ checks and makes every change to a file. rules/ has the stages and periods, as pure functions. store/ has the disk, and the B+trees on it that hold the catalog and the register. tests/ has a file for each subject.

Check a change with `stet prove --thorough`, and then `stet test --thorough --scripts`.
