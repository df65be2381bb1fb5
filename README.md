# volume

A simulated file system for council records, as a Stet package. Files pass from draft to append-only to sealed, and inherit retention periods from their folders. Named holds freeze whole subtrees. What's due for disposal comes from a date-ordered index on the volume's own disk. A register keeps what has happened to each record, even after it's gone.

Add it to a program with `stet add PATH_TO_THIS_FOLDER council/volume`, and then:

```stet
import council/volume { Volume }
import time { Date }

fn main() {
  // 1,000 blocks of 4 KiB. The volume has no clock, so you tell it the date.
  var records = Volume.new(1000, Date { year: 2027, month: 1, day: 7 })
  records.make_folder("/minutes")
  records.set_period("/minutes", :years(7))
  records.create("/minutes/january", "Motion carried.")
  Console.print("kept until {records.seal("/minutes/january")}")  // 2034-01-07
  records.truncate("/minutes/january", 0) catch problem { Console.print("{problem}") }

  records.advance_to(Date { year: 2034, month: 1, day: 8 })
  for file in records.due() {
    records.dispose(file.id, note: "Resolution 34-12")
  }

  for entry in records.register(kind: :disposed) {
    :disposed(_, paths, _, _, _, note) = entry.event else continue
    Console.print("{entry.date}: disposed of {paths.join(", ")}, by {note else "no one named"}")
  }
}
```

demo/main.stet goes on to hard links, holds and images. Build it with `stet build demo/main.stet`.

## Calls
| For | Call |
|-|-|
| The volume | `Volume.new`, `today`, `advance_to`, `free_blocks`, `blocks_read` |
| Saving it | `image` returns it as bytes, `Volume.mount` opens those, and `verify` checks every block |
| Names | `make_folder`, `list`, `link`, `rename`, `remove` |
| Bytes | `create`, `read`, `write`, `append`, `truncate`, `info` |
| Stages | `make_append_only`, `seal` |
| Retention | `set_period` (in `:days`, `:months` or `:years`, or `:permanent`), `period`, `retain_until` |
| Holds | `place_hold`, `lift_hold` (from one path), `release_hold` (from all), `holds` |
| Disposal | `due`, whole or a page at a time, and `dispose` |
| The register | `register`. `dispose`, `lift_hold` and `release_hold` take an optional note for it, such as who approved them |

volume.stet describes each. A call that's refused fails with a `Problem`, such as `:sealed` or `:held`, and changes nothing.

| May it be | Draft | Append-only | Sealed | Under a hold |
|-|-|-|-|-|
| added to at its end | yes | yes | no | no |
| overwritten, truncated or renamed over | yes | no | no | no |
| moved, or given another name | yes | yes | yes | yes, and it stays held |
| relieved of one of several names | yes | yes | yes | no |
| destroyed | by `remove` | no | by `dispose`, after its date | no |

The disk is in memory, so nothing lasts until you save its image, as with `io.save`. Checksums catch accidental damage, but can't repair it, and they aren't signatures: someone who can edit the saved image can forge it, and someone who has an older one can mount that.

An image ends with a checksum for each block, and four bytes that check those. `mount` refuses one that's cut short or lengthened, or whose first block fails its checksum. Damage to any other block's checksum costs just what damage to that block does. Damage to the last four bytes costs nothing, though `verify` reports it until the volume is saved and mounted again.

`seal` refuses a file with any damaged block as `:damaged`, if it has no other reason to. `seal(path, accept_damage: true)` seals it all the same, which is the only way to dispose of a damaged append-only file. Its damaged bytes still can't be read.

## Narrowing a hold
`records.lift_hold("suit", "/parks", note: "Order 27-3")` takes a hold off one path that `holds` lists for it. For a file, any of its names will do, and all of them leave the list. Any other path that exists is refused as `:no_such_hold`, even if the hold covers it from above. The hold stays on its other paths, including those above and below, and ends with its last. Lifting works however full the volume is.

**A hold follows whatever is moved out from under a folder that it's on,** even into another folder that it's on. So if "suit" is on /parks and /police, a record that's moved from /police to /parks is listed too, and lifting the hold from /parks doesn't free it. Lift it from the record as well. The same goes when one of a file's names is moved out and others stay. A move within the folder lists nothing.

## The register
Each entry has a `number`, counting from 1 without gaps, the volume's `date`, and one of these as its `event`. Paths are as they were at that moment, and a file's several paths are in byte order.

| Event | Made when |
|-|-|
| `:sealed(id, paths, size, until)` | a file is sealed |
| `:linked(id, path)` | a sealed file gains a name |
| `:unlinked(id, path)` | a sealed file loses a spare name |
| `:moved(id, old_path, new_path)` | a sealed file or any folder is moved. A folder has no id, and gets one entry whatever is in it |
| `:extended(id, old_date, new_date)` | a sealed file's retention date moves later, by any route |
| `:period_set(path, period)` | a folder's own period is set or cleared |
| `:held(hold, path, id)` | a hold is placed. A folder has no id |
| `:lifted(hold, path, id, note)` | a hold is lifted from one path, even its last. A folder has no id |
| `:released(hold, note)` | a hold is released |
| `:disposed(id, paths, size, sealed_on, until, note)` | a file is disposed of |

Nothing else makes an entry. Nor does a hold following a move, or a call that changes nothing. Where a link, a move or a period extends records, its own entry comes first, then one for each record whose date moved, in order of id.

`register` returns the entries in order of number. It takes any of these, and gives those that meet them all:
- `kind`, such as `:disposed`.
- `first_day` and `last_day`, which are inclusive.
- `id`, a file's, even after its disposal.
- `path`, which matches entries that give it or a path below it. It needn't exist now, but has to be well formed.
- `after`, a number to start after, and `limit`, for paging.

**A disposed record's names stay in the register for good,** as do notes and the names of holds. It holds no file's bytes.

## Limits
- **The register counts against neither the capacity nor the reserve,** so it goes on growing on a full volume, and an image can be larger than its capacity. An entry with a short path takes about 150 bytes.
- **Damage to the register costs a block at a time.** A reading fails with `:damaged` if it needs an entry in a damaged block, or a damaged page of the register's indexes. A call fails in the same way, and changes nothing, if its entry would go in one. So if the block with the newest entries is damaged, nothing more can be sealed, held, lifted, released or disposed of, though files can still be read and listed as due.
- **An older image starts with an empty register.** Don't go back to an older version of this package after that. It knows nothing of the register, so it would enter nothing. One that has the register but no lifting fails with `:damaged` when it reads a `:lifted` entry.
- **Versions before lifting didn't list what was moved between two folders of one hold.** What they moved is held only by the folder that it's in now, and is freed with that. `register(:moved, path: …)` shows the records and folders that were moved there.
- **Moves in older images stay as they were saved.** Earlier versions didn't list a file when one of its names was moved out of a held folder and another stayed. Such a file is held only through the name that stayed, and is freed with that. Place the hold on the file to keep it.
- **A fiftieth of the volume, rounded down, is a reserve** for `place_hold` and `retain_until`. Any other call that would take a block and leave fewer free than that fails with `:no_space`. `free_blocks` counts the reserve too. An older image that's fuller still mounts, and regains its reserve as blocks are freed.
- **Once the reserve is used up, those two calls can fail with `:no_space` too,** while disposal still works. A hold with a long name on each of many files can use it up, and one hold on their folder takes far less. A volume of under 50 blocks has no reserve.
- **A damaged free block is given up, with the free blocks that could be found only through it.** Those are the ones that were freed before it and haven't been used again, so on a volume that was once full, they can be all of its free space, the reserve included. The call that meets it carries on with other blocks, and `free_blocks` then stops counting the lost ones. If too few are left, the call fails with `:no_space` and changes nothing, so they're still counted. The damaged bytes stay in the image, and `verify` goes on reporting them.
- **Any caller may release a hold or set the date,** so the importing program must guard both. A date that's set too far ahead makes records due early, and can't be taken back. One that's left behind shortens what's sealed that day.
- **A record is known by its id,** which `info` gives. A seal protects a file and not its path, so that a clerk can move a misfiled record and use its name again.
- **Disposal wipes a record's bytes, but not its names,** which are in the register. A removed draft's name may linger in the image too, as a key that divides an index's pages.

## What's proved
The proofs are about one call at a time: what it decides from what it has just looked up, and what it asks to store. **Storing and looking up are only tested.** So it isn't proved that a seal, a hold, an entry or the volume's date is stored as asked and found again, or that a path leads to the right file. A rule that's marked "in full" is proved down to the disk's bytes, without that gap.

**Alteration**
- Bytes are written only to a draft, or past the end of an append-only file. Only a draft is truncated or renamed over.
- A write's bytes go only in the blocks that are listed for that file, and none goes before its offset. Cutting a file frees only its own blocks past the cut, apart from pages of an index. Growing one only adds newly allocated blocks at its end.
- No call takes a name that's in use, unless it has first removed that name under these rules. A name that's removed belongs to the file that was checked.
- A file is destroyed, or loses its last name, only if it's a draft, or is sealed and its date has passed.
- A call that fails leaves every byte of the disk's blocks as it was (in full).
- No call overwrites the mark that `mount` knows a volume by, even in a forged image (in full).

**Dates**
- A file's stage never goes back, a sealed file's size and day of sealing never change, and its retention date only moves later.
- The volume's date is never set back.
- A new file gets the next id in a count that doesn't wrap round.
- If `seal`, `make_append_only` or `retain_until` succeeds, it has asked to store its change.
- Sealing stamps a file with the volume's date, and keeps it at least as long, by the calendar, as the nearest period above each of the file's names. No call but `seal` seals a file.
- When a link, a move or a new period brings a file under a different period, at any depth, the file is kept for at least that period, unless it's a draft.
- A file's stage, size and dates decode to what was encoded. A new retention date takes the old one's place in the expiry index, whose keys sort by date.

**Holds**
- The search for a file's holds takes in the file itself, and every folder above each of its names. It reports every hold that's listed on those, and no other. It's skipped if the index says that there are no holds at all.
- Nothing is written, truncated, removed or destroyed if a hold was found on it.
- A spare name is removed without a new search only if an earlier one found no hold on its file, and since then neither that file nor any folder has been held, moved or linked. That nothing else can bring a file under a hold rests on the store, which is only tested. Destroying a file always takes a new search.
- When any call moves a name, each hold that's found on a folder that the name leaves is listed on the file or folder itself, whatever its other names. It's only tested that a move lists no other hold.
- A folder that's moved gives up its old name first, and isn't put inside itself.
- Only `release_hold` and `lift_hold` take a hold off anything, and only the one that they're given. `lift_hold` takes it off just one file or folder, the one that the path led to, and succeeds only if the hold was listed there.

**The reserve**
- Every call but `place_hold` and `retain_until` leaves `free_blocks` at a fiftieth of the volume or more, or else no lower than it was (in full). It's only tested that the count is right, that those two can use the reserve, and that the others are refused just when they should be.

**Damage**
- No write starts on a block that fails its checksum, which would give the damaged bytes a new one. That leaves out the header, and wiping a block as it's freed.
- The check of a block fails if it's damaged, and leaves it known as damaged. The check of the whole disk fails just when some block is, or the table of checksums is known as broken. It's only tested that `verify` makes that check, and when the table counts as broken.
- The disk opens an image just when its size is one that its first block allows, and that block is a volume's and passes its checksum (in full). It's only tested that `mount` goes by that alone, and that this refuses an image that has lost or gained whole blocks.
- Unless the caller accepts damage, a file is sealed only if every block that's listed for it has passed its check.
- When the next free block is damaged, the allocator gives out one that has never been used, and fails with `:no_space` just when there's none.

**Disposal lists**
- A list has only files whose date in the index is before the volume's own, and on which no hold was found.
- It has every such file, apart from those before or after the page that was asked for. That takes for granted that the index returns its rows in order and skips none.
- Making it reads only the date, the expiry index, and files' holds and paths. It never lists a folder, or reads a file's record or bytes.

**The register**
- No record is destroyed until an entry has been made with its id, size and dates. No file is sealed, and no retention date moves, without an entry that says so.
- Sealing, disposing, lifting or releasing a hold and removing a sealed file's spare name each make just one entry, with the paths that were given or found and the caller's note. So does placing a hold, unless it was listed there already.
- A link or a move gets one entry of its own if it's of a folder or of a file that was found to be sealed, and otherwise none. So does a period, if it differs from the folder's own. Any other entry that these calls or `retain_until` make is for a date that they moved later, and those come afterward, in order of id.
- No other call makes an entry, and one that fails leaves none.
- An entry takes the next number and the volume's date, is stored under no other number, and decodes to what was encoded.
- Making an entry leaves `free_blocks` as it was (in full).
- A reading has just the entries that meet what was asked, in order and within its page. It skips none that the indexes of days and ids haven't ruled out, so it fails if one of those can't be read. Which id, kind and paths an event counts as giving is only tested.

**Calls that are added later** can write a block or change an index only by the routes that volume.stet lists, or `stet prove` fails. Each new public method of `Volume` also has to prove the rules on names, that it changes nothing if it fails, that it leaves the reserve alone, that it mounts no image, that holds follow what it moves, that it keeps no search that it has put out of date, and that it destroys, seals or extends no record without an entry. That doesn't stop code from replacing a whole volume with another that it's given, or stop an edit to the lists themselves.

## What's only tested
- **The store:** the B+trees, the catalog's lookups and its other rows, and the allocator. So it's only tested that no block has two uses, which is what keeps a write to a draft or an index out of a sealed file. So is that the indexes agree with each other, and that their changes leave the header's date and count of ids alone.
- **Answers:** which file or folder a path leads to, what `read`, `info`, `list` and `holds` return, the paths and the order of a disposal list, that fair calls succeed, such as lifting a hold on a full volume, which problem a refused lifting or sealing gets, and that a write or a move that succeeds has been made.
- **The register's store:** that an entry is stored whole, that it never changes or goes away, and that the indexes of days and ids are right. So is that a record with two names in one folder is extended only once.
- **Cost:** that a disposal list reads few blocks, as do making an entry, one id's history, a page of the register, and renaming or removing one of many names.
- **Images:** checksums, that freeing a block wipes it, that damage is still known after saving and mounting, that a damaged checksum costs what a damaged block does, that images which earlier versions saved still mean the same, that the register leaves the rest of an image as the version before laid it out, and that damaged or forged ones cause no panic, with changed bytes or with indexes of any shape.

Made-up calls are compared with a plain version of the whole volume (tests/model.tests), on full disks, across mounts and with damaged free blocks too, and store/audit.tests checks the images that they leave. Those volumes are small, so other tests have hundreds of nested folders, of names for one file, and of holds and held files.

Offsets and arithmetic are checked at run time where they aren't proved, as is that a block has been checked against its checksum before it's read.

## Layout and speed
store/ has the disk, and eight B+trees on it, which store/catalog.stet lists. store/register.stet has three more, in blocks that are extra to the capacity, and search.stet chooses among its entries. rules/ has the stages and periods, as pure functions. files.stet checks and makes every change to a file.

A disposal list reads the expired end of the index, and the names above each file there. So its cost grows with the files that have expired, held or not, and hardly at all with the rest. Changing a folder's period, or moving it under another, visits the files that inherit from it.

test/large.stet, with the argument 1000, gave these times on one core for a million small records:

| Step | Time |
|-|-|
| Create, seal or dispose of one record | 4 to 7 µs |
| List the 1,000 that are due, just after mounting | 3 ms |
| List 950,000 that are due | 2.5 s |
| Lengthen the period of all of them | 4 s |
| Write or read a file of 1 GB | under 1 s |

Renaming one name costs about the same however many the file has, held or not. While the volume has any hold, removing one searches above all of the file's names, as do writing to it and renaming over it. A removal that finds no hold is remembered, so the next are quick. That lasts until the file or any folder is held or moved, the file is linked, or the volume is mounted again. So a run of removals is slow if each follows one of those, or is refused as held. test/many_names.stet renames 20,000 names in 0.07 s, and removes them in 0.05 s.

A reading of the register takes about three block reads for each entry that it looks at, and twice that by id. Only a search by kind or path looks at entries that it doesn't return. test/long_register.stet, with the argument 500, gave these times for a million entries:

| Step | Time |
|-|-|
| Mount | under 1 ms |
| Make an entry, or read ten by number or by day | about 10 µs |
| Search them all by path, or read them all | 0.2 s |
