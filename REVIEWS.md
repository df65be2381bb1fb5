# Reviews

## 2027-01-07, at d524754
One bug found.

### Bug: moving one of a record's two names sheds a hold
On a new volume of 1,000 blocks, on 2027-01-07:

1. Give / one day, and make /police, /parks and /police/old.
2. Create and seal /police/b, and link it as /police/old/b.
3. Place "suit" on /police, and advance to 2027-01-09.
4. Rename /police/b to /parks/b.
5. Rename /police/old to /old.
6. Lift "suit" from /old.

**The right answer:** nothing is due, and disposing of the record is refused as `:held`. /parks/b was moved out of /police under "suit", which no one has lifted from /police or from the record. SPEC.md says "Moving a file never sheds a hold", as does rule 4 of NOTES.md. The program gives this answer if step 4 is left out, or comes after step 5, so it's the file's move that loses the hold.

**What it did:** `holds` still lists "suit" on /police, but `info("/parks/b")` gives no hold, `due` offers the record, and `dispose` destroys it.

A related case is to lift "suit" from /police just after step 4. The record is then due, though without the link it stays held. tests/holds.tests expects that no hold follows such a move, so the owner may have wanted that one.

### What I tried, and found right
All of it went through a caller that isn't committed.
- A million random calls, against a model of my own, on 40 volumes of 1,100 to 3,100 files and folders. They had long and non-ASCII names, dates in the years 1, 1969, 2027 and 9990, remounts, paged disposal lists and every filter of the register. The model took the program's rule for when a hold follows a move, so it couldn't have found the bug.
- A flipped bit at each of two places in every block of a 59-block image, and images that were empty, cut short or doubled. Each answer was right or refused.
- Malformed paths and hold names in a lifting, offsets of 2^56, sealing on 9999-12-31, and a note of 50 MB.
- Moving 200,000 records between two folders of one hold (1 s), and lifting it from each (0.3 s).
- README.md's example, in a new project.

### Gaps for the owner to decide
I saw each of these. They follow from what README.md or NOTES.md says, but could hurt a user.
- **README.md's way to find older moves misses some.** With the version before lifting, and "suit" on /police and /parks, move an append-only file from /police to /parks, and then seal it. Lifting /parks now makes it due, and `register(:moved, path: "/parks")` doesn't show it, since it wasn't sealed when it moved.
- **Narrowing a hold frees what was moved inside it.** With "suit" on /, move /police/b to /parks/b. Place "suit" on /police, and lift it from /. The record is due.
- **A held file can be swapped.** Move it aside, and create another under its name. If it was append-only, the register shows nothing of that.
- **A mistyped date is final.** After advancing to 2207 in place of 2027, a record kept until 2034 was disposed of, and the date couldn't be put back.
- **A hold can be refused while disposal works.** On a full volume of 49 blocks, the 16th hold with a 255-byte name got `:no_space`, and its record was then disposed of.
- **One flipped bit in a free block can cost nearly all the space.** With `free_blocks` at 981 of 1,000, a file of 10 blocks got `:no_space`.
- **Mounting an older image undoes a later hold,** with no warning.
- **A list of one passes over every held file that has expired.** With 200,000 of them, it took 0.1 s under one hold, and 6 s under 1,000.
- **Two that the last ticket accepts are still there.** One flipped bit in the register's newest block stops holds, liftings and disposals, as does one in the root of its entries or of its days. And the version before the register disposes of records in a new image without entering them.

## 2027-01-07, at c8e0c28
A second review of the same code, which looked where the first didn't. One more bug found. The bug and the gaps above are still open.

### Bug: an unrelated hold makes renaming or removing a record's many names take minutes
One notice is filed under each of a city's parcels. On a new volume of 100,000 blocks:

1. Give / seven years, make /parcels and /police, and create and seal /notice.
2. Place "suit" on /police, which is empty.
3. For each N from 0 to 19,999, make /parcels/N, and link /notice as /parcels/N/notice.
4. Rename each of those to /parcels/N/rezoning.
5. Remove each of those.

**The right answer:** steps 4 and 5 take seconds at most. The hold covers none of these names, and without step 2 they take 0.1 s and 0.05 s. README.md and NOTES.md give no limit on a file's names, and no such cost.

**What it did:** step 4 took 328 s and 7.2 billion block reads, against 1.3 million without the hold. Step 5 took 79 s. The results were right. Twice the names take four times as long: step 4 took 0.6 s for 1,000, 2.4 s for 2,000 and 10 s for 4,000.

### What I tried, and found right
All of it went through callers that aren't committed.
- Working on after damage. I flipped a bit in each of 1,990 blocks in turn, and made 1,000 random calls with a remount. Each call and each final answer matched an undamaged copy's, or failed as `:damaged`.
- Three million random calls on volumes of every size from 16 to 315 blocks, beside a roomy one. None misused the reserve, no removal, disposal, lifting or release was refused for space, and emptying a volume gave back every block.
- 60 images that three earlier versions saved after random calls. Each had the same files, holds and disposal list, took more calls, and had all its holds lifted with one entry each.
- A record of 4.4 GB, saved, mounted, read, disposed of and wiped, and an image kept as a file in a volume.
- Every Unicode character that's allowed alone as a file's name, as that, a hold's name and a note.
- Made-up ids and folders' ids, reaching the disk or the catalog from an importing program, and that program's own tests and release.

### Gaps for the owner to decide
I saw each of these. None goes against what the owner has asked for, but each could hurt a user.
- **A refused lifting says that the hold doesn't exist.** With "suit" on /parks, lifting it from /parks/a is rightly `:no_such_hold`. But that prints as "there's no hold of that name", though there is one, and it covers that record.
- **One flipped bit in the table of checksums loses the whole volume.** `mount` refused a flip in each of the table's 56 bytes, though every block was sound. Damage to a file's block costs only that file.
- **A damaged file can be sealed, with no warning.** With one bit flipped in an append-only file, `seal` succeeds, and `read` fails as `:damaged`. A clerk could take the seal as a sign that the original can go.
- **A hold that a clerk places can be missing from the register.** With "suit" on /police, move the draft /police/d to /d, place "suit" on /d, and lift it from /police. /d is still held, but its id and its path give no entry, so to an auditor the hold has ended.
- **A wrong period is final.** Giving / 70 years, and at once seven, left its record kept until 2097. And an append-only file that was moved into a permanent folder and straight back was later sealed until 9999-12-31, with no entry to say why.
- **A date that's left behind shortens retention.** A record sealed for a year while the volume said 2027-01-07 was due as soon as the date was brought up to 2028-02-01.
