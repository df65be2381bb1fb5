# Notes

## Open questions about the spec
None.

## Rules that must always hold
1. Sealed bytes never change, by any route or through any name. An append-only file only grows at its end.
2. A retention date only moves later, and is never sooner than the schedule of the record's folders says.
3. A file is offered for disposal, or disposed of, only when its date has passed and no hold covers any of its names. Every such file is offered.
4. A disposal list comes from the expiry index, and never needs a scan of the whole volume.
5. Nothing under a hold is changed or removed, and moving it never sheds the hold. What's moved out from under a folder that a hold is listed on, by any of its names, stays held until that hold is lifted from what was moved, or released.
6. Lifting a hold from one file or folder takes nothing else off the list of holds.
7. A call that's refused, or that runs out of space, changes nothing and makes no entry.
8. Nothing but `place_hold` or `retain_until` ever takes a block from the reserve.
9. Each thing that the register lists has exactly one entry each time it happens, and a lifting's is never a release. No record is ever destroyed without its entry.
10. An entry, once made, never changes or goes away. A reading that needs a damaged one fails, and never alters or skips it.
11. The register holds no file's bytes, and counts against neither the capacity nor the reserve.
12. A file's damaged bytes are never served as sound, whatever is called afterward, and aren't sealed unless the caller accepts the damage.
13. Getting past damage never gives out a block that's in use.
14. One flipped bit stops an image from mounting only if it's in the first block or that block's checksum. Verifying reports any other.

## Other rules
**Names**
- A path is absolute, and names are compared byte for byte. A name, or a hold's name, has 1 to 255 bytes and no zero byte, so that it fits in an index's key. There are no symbolic links.
- `create` and `link` never replace anything, and `rename` never replaces a folder or puts one in a file's place.

**Sealing and periods**
- The nearest folder's period counts even if a higher folder's is longer. A record keeps the longest that any of its names has had.
- A record gains a longer period when it's linked or moved under one, or its folder's is changed. The new date still counts from the day of sealing. A draft isn't bound by where it has been.
- A period of months or years that lands on a day the month lacks ends on that month's last day. One that runs past 9999-12-31 is permanent.
- A draft can be sealed directly. Sealing is refused if the file has inherited no period, or is sealed already.
- A sealed file stays sealed after its date, until it's disposed of. Disposal removes all of its names.

**Holds**
- A held folder still takes in new, linked and moved files, which are frozen at once.
- A held file can still be made append-only, sealed, or kept longer.
- A lifting's path is checked before its hold. A name that no hold could have is then `:no_such_hold`, like any other that isn't listed there.

**Space and images**
- Each file that isn't empty takes at least one block, and a gap in a file takes blocks too.
- Removing and releasing a hold work however full the volume is, as does any call that takes no block.
- A call that both takes and frees blocks, as a move can, is judged by how many it leaves free. A move may not use the reserve even to bring its holds along.
- A block is damaged if it fails its checksum. Where the checksums pass but the chain of free blocks makes no sense, as in a forged image, a call that needs a block fails with `:damaged`.

**The register**
- A sealing's entry doesn't say whether damage was accepted.
- A period is entered if it differs from the folder's own, as it's written. So 12 months in place of a year is entered, as is a folder's own copy of the period that it inherited.
- Removing an empty folder isn't entered, even if it had a period. Nor is replacing a draft, though the move of a sealed file that replaces it is.
- A note is any text, of any length. An empty one is kept, and isn't the same as none.
- The path / matches every entry that gives a path. A file's id matches only the entries that give it, so not a hold on its folder, a move of its folder or a release.
- A reading whose first day is after its last, or whose limit is 0, is empty.
- Mounting, making an entry, one id's history, and a page chosen by number or days never read the whole register.
