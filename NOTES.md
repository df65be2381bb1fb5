# Notes

## Open questions about the spec
- **Does a hold forbid a move, or follow it?** The spec says both that holds "freeze whole subtrees" and that moving "never sheds a hold". Here the move is allowed, and the hold goes with what was moved.
- **When does a period start?** Here, on the day of sealing. An append-only file has no date yet, and can't be disposed of.
- **Which folder's period counts?** Here, the nearest one above a name that has a period, even if a higher folder's is longer. A record keeps the longest that any of its names has had.
- **Who may release a hold, or say what day it is?** The spec has no users, so any caller may. A date that's set too far ahead makes records due early, and can't be taken back.

## Rules that must always hold
1. Sealed bytes never change, by any route or through any name. An append-only file only grows at its end.
2. A retention date only moves later, and is never sooner than the schedule of the record's folders says.
3. A file is offered for disposal, or disposed of, only when its date has passed and no hold covers any of its names. Every such file is offered.
4. Nothing under a hold is changed or removed, and moving it never sheds the hold.
5. A disposal list comes from the expiry index, and never needs a scan of the whole volume.
6. A call that's refused, or that runs out of space, changes nothing.

## Other rules
- A file is kept through the whole of its retention date, and is due from the next day.
- A draft can be sealed directly. Sealing is refused if the file has inherited no period, or is sealed already.
- A record gains a longer period when it's linked or moved under one, or its folder's is changed. The new date still counts from the day of sealing. A draft isn't bound by where it has been.
- A period of months or years that lands on a day the month lacks ends on that month's last day. One that runs past 9999-12-31 is permanent.
- A sealed file stays sealed after its date, until it's disposed of. Disposal removes all of its names and wipes its blocks, though a name may linger inside an index.
- A seal protects the file and not its path. A record can be moved, and another file can then take its old name.
- A held folder still takes in new, linked and moved files, which are frozen at once. A held file can still be sealed, or kept longer.
- A hold that has followed a move stays there until the whole hold is released.
- A path is absolute, and names are compared byte for byte. A name, or a hold's name, has 1 to 255 bytes and no zero byte, so that it fits in an index's key. There are no symbolic links.
- `create` and `link` never replace anything, and `rename` never replaces a folder or puts one in a file's place.
- Removing, disposing and releasing a hold work on a full volume. Any other change, even placing a hold, may fail with `:no_space`.
- Each file that isn't empty takes at least one block, and a gap in a file takes blocks too.
- An image that an earlier version of the package saved still mounts, and means the same.
