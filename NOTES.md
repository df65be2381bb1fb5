# Notes

## Open questions about the spec
- **Does a hold forbid a move, or follow it?** The spec says both that holds "freeze whole subtrees" and that moving "never sheds a hold". Here the move is allowed, and the hold goes with what was moved.
- **When does a period start?** Here, on the day of sealing. An append-only file has no date yet, and can't be disposed of.
- **Which folder's period counts?** Here, the nearest one above a name that has a period, even if a higher folder's is longer. A record keeps the longest that any of its names has had.
- **Who may release a hold, or say what day it is?** The spec has no users, so any caller may. A date that's set too far ahead makes records due early, and can't be taken back.

## Rules that must always hold
1. Sealed bytes never change, by any route or through any name. An append-only file only grows at its end.
2. A retention date only moves later, and is never sooner than the schedule of the record's folders says.
3. A file is offered for disposal, or disposed of, only when its date has passed and no hold covers any of its names. Every such file is offered.
4. Nothing under a hold is changed or removed, and moving it never sheds the hold.
5. A disposal list comes from the expiry index, and never needs a scan of the whole volume.
6. A call that's refused, or that runs out of space, changes nothing.
