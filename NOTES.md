# Notes

## Open questions
None.

## Rules that must always hold
1. If my device is removed, it hears about it, whoever removed it and whatever the remover is called, however long it's offline, and however many other devices are listening.
2. My device hears about every recovery attempt while it's on the account, and for 30 days after it's removed.
3. An attempt's details go only to a device that was established at the attempt, and still is when it's told.
4. Marking a device as suspect demotes it and those that depend solely on its word, and no others.
5. A bare notice never contains contact details or an objection code.
6. A device can object only if it was recently removed and gives the code that it was sent, or by disputing an attempt whose details it may see.
7. What the broker has confirmed is never lost or rewritten, even by a crash.
8. Nothing that a thief puts on an attempt's line, or after a removal's `BY`, keeps my devices from hearing of it, or of the events sent after it.
9. A notice is always one line that's safe to print, and cleaned details are as private as any others.
10. No room is made in an account without the team's mark.
11. No recovery is granted within 72 hours of its attempt, or over a standing objection that got `OK`, even after a crash.
12. Only the team can end an objection. Nothing that a thief does releases a hold.
13. An attempt has at most one outcome, which never changes.
14. A grant's notice never gives any details but those of the attempt that was granted.
15. Every device that would hear of an attempt at the time of a grant hears of that grant, even if it may not see the details.
16. Once the clock is right again, what was saved under a right clock is judged at its true age.

Ages in these rules are counted from saved times, so they can be wrong for an event that was saved under a wrong clock. README.md says what the team should do then.

## Other rules
- An attempt or a removal that's taken with over 2,048 bytes is saved, told and answered at once, even if its line never ends.
- A `RECOVER` whose account's name doesn't end within the first 2,048 bytes gets `ERR long`, since part of a name could be another account's.
- A character that's split by the cut at 2,048 bytes becomes a `?` for each byte that was read.
- U+10FE80 to U+10FEFF, which can stand for bytes that aren't UTF-8, also become `?` in an attempt's details.
- A device's name is never used again in its account. To restore a removed device, add it under a new name.
- Suspicion is final, and a suspect can't be confirmed. To undo a mistake, add the device under a new name.
- A removed device can be confirmed or marked as suspect, but can't vouch or be vouched for.
- A removal's remover is recorded if it's a valid name, even if that device has been removed or was never added.
- A thief whom a stolen device vouched for is established after 7 days, even if that device is removed, unless the team marks one of them as suspect.
- What a suspect adds, vouches for or removes is still recorded, but its word counts for nothing.
- A device can't vouch for itself, or twice for the same device.
- If the clock is set back, an established device can become doubtful, a `gone` one can object again, and a `ready` attempt can wait again.
- A device has one connection at a time, and a new one resets the old one.
- An account's devices are served in turn, so a thief's can slow that account's others, but not the feed. A thief with many accounts can still slow the feed.
- An objection to the same notice is saved once, however often it's sent, and whether by `OBJECT` or `DISPUTE`. It isn't an event in the history.
- A dispute holds only its own attempt, since a later one may be the owner's.
- An objection only holds attempts up. It restores and demotes nothing, since its device may be the thief's.
- `OBJECT` or `DISPUTE` of a notice of a grant or a denial gets `ERR no_chance`, even if the notice is full.
- A device that was told of a grant or a denial can still read which it was once it's `gone`, but not the details.
- Nothing is ever deleted, including the contact details of old attempts.
