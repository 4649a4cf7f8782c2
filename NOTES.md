# Notes

## Rules that must always hold
1. If my device is removed, it hears about it, whoever removed it and whatever the remover is called, however long it's offline, and however many other devices are listening.
2. My device hears about every recovery attempt and every grant while it's on the account, and for 30 days after it's removed, even if it may not see the details.
3. An attempt's details, however they were cleaned, go only to a device that was established at the attempt, and still is when it's told. A grant's notice never gives another attempt's details, and a bare notice never contains contact details or an objection code.
4. Marking a device as suspect demotes it and those that depend solely on its word, and no others.
5. A device can object only if it was recently removed and gives the code that it was sent, or by disputing an attempt whose details it may see.
6. No recovery is granted within 72 hours of its attempt, or over a standing objection that got `OK`, even after a crash. Only the team can end an objection, so nothing that a thief does releases a hold.
7. What the broker has confirmed is never lost or rewritten, even by a crash. An attempt has at most one outcome, which never changes.
8. Nothing that a thief puts on an attempt's line, or after a removal's `BY`, keeps my devices from hearing of it, or of the events sent after it. A notice is always one line that's safe to print.
9. No room is made in an account without the team's mark.
10. Once the clock is right again, what was saved under a right clock is judged at its true age.

Ages in these rules are counted from saved times, so they can be wrong for an event that was saved under a wrong clock. README.md says what the team should do then.

## Other rules
Devices:
- A device's name is never used again in its account. To restore a removed device, add it under a new name.
- Suspicion is final, and a suspect can't be confirmed. To undo a mistake, add the device under a new name.
- What a suspect adds, vouches for or removes is still recorded, but its word counts for nothing.
- A device can't vouch for itself, or twice for the same device.
- A removed device can be confirmed or marked as suspect, but can't vouch or be vouched for.
- A removal's remover is recorded if it's a valid name, even if that device has been removed or was never added.

Objections:
- An objection isn't an event in the history, and only holds attempts up. It restores and demotes nothing, since its device may be the thief's.

Long and odd lines:
- An attempt or a removal that's taken with over 2,048 bytes is saved, told and answered at once, even if its line never ends.
- A `RECOVER` whose account's name doesn't end within the first 2,048 bytes gets `ERR long`, since part of a name could be another account's.
- In an attempt's details, a character that's split by the cut at 2,048 bytes becomes a `?` for each byte that was read. U+10FE80 to U+10FEFF, which can stand for bytes that aren't UTF-8, also become `?`.

Connections and data:
- A device has one connection at a time, and a new one resets the old one.
- An account's devices are served in turn, so a thief's can slow that account's others, but not the feed. A thief with many accounts can still slow the feed.
- Nothing is ever deleted, including the contact details of old attempts.
