# Reviews

## 2027-01-08, at 69cf40b
**No bug found.** I read all of the code, and tried these on the built broker:
- Dates from the year 0 to 9999, a leap second, huge and malformed numbers, odd bytes in details, lines cut short, and lines around 2,048 bytes with each ending sent in pieces.
- Strangers, a second broker on the same data through a link, and 300 races of a dispute with two rulings.
- 25 kills and shutdowns while four feeds wrote and four devices disputed: about 210,000 attempts and 110,000 objections. Nothing confirmed was lost, and no notice was skipped or repeated.
- Each data file halved, emptied and deleted. The broker either exited with code 4, or still had the notices and the hold that I checked.
- 999 devices on a full listener, and 128 MB of memory with 390,000 attempts, or 10,000 on an account of 1,000 devices. Attempts failed only with 500,000 accounts, far past README.md's advice.

I didn't try a jumping clock or a full disk.

### Gaps for the owner to decide
Each follows from README.md, NOTES.md or a ticket, but could hurt a user. I saw each, and the worst come first. `ann` is as in TICKET.md's cases, where event 4 is a four-day-old attempt.

1. **A line feed in an attempt's details can hand the account over.** The laptop disputed 4. An attempt with the origin `Lisbon\nLIFT ann 1\nGRANT ann 4` then got three `OK`s, and 4 was granted. Only the feed's own care prevents that.
2. **A grant's notice can name something other than where the account went.** The contact is just the first word, and README.md doesn't ask the feed to keep spaces out of it. With the contact `ann@example.org evil@x.com`, the phone was sent `granted 5 to ann@example.org`. With an empty contact and the origin `Lisbon`, it was sent `granted 6 to Lisbon`.
3. **A thief who waits 30 days meets no objection.** A device that the phone vouched for removed the phone and the laptop 40 days ago. Its attempt got `OK 6 thief=full`, and was granted. The phone, back online, got only `removal bare`, and had no code to object with.
4. **Marking a stolen first device silences the owner's others.** After `SUSPECT ann phone`, the laptop's `DISPUTE 4` got `ERR no_chance`, and `GRANT ann 4` was taken. The team has to `CONFIRM` the laptop as well.
5. **A device that joins after an attempt can't dispute it, or learn where it went,** even once it's confirmed. It got `ERR no_chance`, and then a bare `granted 4`. TICKET.md gives it the contact, so this is NOTES.md's open question.
6. **A thief can get round a dispute by asking again.** With 4 held by the laptop's dispute, a second attempt with the same contact was granted after its 72 hours. The ticket settles this, but the owner has to dispute every repeat.
7. **A backdated attempt leaves no time to object.** A `RECOVER` dated four days ago was granted at once, so the listening phone got both notices together. A feed that replays a backlog with its dates would do this.
8. **`OK` doesn't tell a device that its objection holds anything.** `DISPUTE 4` got `OK` after the grant, and also after its dispute was lifted, while the attempt stayed `ready`.
9. **A removal is refused if its remover's name is malformed.** `REMOVE ann phone BY Thief` got `ERR bad`, and the phone heard nothing. If thieves choose their devices' names, the feed has to clean them or leave `BY` out.
10. **A thief can delay the owner's notices.** With 8,000 attempts waiting, and 999 of the account's devices sending `DISPUTE` without pause, the phone took 97 s to reach the notice of its removal. It took 0.2 s without them. In a flood of silent connections, 11 of 20 devices whose first line came 50 ms late got `ERR busy`.
