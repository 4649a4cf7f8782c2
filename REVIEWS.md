# Reviews

## 2027-01-08, at 69cf40b
**No bug found.** I read all of the code, and tried these on the built broker:
- Dates from the year 0 to 9999, a leap second, huge and malformed numbers, odd bytes in details, lines cut short, and lines around 2,048 bytes with each ending sent in pieces.
- Strangers, a second broker on the same data through a link, and 300 races of a dispute with two rulings.
- 25 kills and shutdowns while four feeds wrote and four devices disputed: about 210,000 attempts and 110,000 objections. Nothing confirmed was lost, and no notice was skipped or repeated.
- Each data file halved, emptied and deleted. The broker either exited with code 4, or still had the notices and the hold that I checked.
- 999 devices on a full listener, and 128 MB of memory with 390,000 attempts, or 10,000 on an account of 1,000 devices. Attempts failed only with 500,000 accounts, far past README.md's advice.

I didn't try a jumping clock or a full disk.

### Gaps for the owner to decide
Each follows from README.md, NOTES.md or a ticket, but could hurt a user. I saw each, and the worst come first. `ann` is as in TICKET.md's cases, where event 4 is a four-day-old attempt.

1. **A line feed in an attempt's details can hand the account over.** The laptop disputed 4. An attempt with the origin `Lisbon\nLIFT ann 1\nGRANT ann 4` then got three `OK`s, and 4 was granted. Only the feed's own care prevents that.
2. **A grant's notice can name something other than where the account went.** The contact is just the first word, and README.md doesn't ask the feed to keep spaces out of it. With the contact `ann@example.org evil@x.com`, the phone was sent `granted 5 to ann@example.org`. With an empty contact and the origin `Lisbon`, it was sent `granted 6 to Lisbon`.
3. **A thief who waits 30 days meets no objection.** A device that the phone vouched for removed the phone and the laptop 40 days ago. Its attempt got `OK 6 thief=full`, and was granted. The phone, back online, got only `removal bare`, and had no code to object with.
4. **Marking a stolen first device silences the owner's others.** After `SUSPECT ann phone`, the laptop's `DISPUTE 4` got `ERR no_chance`, and `GRANT ann 4` was taken. The team has to `CONFIRM` the laptop as well.
5. **A device that joins after an attempt can't dispute it, or learn where it went,** even once it's confirmed. It got `ERR no_chance`, and then a bare `granted 4`. TICKET.md gives it the contact, so this is NOTES.md's open question.
6. **A thief can get round a dispute by asking again.** With 4 held by the laptop's dispute, a second attempt with the same contact was granted after its 72 hours. The ticket settles this, but the owner has to dispute every repeat.
7. **A backdated attempt leaves no time to object.** A `RECOVER` dated four days ago was granted at once, so the listening phone got both notices together. A feed that replays a backlog with its dates would do this.
8. **`OK` doesn't tell a device that its objection holds anything.** `DISPUTE 4` got `OK` after the grant, and also after its dispute was lifted, while the attempt stayed `ready`.
9. **A removal is refused if its remover's name is malformed.** `REMOVE ann phone BY Thief` got `ERR bad`, and the phone heard nothing. If thieves choose their devices' names, the feed has to clean them or leave `BY` out.
10. **A thief can delay the owner's notices.** With 8,000 attempts waiting, and 999 of the account's devices sending `DISPUTE` without pause, the phone took 97 s to reach the notice of its removal. It took 0.2 s without them. In a flood of silent connections, 11 of 20 devices whose first line came 50 ms late got `ERR busy`.

## 2027-01-08, at 8a61905
**No bug found.** I read the program again, and tried what the review above didn't. All of it ran on the built broker, but for the last line:
- 60,000 random steps against a separate model of README.md's rules, with 8 kills, on 600 accounts whose names begin alike. Replies, notices and listings all agreed, including at exactly 72 hours, 7 days and 30 days.
- Going back to the build from before outcomes, objecting there, and upgrading again. Also an upgrade of 60,000 objections, with 26 starts killed early. Every hold that I checked was kept.
- About 300 flipped bits in the data files, writes and syncs that fail now and then, and the data folder deleted or replaced while in use. The broker answered rightly, said `ERR down` or exited with code 4.
- 15,000 devices signing in to listen. With 128 MB of memory: 12 million notices on an account of 3,000 devices, 30,000 grants among 30,000 disputes, 24,000 reconnections and a million refused requests.
- Long silences, lines that stall partway, and a flood of disputes from 500 accounts, which slowed each event from 0.15 ms to 37 ms.
- In a simulation, a clock that jumps each way, and a disk that fills and is then freed.

### More gaps for the owner to decide
I saw each, and the worst come first. `ann` is as above, unless a gap says otherwise.

11. **An event under a fast clock leaves its account in the future, even once the clock is put right.** A thief whom the laptop had just vouched for removed both of Ann's devices, and made an attempt. A second attempt came while the clock was a year ahead. After the clock was corrected and the broker restarted, the thief was `established`, and her devices were `gone`, with no codes. The first attempt, seconds old, was granted, and only the thief was told. A new attempt still got `ERR early` ten days later. No request resets an account's time. Likewise, an attempt under a clock that was four days slow was granted as soon as that was corrected. So NOTES.md's rules 2 and 11 depend on the clock.
12. **After an older copy of the data is put back, a device can miss its own removal.** The phone had seen notice 5, and the copy ended at 4. Its `LISTEN` with `after` 5 got `OK`, though there was no such event. Its removal then became event 5, and it was sent nothing. README.md doesn't say that devices have to start again from 0.
13. **The 72 hours run while nobody can object.** On a full disk, the laptop's `DISPUTE` got `ERR down`, both at once and 73 hours later. Once there was room, the attempt was granted. The team has to allow time for retries after an outage.
14. **One malformed event drops those sent behind it.** `ADD ann my tablet KEY` got `ERR unknown` and ended the connection, so a `REMOVE` sent along with it never ran. A blank line does the same. The feed has to send again whatever got no reply.
15. **A feed that dates live events loses some.** Of 200 attempts dated by the broker's own machine, to the microsecond, 194 got `ERR future`, though their time had passed. Dated to the millisecond, all were taken. A removal dated a minute ago got `ERR order` after an undated `DENY`, and the phone heard nothing. I don't count these as bugs, since README.md says to send live events undated.
16. **Marking a thief doesn't end its other devices' holds.** The thief added 997 devices, so that Ann's new one got `ERR full`. It removed them, and each objected. After `SUSPECT ann thief` they were `doubtful`, but `GRANT` got `ERR held` until all 997 were lifted, and `ATTEMPTS` shows ten at a time. That would hold up the owner's own recovery too.
17. **A thief's contact can look just like the owner's.** Cleaning keeps invisible characters, such as U+200B, U+00AD and U+2060. `ann@example.org` with those in it reached the phone unchanged, so its owner might see no reason to dispute it.
