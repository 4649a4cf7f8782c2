# Account Recovery Notice Broker

A TCP broker that decides which of an account's devices should hear about a recovery attempt, and how much each may be told. A recovery team feeds it account events, and devices listen to it for notices. It saves both, so a device that's offline gets its notices when it comes back. The team asks it before letting a recovery go ahead, and a device's objection holds that up.

## Try it
Build it with `stet build`, and start it. It keeps its data in `data/`, or in the folder that `--data` names.

    FEED_TOKENS=team:a-made-up-feed-token tmp/main --listen 127.0.0.1:7400

In another bash shell, play the team. A thief adds a device, removes Ann's phone and tries to recover her account:

    talk() { exec 3<> /dev/tcp/127.0.0.1/7400; printf '%s\n' "$@" >&3; timeout 1 cat <&3; exec 3>&-; }

    talk 'FEED a-made-up-feed-token' \
      'AT 2025-01-01T09:00:00Z OPEN ann phone the-key-of-the-phone' \
      'AT 2025-02-01T09:00:00Z ADD ann laptop the-key-of-the-laptop BY phone' \
      'ADD ann thief the-key-of-the-thief' \
      'REMOVE ann phone BY thief' \
      'RECOVER ann thief@example.com Firefox in Lisbon'

The last reply is `OK 5 phone=object laptop=full thief=bare`. Now play each device:

    talk 'LISTEN ann laptop the-key-of-the-laptop'
    # NOTICE 5 TIME recovery full thief@example.com Firefox in Lisbon
    talk 'LISTEN ann thief the-key-of-the-thief'
    # NOTICE 5 TIME recovery bare
    talk 'LISTEN ann phone the-key-of-the-phone'
    # NOTICE 4 TIME removal object CODE by thief
    # NOTICE 5 TIME recovery object CODE

The phone objects to its removal, and the team sees that:

    code=$(talk 'LISTEN ann phone the-key-of-the-phone' | awk '$2 == 4 { print $6 }')
    talk 'LISTEN ann phone the-key-of-the-phone 5' "OBJECT 4 $code"
    talk 'FEED a-made-up-feed-token' 'OBJECTIONS'
    # 1 TIME ann phone 4

That holds the thief's attempt up, so the team denies it:

    talk 'FEED a-made-up-feed-token' 'ATTEMPTS ann' 'GRANT ann 5' 'DENY ann 5'
    # 5 TIME held 1:phone
    # ERR held
    # OK 6 phone=bare laptop=bare thief=bare

## Who is told what
Trust passes along a *chain*: some devices, none of them suspect, each of which vouched for the next. A device's word still counts after it's removed. The account's first device counts as confirmed.

| Standing | The device | Its notice of an attempt |
|-|-|-|
| `established` | is on the account, and is reached by a chain from a confirmed device, whose vouches are all at least 7 days old | `full`, with the contact and the origin |
| `may_object` | was removed under 30 days ago, and is reached by a chain of any age, from a device that's confirmed or that joined on nobody's word | `object`, with a code |
| `doubtful` | is on the account or was removed under 30 days ago, and has no such chain | `bare` |
| `gone` | was removed 30 days ago or more | none |

A chain may be just the device itself. So a suspect is doubtful, and so is a device whose every chain went through it. A removed device always gets a notice of its own removal, with a code if it may object.

A notice is limited by its device's standing both at the event and when it's sent. It's full only if the device was established at both times. It has a code only if the device may object now, and wasn't doubtful then. Otherwise it's bare, as all of a `gone` device's old notices are.

A grant or a denial is told to every device that would hear of an attempt at that time, and nobody can object to it. A denial's notice is the same for all. A grant's is full, with the attempt's details just as `HISTORY` shows them, for a device that was established at the attempt and at the grant, and still is when it's sent. It's bare for the rest, including a device that joined or became established after the attempt (NOTES.md, rule 3).

## What holds an attempt up
A device objects with the code in its notice, or *disputes* an attempt whose notice would be full if it were sent now. Either is saved as an objection, once for each device and notice.

An objection *stands* until the team lifts it, or marks that very device as suspect. Time doesn't end it, and nor does the device's removal or demotion. Repeating it doesn't revive it.

An attempt with no outcome is *held* by each standing objection to it, and by each standing objection to any removal on its account, earlier or later. It can be denied at any time. It can be granted only while it isn't held, and from 72 hours after it was made.

## The protocol
A request is one line of words, of up to 2,048 bytes unless it's a feed's `RECOVER`, or its `REMOVE` with a `BY`. The reply is `OK …` or `ERR word`, and a listing is `OK n` followed by n lines. A name is 1 to 64 of `a-z 0-9 . _ -`, and times are RFC 3339. There's no TLS, so keep the broker on a network that you trust.

**The feed** begins with `FEED token`. FEED_TOKENS holds `name:token` pairs, with commas between them.

| Event | Meaning |
|-|-|
| `OPEN account device key` | An account is opened on its first device. |
| `ADD account device key [BY voucher]` | A device joins, on another's word or on nobody's. |
| `VOUCH account device BY voucher` | A device vouches for one that has already joined. |
| `REMOVE account device [BY remover]` | A device is removed. |
| `SUSPECT account device` | The team marks a device as suspect. |
| `CONFIRM account device` | The team has checked a device itself, so chains may start there. |
| `RECOVER account contact origin…` | Someone asks for a recovery to be sent to `contact`. The origin is free text. |
| `GRANT account N` | The attempt with event number N may go ahead. |
| `DENY account N` | That attempt is turned down. |
| `LIFT account K` | The objection that `OBJECTIONS` numbers K ends. It stays listed, and no device is told. |

The feed chooses each device's key, which should be random, and has to be 16 to 128 printable ASCII characters. An event happens now, unless `AT time` comes before it. Send live events undated, since a dated one gets `ERR future` if it's after the clock, and otherwise `ERR order` if it's before the event numbered just before it. Its reply comes once it's on disk, and has its number in the account's history, and `device=amount` for each device that's told.

**Rulings.** After the checks of the account and the date, the first of these that applies refuses the event:

| Event | Reply | When |
|-|-|-|
| `GRANT`, `DENY` | `ERR no_attempt` | N isn't an attempt on that account. |
| `GRANT`, `DENY` | `ERR ended` | It's already granted or denied. |
| `GRANT` | `ERR held` | It's held when the request arrives, whatever date the grant has. |
| `GRANT` | `ERR early` | The grant's time is under 72 hours after the attempt's. |
| `LIFT` | `ERR no_objection` | K isn't an objection on that account. |
| `LIFT` | `ERR exists` | It's already lifted. |

**An attempt's details** are a thief's to choose, so nothing after the account's name gets a `RECOVER` refused, or its connection closed. **The feed still has to keep line feeds out of them,** since a line feed ends the request, and what follows it runs as another, which could be a `LIFT` or a `GRANT`. Notices and `HISTORY` show the details as they're cleaned, in this order:
1. Only the line's first 2,048 bytes are read. The rest is dropped, however long, and never runs.
2. Words are split at spaces, tabs, form feeds and carriage returns. In them, each control character, line or paragraph separator or direction mark, and each byte that isn't part of valid UTF-8, becomes one `?`. In the contact, so does each character that Unicode calls default-ignorable, such as U+200B.
3. A contact over 320 bytes keeps as many whole characters as fit in 317, followed by `...`. An origin over 1,000 does likewise, with 997. If any of the line was dropped, the origin counts as over its limit.
4. A contact or an origin that's still missing becomes `-`.

The broker can't tell where a contact ends, and takes it to be the first word. So **the feed should keep spaces out of a contact, and send `-` for an empty one.** Look-alike letters aren't caught, so a contact with a Cyrillic `а` can still pass for the owner's.

**A remover's name** may be a thief's to choose too, so nothing after `BY` gets a `REMOVE` refused, or its connection closed. If what follows isn't exactly one valid name, or the line is over 2,048 bytes, the removal is taken as if it had no `BY`. The rest of a long line is dropped and never runs, but a line whose `BY` doesn't end within 2,048 bytes gets `ERR long`. The feed has to keep line feeds out of a remover's name as well.

**When an account is full.** `ADD` gets `ERR full` once an account has 1,000 devices, and `VOUCH` does once it has 4,000 vouches. The team makes room with `SUSPECT` and `REMOVE`, in either order: a device that's both suspect and removed doesn't count, and nor does any vouch by it or for it. It's still listed, keeps its name and key, and gets its notices. Counting those too, `ADD` is refused for good at 3,000 devices, and `VOUCH` at 12,000 vouches. No quota refuses a new device's first vouch, a removal, a suspicion, an attempt or a ruling.

| Query | Each line of its listing |
|-|-|
| `DEVICES account` | `device standing [suspect] [removed]` |
| `HISTORY account [after]` | `number time event`, for the first 100 events after that number |
| `ATTEMPTS account [after]` | `number time state`, likewise, for attempts |
| `OBJECTIONS [after]` | `number time account device event-number`, likewise, for all accounts |

An attempt's state is the first of these that fits: `granted` or `denied`; `held`, followed by `K:device` for the ten lowest objections that hold it, at most; `waiting`, if an undated grant would be early; and `ready`.

**A device** begins with `LISTEN account device key [after]`. After the `OK` it's sent its notices in order, beginning with the first whose number is over `after`, and then each new one. If `after` is over the account's latest event number when the device signs in, it counts as 0. It may send `OBJECT number code` or `DISPUTE number`, whose reply comes among the notices. If it closes its sending side, it's sent all the notices that are waiting, and then the connection ends.

    NOTICE number time recovery full contact origin…
    NOTICE number time recovery object code
    NOTICE number time recovery bare
    NOTICE number time removal object code [by remover]
    NOTICE number time removal bare
    NOTICE number time granted N to contact origin…
    NOTICE number time granted N
    NOTICE number time denied N

**When the broker is full.** Devices may use seven eighths of its connections, which is about 600 with a limit of 1,024 open files, and at most 3,500 for each GB of memory. After that, a device that signs in still gets in, and another's connection is reset. A connection is safe from that until half that many devices have signed in after it. Of the rest, the account with the most gives up its newest device's, and if several have as many, the account that has been connected longest does. A device that loses its connection should `LISTEN` again, with `after`.

**Memory.** Every account is kept in memory, and connections may take half of it. Once three quarters are in use, new accounts get `ERR down`, and a large account's events may fail too. So keep the accounts under a quarter of the machine's memory, or of STET_MEMORY if that's set.

**A wrong clock.** Standings and waits are judged by the clock as it reads now, and a vouch, removal or attempt with a later time than the clock's counts as just made. An undated event gets the clock's time, even if earlier events have later ones. **An event that's saved under a wrong clock keeps that time, so the team should deny attempts made then.** Its notices stay too: under a fast clock, a new device may have counted as established and a removed one as gone, and an attempt made under a slow clock is `ready` too soon.

**After a restore.** Once an older copy of the data is put back, event numbers are used again. A device whose `after` is ahead of the history starts from 0, but that can't catch a history that has already caught up, so **devices should start from 0 after a restore.**

**Older data.** The first start on data from before attempts had outcomes indexes the history and the objections, and requests wait meanwhile. That took half a second for 100,000 objections. The older build can't start on the data once a ruling has been saved. Grants that older builds saved are told like new ones, and their attempts keep any invisible characters.

**Errors.** src/refusal.stet explains most of the words, and a refused request changes nothing. The connection is closed after a refused first line, and after `unknown`, `long` (the line is), `busy` (try later) and `down`. Only a feed's is kept open until it stops sending, so another client that has sent more may see a reset. After `down` or no reply, the request may have been saved. It's safe to send it again, though a repeated `RECOVER` is told as a second attempt. A repeated `GRANT` gets `ERR ended` whichever way the attempt ended, so look in `ATTEMPTS` before going ahead.

## What's proved
The proofs cover what the broker decides about a request once it's parsed. It's only tested that a notice then reaches its device, and that an accepted objection holds a grant up. "Where the proofs stop" has the rest.

**Events and time** (src/accounts.stet, src/state.stet)
- An event other than a grant is refused exactly when NOTES.md's rules, the table of rulings, a quota or its date rule it out. So a valid removal, suspicion or attempt is always taken, as long as the store can save it.
- `ADD` and `VOUCH` have exactly the room that "When an account is full" gives. A device that the team hasn't marked always counts, and so does a vouch between two of those.
- An undated removal of a device that's on its account is taken, and saved with a notice for that device, whoever the remover is.
- An event that's taken gets its account's next number, goes in the history, and changes just what it says: who joined, who vouched for whom and when, who was removed and when, and who is confirmed or suspect. No other account changes.
- A name means one device, which keeps its key and its place on the list. No event clears a suspicion or moves a removal.
- An undated event gets the clock's time, and a dated one lies between the event before it and the clock. When a device is sent a notice, objects or disputes, its 7 days and 30 days are counted from its account's vouches and its removal to the clock, whatever times other events have.

**Standing** (src/trust.stet)
- Each device's standing is exactly the one in the table above. So a suspect is never established and may never object, and a removed device is never established.
- Marking a device as suspect leaves another without a chain exactly when all of its chains included the suspect.

**Outcomes and holds** (src/attempts.stet, src/state.stet)
- Only a `GRANT` or a `DENY` gives an attempt its outcome, and only if it has none. A ruling that's taken is saved as it was given.
- A grant's time is at least 72 hours after its attempt's, and so is the clock's when it's taken. The feed can backdate an attempt, so devices may have had less time than that to object.
- A grant that's otherwise allowed is refused exactly when one of the objections that were found against its attempt still stands. Finding them is only tested.
- No change ends a saved objection but a `LIFT` of it, or a `SUSPECT` of its own device.

**Every change to the store** (`State.rules` in src/state.stet)
- A removal is saved with a notice for its device. An attempt, a grant or a denial is saved with one for every device but those removed 30 days or more before.
- Nobody else gets a notice, and each notice records its own device's standing at the event.
- No event, notice, objection, outcome or lift is ever changed or removed.

The first and the last of those are also checked as the broker runs, and nothing is saved if one is broken.

**What a device is told** (src/notices.stet, src/state.stet, src/proofs/privacy.stet)
- A device can sign in exactly when it gives the key that was saved for it, even after it's removed.
- A page of notices holds only that device's, in order. Each has its own event's number and time.
- A notice is full, has a code or is bare just as "Who is told what" says, by its own device's standing then and now. Any details in it are its own event's. A denial's says just which attempt was denied.
- A grant's notice says which attempt was granted, and can give only that attempt's details. It gives both the contact and the origin exactly when its device was established at the attempt and at the grant, and still is.
- A device that's listed in a grant's reply is `full` exactly when it was established at both the attempt and the grant, and is otherwise `bare`.
- An objection is accepted exactly when its device may object to that notice, and gives that notice's code. A dispute is accepted exactly when it's of an attempt whose notice would be full now, so never of a grant. Neither can save anything but that one objection.
- A notice, and the reply to an `OBJECT` or a `DISPUTE` of it, gives away nothing about:
  - the contact or the origin, unless the device was established at the attempt and still is
  - the code or the remover, unless the device may object to that notice
  - another device's notices, or another account

### Where the proofs stop
They begin at a parsed request and end at the lines to send. So "the contact" is the first word after the account's name and "the origin" is the rest, as they're cleaned and cut.

They don't rule out a panic or a failure of the store, and they trust the store's tables. Some rely on an account's devices having different names, which is proved of a new store and of every change, but isn't checked in saved files. They say nothing of timing, and a notice's number does show how many events its account has had.

The rest is only tested:
- Parsing, reading the clock, hashing keys, the feed's token, that codes differ, which word a refusal gives, and the wording of the feed's replies and of `by remover`.
- That an attempt's details are cleaned as above, and that nothing in them keeps it or a later event from being told. That they're safe to print is also checked for every attempt, as the broker runs.
- That nothing after a removal's `BY` keeps it or a later event from being told.
- That an `after` that's ahead of the history counts as 0, that pages neither skip nor repeat a notice, that a listening device is woken, and that its connection is sent those lines and nothing else that's secret.
- That an accepted objection is saved, and only once.
- That a grant is checked against just the objections to its attempt and to its account's removals, with none left out, including those that an older build saved.
- That an event's reply lists every device that's told, and the amounts in any reply but a grant's.
- What `DEVICES`, `HISTORY`, `OBJECTIONS` and `ATTEMPTS` list.
- That `ATTEMPTS` and `GRANT` answer within a second on an account with 20,000 objections.
- That a device gets a connection when the broker is full, and that a thief's devices can't push out their account's oldest, use up the memory or hold up the feed. In a fast flood of silent connections, a client may get `ERR busy`, and nearly always does if its first line comes 20 ms late, so keep the broker on a network that you trust.
- That what was confirmed survives a crash.

The tests compare two accounts' notices, objections, attempts and rulings with a plain model, and cleaned details with another, compare what doubtful devices are sent under different secrets, and simulate races, crashes and disk faults. The scripts in test/ run the built program on a full account, on 20,979 objections, on older builds' data, with more devices than it has connections or memory for, and under floods of clients and of requests. slow/largest.sh, which the gate doesn't run, runs it on the largest account that the quotas allow.
