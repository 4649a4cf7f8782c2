# Account Recovery Notice Broker

Someone who takes over an account often adds a device of their own, removes the owner's, and then asks to recover the account. This TCP server makes sure that the owner's devices hear of that and can object, while it tells the thief's as little as it can. It saves everything, so a device that's offline gets its notices when it comes back.

- The **team** are the people who handle recoveries. Their connection to the broker is a **feed**, which reports each thing that happens to an account as an **event**.
- A **vouch** is one device's word that another belongs on the account. The team can also **confirm** a device itself, or mark it as **suspect**.
- An **attempt** is someone's request to recover an account. Its **details** are a **contact**, such as the e-mail address that the recovery would go to, and an **origin**, which says where the request came from. The team ends an attempt by **granting** or **denying** it.
- A **notice** is a line that tells a device of its own removal, of an attempt, or of how an attempt ended.
- An **objection** is a device's answer that a removal or an attempt is wrong. It holds up a grant.

## Try it
Build the broker with `stet build`, and start it:

    FEED_TOKENS=team:a-made-up-feed-token tmp/main --listen 127.0.0.1:7400

In another bash shell, play the team. A thief adds a device, removes Ann's phone and tries to recover her account:

    talk() { exec 3<> /dev/tcp/127.0.0.1/7400; printf '%s\n' "$@" >&3; timeout 1 cat <&3; exec 3>&-; }

    talk 'FEED a-made-up-feed-token' \
      'AT 2025-01-01T09:00:00Z OPEN ann phone the-key-of-the-phone' \
      'AT 2025-02-01T09:00:00Z ADD ann laptop the-key-of-the-laptop BY phone' \
      'ADD ann thief the-key-of-the-thief' \
      'REMOVE ann phone BY thief' \
      'RECOVER ann thief@example.com Firefox in Lisbon'
    # OK 5 phone=object laptop=full thief=bare

Each comment shows how the output ends. Here the attempt is event 5, and each device is told a different amount. Now play the devices:

    talk 'LISTEN ann laptop the-key-of-the-laptop'
    # NOTICE 5 TIME recovery full thief@example.com Firefox in Lisbon
    talk 'LISTEN ann thief the-key-of-the-thief'
    # NOTICE 5 TIME recovery bare
    talk 'LISTEN ann phone the-key-of-the-phone'
    # NOTICE 4 TIME removal object CODE by thief
    # NOTICE 5 TIME recovery object CODE

The phone uses its code to object to its removal, and the team sees that:

    code=$(talk 'LISTEN ann phone the-key-of-the-phone' | awk '$2 == 4 { print $6 }')
    talk 'LISTEN ann phone the-key-of-the-phone 5' "OBJECT 4 $code"
    talk 'FEED a-made-up-feed-token' 'OBJECTIONS'
    # 1 TIME ann phone 4

That holds the thief's attempt up, so the team denies it:

    talk 'FEED a-made-up-feed-token' 'ATTEMPTS ann' 'GRANT ann 5' 'DENY ann 5'
    # 5 TIME held 1:phone
    # ERR held
    # OK 6 phone=bare laptop=bare thief=bare

## Settings and exit codes
`--listen HOST:PORT` and FEED_TOKENS are required. FEED_TOKENS holds `name:token` pairs, with commas between them, and a feed may sign in with any of the tokens. The data goes in `data/`, or in the folder that `--data` names, and the broker makes it readable only by its owner.

| Exit code | Meaning |
|-|-|
| 0 | It shut down cleanly, on SIGTERM or SIGINT. |
| 2 | A setting is missing or invalid, or this build can't use the data. |
| 3 | Another broker is using the data. |
| 4 | The data is damaged. |
| 101, 102 | It hit a bug, or ran out of memory. |
| 143 | A shutdown interrupted a write. |
| 1 | Something else failed, such as listening on the port. |

## Who is told what
Trust passes along a *chain* of devices, none of them suspect, each of which vouched for the next. A chain may be just one device, and a device's word still counts after it's removed. The account's first device counts as confirmed. The chains give each device its *standing*:

| Standing | The device | Its notice of an attempt |
|-|-|-|
| `established` | is on the account, and is reached by a chain from a confirmed device, whose vouches are all at least 7 days old | `full`, with the details |
| `may_object` | was removed under 30 days ago, and is reached by a chain of any age, from a device that's confirmed or that joined on nobody's word | `object`, with a code |
| `doubtful` | is on the account or was removed under 30 days ago, and has no such chain | `bare`, with neither |
| `gone` | was removed 30 days ago or more | none |

A removed device always gets a notice of its own removal, with a code if it may object.

A notice is limited by its device's standing both at the event and when it's sent. It's full only if the device was established at both times. It has a code only if the device may object now, and wasn't doubtful then. Otherwise it's bare, as all of a `gone` device's old notices are.

A grant or a denial is told to every device that would hear of an attempt at that time. Even a bare notice says which it was, and nobody can object to it or dispute it. A grant's notice adds the attempt's details only for a device that was established at the attempt and at the grant, and still is.

## What holds an attempt up
A removed device objects with the code in its notice. An established device needs no code, and may *dispute* any attempt whose details it would be sent now. Either is saved as an objection, once for each device and notice.

An objection *stands* until the team lifts it, or marks that very device as suspect. Time doesn't end it, and nor does the device's removal or demotion. Repeating it doesn't revive it.

An attempt is *held* by each standing objection to it, and by each standing objection to any removal on its account, earlier or later. It can be denied at any time. It can be granted only while it isn't held, and from 72 hours after it was made.

## What you have to take care of
**The feed**
- **Keep line feeds out of an attempt's details and a remover's name.** A line feed ends the request, and what follows runs as another, which could be a thief's `LIFT` or `GRANT`.
- Keep spaces out of a contact, and send `-` for an empty one, since the broker takes the first word as the contact.
- Give each device a random key.
- Send live events without a date. A dated one can be refused as out of order, and a backdated attempt leaves devices under 72 hours to object.
- Send a request again if it got `ERR down` or no reply. The first may have been saved, so a repeated `RECOVER` can be told as a second attempt. A repeated `GRANT` gets `ERR ended` whichever way the attempt ended, so look in `ATTEMPTS` before going ahead.

**The team**
- Mark a stolen device as suspect, and confirm the owner's devices that depended on it. If it's only removed, a thief whom it vouched for is still established after 7 days.
- Don't take silence for consent. A device that was removed 30 days ago can't object, and a dispute doesn't hold a later attempt with the same details.
- Read a contact closely. Look-alike letters aren't caught, so one with a Cyrillic `а` can pass for the owner's.
- **Deny attempts that were made while the broker's clock was wrong.** An event keeps the time and the notices that it was saved with. Under a fast clock, a new device may have counted as established and a removed one as gone. An attempt made under a slow clock is `ready` too soon.

**Whoever runs the broker**
- Keep it on a network that you trust. There's no TLS, and in a fast flood of silent connections a client may get `ERR busy`, and nearly always does if its first line comes 20 ms late.
- Keep the accounts under a quarter of the machine's memory, or of STET_MEMORY if that's set. They're all held in memory, and connections may take half of it. Once three quarters are in use, new accounts get `ERR down`, and a large account's events may fail too.
- Have devices listen from 0 after you restore an older copy of the data, since event numbers are then used again.
- Give devices time to object after an outage, since the 72 hours run meanwhile.

## The protocol
A request is one line of words, which ends with a line feed. It has up to 2,048 bytes, unless it's a feed's `RECOVER`, or its `REMOVE` with a `BY`. The reply is `OK …` or `ERR word`, and a listing is `OK n` followed by n lines. A name is 1 to 64 of `a-z 0-9 . _ -`, a key is 16 to 128 printable ASCII characters, and times are RFC 3339.

### The feed
A feed begins with `FEED token`, and then sends events and queries.

| Event | Meaning |
|-|-|
| `OPEN account device key` | An account is opened on its first device. |
| `ADD account device key [BY voucher]` | A device joins, on another's word or on nobody's. |
| `VOUCH account device BY voucher` | A device vouches for one that has already joined. |
| `REMOVE account device [BY remover]` | A device is removed. |
| `SUSPECT account device` | The team marks a device as suspect. |
| `CONFIRM account device` | The team has checked a device itself, so chains may start there. |
| `RECOVER account contact origin…` | Someone makes an attempt. |
| `GRANT account N` | The attempt with event number N may go ahead. |
| `DENY account N` | That attempt is turned down. |
| `LIFT account K` | The objection that `OBJECTIONS` numbers K ends. It stays listed, and no device is told. |

An event's reply comes once it's on disk. It has the event's number in the account's history, and `device=amount` for each device that's told.

An event gets the clock's time, even if earlier events have later ones, unless `AT time` comes before it. Standings and waits are judged by the clock as it reads now, so setting it back can undo them. A vouch, removal or attempt with a later time than the clock's counts as just made.

| Query | Each line of its listing |
|-|-|
| `DEVICES account` | `device standing [suspect] [removed]` |
| `HISTORY account [after]` | `number time event`, for the first 100 events after that number |
| `ATTEMPTS account [after]` | `number time state`, likewise, for attempts |
| `OBJECTIONS [after]` | `number time account device event-number`, likewise, for all accounts |

An attempt's state is the first of these that fits: `granted` or `denied`; `held`, followed by `K:device` for the ten lowest objections that hold it, at most; `waiting`, if its 72 hours aren't over; and `ready`.

### A device
A device begins with `LISTEN account device key [after]`. After the `OK` it's sent its notices in order, beginning with the first whose number is over `after`, and then each new one. An `after` that's over the account's latest event number when the device signs in counts as 0.

    NOTICE number time recovery full contact origin…
    NOTICE number time recovery object code
    NOTICE number time recovery bare
    NOTICE number time removal object code [by remover]
    NOTICE number time removal bare
    NOTICE number time granted N to contact origin…
    NOTICE number time granted N
    NOTICE number time denied N

It may send `OBJECT number code` or `DISPUTE number`, whose reply comes among the notices. If it closes its sending side, it's sent all the notices that are waiting, and then the connection ends. If it loses its connection, it should `LISTEN` again, with `after`.

### Errors
A refused request changes nothing, though one that gets `down` may have been saved. An event is first checked for `no_account`, `future` and `order`, in that order. A `GRANT` is then checked for `no_attempt`, `ended`, `held` and `early`, and a `DENY` for the first two of those.

| Word | Meaning |
|-|-|
| `unknown` | The line isn't a command, has the wrong number of words, or isn't UTF-8. |
| `long` | The line is over 2,048 bytes. |
| `bad` | A name, key, number or time is malformed. |
| `denied` | The token is wrong, or no such device has that key. |
| `busy` | The broker is full, or too many wrong tokens came from that address. Try later. |
| `down` | The broker couldn't read or save its data. |
| `no_account` | There's no such account. |
| `future` | The event's date is after the clock. |
| `order` | The event's date is before that of the event that it would follow. |
| `no_device` | The account never had that device. |
| `exists` | That account, device, vouch, confirmation, suspicion or lift is already recorded. |
| `removed` | The device or its voucher has been removed. |
| `suspect` | A suspect can't be confirmed. |
| `same` | A device can't vouch for itself. |
| `full` | The account has its quota of devices or vouches. |
| `no_attempt` | N isn't an attempt on that account. |
| `ended` | The attempt is already granted or denied. |
| `held` | The attempt is held when the grant arrives, whatever date the grant has. |
| `early` | The grant's time is under 72 hours after the attempt's. |
| `no_objection` | K isn't an objection on that account. |
| `no_chance` | The device has no such notice, or may not object to it or dispute it now. |
| `wrong_code` | That isn't the notice's code. |

The connection is closed after a refused first line, and after `unknown`, `long`, `busy` and `down`, so the lines that were sent behind it don't run. Only a feed's is kept open until it stops sending, so another client that has sent more may see a reset.

### What a thief may write
A thief chooses an attempt's details, so nothing after the account's name gets a `RECOVER` refused. The details are cleaned instead, in this order, and notices and `HISTORY` show the result:
1. Only the line's first 2,048 bytes are read. The rest is dropped, however long, and never runs.
2. Words are split at spaces, tabs, form feeds and carriage returns. In them, each control character, line or paragraph separator or direction mark, and each byte that isn't part of valid UTF-8, becomes one `?`. In the contact, so does each character that Unicode calls default-ignorable, such as U+200B.
3. A contact over 320 bytes keeps as many whole characters as fit in 317, followed by `...`. An origin over 1,000 does likewise, with 997. If any of the line was dropped, the origin counts as over its limit.
4. A contact or an origin that's still missing becomes `-`.

Likewise, nothing after `BY` gets a `REMOVE` refused. If what follows isn't exactly one valid name, or the line is over 2,048 bytes, the removal is taken as if it had no `BY`. The rest of a long line is dropped, but a line whose `BY` doesn't end within 2,048 bytes gets `ERR long`.

### Limits
**A full account.** `ADD` gets `ERR full` once an account has 1,000 devices, and `VOUCH` does once it has 4,000 vouches. The team makes room with `SUSPECT` and `REMOVE`, in either order. A device that's both suspect and removed doesn't count, and nor does any vouch by it or for it, but it's still listed, keeps its name and key, and gets its notices. Counting those too, `ADD` is refused for good at 3,000 devices, and `VOUCH` at 12,000 vouches. No quota refuses a new device's first vouch, or any other event.

**A full broker.** Devices may use seven eighths of its connections, which is about 600 with a limit of 1,024 open files, and at most 3,500 for each GB of memory. After that, a device that signs in still gets in, and another's connection is reset. A connection is safe from that until half that many devices have signed in after it. Of the rest, the account with the most gives up its newest device's. If several have as many, the account that has been connected longest does.

**Older data.** The broker opens what older builds saved. Their grants are told like new ones, and their attempts keep any invisible characters. The first start on data from before attempts had outcomes builds indexes while requests wait, which took half a second for 100,000 objections. That older build can't start on the data once a `GRANT`, `DENY` or `LIFT` has been saved.

## What's proved, and what's only tested
`stet prove` proves these for every parsed request. The claims in the named files have the fine print.
- **Standing.** Each device's standing is the one in the table above. Marking a suspect leaves another device without a chain exactly when all of its chains included the suspect (src/trust.stet).
- **Who hears.** A removal, an attempt, a grant or a denial is always saved with a notice for each device that should hear of it, and for no other (src/state/rules.stet).
- **How much they learn.** A device can sign in only with its own key, and reads only its own notices. Each is full, has a code or is bare just as "Who is told what" says. Neither a notice nor the reply to an objection depends on details, a code or a remover that the device may not see (src/notices.stet, src/state/inbox.stet, src/proofs/privacy.stet).
- **Events.** An event other than a grant is refused only for a reason that this page or NOTES.md gives, so a thief can't get a valid removal or attempt refused. An event that's taken changes just what it says, in just its own account (src/accounts.stet, src/state/history.stet).
- **Objections.** One is accepted exactly when its device may make it. Once it's saved, only a `LIFT` of it or a `SUSPECT` of its device ends it (src/state/objections.stet, src/state/rules.stet).
- **Grants.** An attempt gets at most one outcome, and only from the team. It's never granted within 72 hours of its saved time, or while an objection that was found against it stands. Finding those objections is only tested (src/state/attempts.stet).
- **The record.** No saved event, notice, objection, outcome or lift is ever changed or removed (src/state/rules.stet).

The proofs don't rule out a panic or a failure of the store. They trust the store's tables, and that no saved account has two devices with one name, which the broker itself is proved never to write. They say nothing of timing, and a notice's number does show how many events its account has had.

These are only tested:
- Lines are parsed and details are cleaned as above, and nothing that a thief writes on a line hides an event. That details are safe to print is also checked on every attempt.
- Tokens are checked, keys are hashed, codes differ, and the clock is read rightly.
- A saved notice reaches its device, with none skipped or repeated, and the connection carries nothing else that's secret.
- An accepted objection is saved once, and holds up the attempts that it should.
- The feed's replies and listings say the right things, and each refusal gives the right word.
- What got `OK` survives a crash, and older builds' data still opens.
- A thief's devices can't keep the owner's from connecting, use up the memory or hold up the feed. `ATTEMPTS` and `GRANT` answer within a second on an account with 20,000 objections.

`stet test` compares the broker with a plain model, and simulates races, crashes and disk faults. With `--scripts`, it also runs the built program on full accounts, on old data and under floods. slow/largest.sh, which you run by hand, tries the largest account that the quotas allow.
