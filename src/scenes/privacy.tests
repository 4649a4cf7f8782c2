// How much a device is told of an attempt or a removal. outcomes.tests covers grants.
import server/scenarios { close, move_clock }
import ./helpers {
  addition, attempt, code_in, expect_last_reply, feed, full_details, gist, key_of, listen,
  listen_again, opening, receive, send, with_intruder, with_old_attempt, with_server,
}

with scenarios

test "each listening device is told as much as its standing allows" {
  with_intruder(() => {
    for device in ["phone", "laptop", "thief"] { expect listen(device) == "" }

    _ = feed("REMOVE ann phone BY thief")
    _ = feed(attempt)
    expect gist(receive("phone")) == ["4 removal object CODE by thief", "5 recovery object CODE"]
    expect gist(receive("laptop")) == ["5 {full_details}"]
    expect gist(receive("thief")) == ["5 recovery bare"]
  })
}

test "a device hears only of its own account, and only with its own key" {
  with_intruder(() => {
    expect feed("OPEN anna phone {key_of("anna")}") == "OK 1"
    expect feed("RECOVER anna anna@example.com Oslo") == "OK 2 phone=full"
    expect listen("phone") == ""

    for who in ["anna phone", "ann laptop", "ann ghost", "nobody phone"] {
      expect_last_reply(who, "LISTEN {who} {key_of("phone")}", "ERR denied")
    }

    expect_last_reply("phone", "SUSPECT ann laptop", "ERR unknown")
  })
}

test "a device that was doubtful at the time never gets the details" {
  with_intruder(() => {
    _ = feed(attempt)
    move_clock(7 * 24h)
    _ = feed(attempt)
    expect gist(listen("thief")) == ["4 recovery bare", "5 {full_details}"]
  })
}

test "a device that has been demoted or removed since doesn't get the details" {
  with_intruder(() => {
    expect feed(attempt) == "OK 4 phone=full laptop=full thief=bare"
    _ = feed("REMOVE ann laptop BY phone")
    expect gist(listen("laptop")) == ["4 recovery object CODE", "5 removal object CODE by phone"]

    _ = feed("SUSPECT ann phone")
    expect gist(listen("phone")) == ["4 recovery bare"]
    expect gist(listen_again("laptop")) == ["4 recovery bare", "5 removal bare"]
  })
}

test "a device that was doubtful at its removal gets no code for it, even once it's confirmed" {
  with_old_attempt(() => {
    expect feed("SUSPECT ann phone") == "OK 5"
    expect feed("REMOVE ann laptop BY thief") == "OK 6 laptop=bare"
    expect feed("CONFIRM ann laptop") == "OK 7"
    expect feed("DEVICES ann")
      == "OK 3\nphone doubtful suspect\nlaptop may_object removed\nthief doubtful"
    expect gist(listen_again("laptop")) == ["4 recovery object CODE", "6 removal bare"]
    expect feed(attempt) == "OK 8 phone=bare laptop=object thief=bare"
  })
}

test "a demotion applies to a device that's already listening" {
  with_intruder(() => {
    expect listen("laptop") == ""
    _ = feed("SUSPECT ann phone")
    _ = feed(attempt)
    expect gist(receive("laptop")) == ["5 recovery bare"]
  })
}

// Returns all that three doubtful devices are sent: a stranger, a suspect, and a removed device
// that was given a code before it was demoted. Every event is dated, so that runs can be compared.
fn sent_to_doubtful_devices(details: Str, remover: Str, knows_code: Bool) -> List<Text> {
  var sent = List<Text>()
  with_server(() => {
    at = "AT 2027-02-20T00:00:00Z"
    _ = feed("AT 2027-01-01T00:00:00Z {opening("ann")}")
    for (device, by) in [("suspect", "BY phone"), ("demoted", "BY suspect"), ("stranger", "")] {
      _ = feed("AT 2027-01-01T00:00:00Z {addition("ann", device)} {by}")
    }

    expect feed("{at} REMOVE ann demoted BY {remover}") == "OK 5 demoted=object"
    expect feed("{at} RECOVER ann {details}")
      == "OK 6 phone=full suspect=full demoted=object stranger=bare"
    codes = listen("demoted").lines().map(notice => code_in(notice))
    close("demoted")
    expect feed("{at} SUSPECT ann suspect") == "OK 7"

    doubtful = ["suspect", "demoted", "stranger"]
    for device in doubtful { sent.push(listen(device)) }
    expect feed("{at} RECOVER ann {details}").starts_with("OK 8 ")
    for device in doubtful {
      sent.push(receive(device))
      for number in 5..=9 {
        sent.push(send(device, "DISPUTE {number}"))
        for code in codes {
          sent.push(send(device, "OBJECT {number} {if knows_code { code } else { "a-guess" }}"))
        }
      }
    }
  })

  sent
}

test "all that a doubtful device is sent is the same, whatever the details and the codes are" {
  sent = sent_to_doubtful_devices("ann@example.com Oslo", "phone", knows_code: true)
  longest = "{"c".repeat(320)} {"o".repeat(1_000)}"
  expect sent == sent_to_doubtful_devices(longest, "stranger", knows_code: false)

  expect gist(sent[1]) == ["5 removal bare", "6 recovery bare"]
  expect sent.count(text => text == "ERR no_chance") == 45
}
