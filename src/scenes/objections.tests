// Who may object or dispute, and what that holds up.
import server/scenarios { move_clock }
import ./helpers {
  addition, attempt, attempts, bare_for_all, code_in, feed, full_details, gist, key_of, listen,
  listen_again, objections, opening, receive, restart_after_power_loss, send, with_intruder,
  with_old_attempt, with_server,
}

with scenarios

// ## Objections

test "a removed device objects to its removal and to a recovery attempt, once each" {
  with_intruder(() => {
    _ = feed("REMOVE ann phone BY thief")
    _ = feed(attempt)
    codes = listen("phone").lines().map(notice => code_in(notice))
    for _ in 0..2 {
      expect send("phone", "OBJECT 5 {codes[1]}") == "OK"
      expect send("phone", "OBJECT 4 {codes[0]}") == "OK"
    }

    restart_after_power_loss()
    expect objections() == ["1 ann phone 5", "2 ann phone 4"]
    expect objections("OBJECTIONS 1") == ["2 ann phone 4"]
  })
}

test "a code is good only for its own notice, on its own device" {
  with_intruder(() => {
    for device in ["phone", "laptop"] { _ = feed("REMOVE ann {device} BY thief") }
    _ = feed(attempt)
    code = code_in(listen("phone", after: 5))
    for device in ["laptop", "thief"] { _ = listen(device) }

    expect send("phone", "OBJECT 4 {code}") == "ERR wrong_code"
    expect send("phone", "OBJECT 5 {code}") == "ERR no_chance"
    expect send("phone", "OBJECT 6 {code[..31]}") == "ERR wrong_code"
    expect send("phone", "OBJECT six {code}") == "ERR bad"
    expect send("laptop", "OBJECT 6 {code}") == "ERR wrong_code"
    expect send("thief", "OBJECT 6 {code}") == "ERR no_chance"
    expect objections() == []
  })
}

test "a code is no good after 30 days, or once its device is demoted" {
  with_intruder(() => {
    _ = feed("REMOVE ann laptop BY thief")
    code = code_in(listen("laptop"))
    if each(true, false) { move_clock(30 * 24h) } else { _ = feed("SUSPECT ann phone") }

    expect send("laptop", "OBJECT 4 {code}") == "ERR no_chance"
    expect objections() == []
  })
}

// ## Disputes

test "only a device that would be sent an attempt's details can dispute it" {
  with_old_attempt(() => {
    expect send("thief", "DISPUTE 4") == "ERR no_chance"
    for number in [0, 2, 5] { expect send("laptop", "DISPUTE {number}") == "ERR no_chance" }

    // The thief is established now, but wasn't then. The laptop was then, but isn't now.
    expect feed("CONFIRM ann thief") == "OK 5"
    expect feed("SUSPECT ann phone") == "OK 6"
    for device in ["laptop", "thief"] { expect send(device, "DISPUTE 4") == "ERR no_chance" }
    expect objections() == []
  })
}

test "a dispute is saved as its device's one objection to that notice" {
  with_old_attempt(() => {
    for _ in 0..2 { expect send("laptop", "DISPUTE 4") == "OK" }
    expect objections() == ["1 ann laptop 4"]

    _ = feed("REMOVE ann laptop BY thief")
    code = code_in(listen_again("laptop"))
    for number in [4, 5] { expect send("laptop", "DISPUTE {number}") == "ERR no_chance" }
    expect send("laptop", "OBJECT 4 {code}") == "OK"
    expect objections() == ["1 ann laptop 4"]
  })
}

// ## Holds

// A listening device is removed by the thief, and objects to that.
fn remove_over_objection(device: Str, number: Int) {
  expect feed("REMOVE ann {device} BY thief") == "OK {number} {device}=object"
  expect send(device, "OBJECT {number} {code_in(receive(device))}") == "OK"
}

test "no date, removal or crash gets a grant past a dispute, until the team lifts it" {
  with_old_attempt(() => {
    expect send("laptop", "DISPUTE 4") == "OK"
    expect attempts() == ["4 held 1:laptop"]
    expect feed("GRANT ann 4") == "ERR held"
    expect feed("AT 2027-02-28T00:00:00Z GRANT ann 4") == "ERR held"

    expect feed("REMOVE ann laptop BY thief") == "OK 5 laptop=object"
    restart_after_power_loss()
    expect feed("GRANT ann 4") == "ERR held"

    code = code_in(listen_again("laptop"))
    expect send("laptop", "DISPUTE 4") == "ERR no_chance"
    expect feed("LIFT ann 1") == "OK 6"
    expect feed("LIFT ann 1") == "ERR exists"
    expect send("laptop", "OBJECT 4 {code}") == "OK"
    expect feed("LIFT ann 2") == "ERR no_objection"
    expect feed("GRANT ann 4") == "OK 7 phone=full laptop=bare thief=bare"
  })
}

test "a dispute holds its attempt until that very device is marked" {
  with_old_attempt(() => {
    expect send("laptop", "DISPUTE 4") == "OK"
    expect feed("SUSPECT ann phone") == "OK 5"
    expect send("laptop", "DISPUTE 4") == "ERR no_chance"
    expect attempts() == ["4 held 1:laptop"]

    expect feed("SUSPECT ann laptop") == "OK 6"
    expect attempts() == ["4 ready"]
    expect feed("LIFT ann 1") == "OK 7"
  })
}

test "an objection to a removal holds earlier and later attempts, on its own account only" {
  with_old_attempt(() => {
    remove_over_objection("phone", 5)
    expect feed(attempt) == "OK 6 phone=object laptop=full thief=bare"
    expect gist(receive("laptop")) == ["6 {full_details}"]
    expect send("laptop", "DISPUTE 6") == "OK"
    expect attempts() == ["4 held 1:phone", "6 held 1:phone 2:laptop"]
    for number in [4, 6] { expect feed("GRANT ann {number}") == "ERR held" }

    expect feed("OPEN bo phone {key_of("bo")}") == "OK 1"
    _ = feed("RECOVER bo bo@example.com Oslo")
    expect attempts("ATTEMPTS bo") == ["2 waiting"]
    expect feed("LIFT bo 1") == "ERR no_objection"

    expect feed("LIFT ann 1") == "OK 7"
    expect attempts() == ["4 ready", "6 held 2:laptop"]
    expect feed("DENY ann 6") == "OK 8 {bare_for_all}"
  })
}

test "an objection outlasts its device, and a held attempt can be denied" {
  with_old_attempt(() => {
    remove_over_objection("phone", 5)
    move_clock(31 * 24h)
    expect feed("DEVICES ann").contains("phone gone removed")
    expect attempts() == ["4 held 1:phone"]
    expect feed("GRANT ann 4") == "ERR held"

    expect feed("DENY ann 4") == "OK 6 laptop=bare thief=bare"
    expect receive("phone") == ""
    expect attempts() == ["4 denied"]
  })
}

test "a lifted objection stays listed, nobody is told, and repeating it doesn't revive it" {
  with_old_attempt(() => {
    expect send("laptop", "DISPUTE 4") == "OK"
    listed = feed("OBJECTIONS")
    expect feed("LIFT nobody 1") == "ERR no_account"
    expect feed("AT 2027-02-24T00:00:00Z LIFT ann 9") == "ERR order"
    for id in [0, 2] { expect feed("LIFT ann {id}") == "ERR no_objection" }

    expect feed("AT 2027-02-26T00:00:00Z LIFT ann 1") == "OK 5"
    for device in ["phone", "laptop", "thief"] { expect receive(device) == "" }
    expect send("laptop", "DISPUTE 4") == "OK"

    restart_after_power_loss()
    expect feed("LIFT ann 1") == "ERR exists"
    expect feed("HISTORY ann 4") == "OK 1\n5 2027-02-26T00:00:00.000Z lift 1"
    expect feed("OBJECTIONS") == listed
    expect attempts() == ["4 ready"]
  })
}

test "the ten lowest of an attempt's standing objections are listed" {
  with_server(() => {
    expect feed(opening("ann")) == "OK 1"
    devices = List.filled_by(13, i => "t{i}")
    for device in devices { _ = feed(addition("ann", device)) }
    for device in devices { _ = feed("REMOVE ann {device}") }
    expect feed(attempt).starts_with("OK 28 ")

    // The last device to be removed objects first. That many, here and there, object to their
    // removals, and the rest to the attempt.
    to_removals = each(0, 6, 13)
    for i, device in devices.reversed() {
      notice = listen(device).lines()[if i * 5 % 13 < to_removals { 0 } else { 1 }]
      expect send(device, "OBJECT {notice.words().list()[1]} {code_in(notice)}") == "OK"
    }

    holds = List.filled_by(13, i => "{i + 1}:t{12 - i}")
    expect attempts() == ["28 held {holds[..10].join(" ")}"]
    for event in ["SUSPECT ann t12", "LIFT ann 2"] { _ = feed(event) }
    expect attempts() == ["28 held {holds[2..12].join(" ")}"]
  })
}
