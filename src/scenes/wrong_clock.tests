// Everything is judged by the clock as it reads now, however it has jumped.
import time
import server/scenarios { move_clock }
import ./helpers {
  addition, attempt, attempts, code_in, feed, full_details, gist, listen, opening, receive,
  restart_after_power_loss, send, with_new_laptop, with_old_attempt, with_server,
}

with scenarios

fn time_of_event(number: Int) -> Moment {
  // The listing's first two words are OK and its size, and the next is the event's number.
  time.parse(feed("HISTORY ann {number - 1}").words().list()[3]) else panic("that isn't a time")
}

test "an event's date has to be in order, but an undated one follows a clock that's set back" {
  with_server(() => {
    expect feed(opening("ann")) == "OK 1"
    expect feed("AT 2027-01-01T00:00:00Z REMOVE ann phone") == "ERR order"
    expect feed("AT 9999-01-01T00:00:00Z REMOVE ann phone") == "ERR future"
    expect feed("AT yesterday REMOVE ann phone") == "ERR bad"

    move_clock(-48h)
    expect feed("REMOVE ann phone") == "OK 2 phone=object"
    expect feed("HISTORY ann 1").starts_with("OK 1\n2 2027-02-27T")
  })
}

test "setting the clock back demotes a device that had settled, and reopens a chance to object" {
  with_server(() => {
    expect feed(opening("ann")) == "OK 1"
    expect feed(addition("ann", "laptop", by: "phone")) == "OK 2"
    expect feed("REMOVE ann phone") == "OK 3 phone=object"
    code = code_in(listen("phone"))
    move_clock(30 * 24h)
    expect feed(attempt) == "OK 4 laptop=full"

    move_clock(-30 * 24h)
    expect feed("DEVICES ann") == "OK 2\nphone may_object removed\nlaptop doubtful"
    expect send("phone", "OBJECT 3 {code}") == "OK"
    expect gist(listen("laptop")) == ["4 recovery bare"]
  })
}

test "an attempt under a fast clock doesn't leave its account in the future" {
  with_server(() => {
    expect feed("AT 2026-12-31T00:00:00Z {opening("ann")}") == "OK 1"
    expect feed(addition("ann", "thief", by: "phone")) == "OK 2"
    expect feed("REMOVE ann phone BY thief") == "OK 3 phone=object"
    expect feed(attempt) == "OK 4 phone=object thief=bare"
    move_clock(365 * 24h)
    expect feed(attempt) == "OK 5 thief=full"

    move_clock(-365 * 24h)
    restart_after_power_loss()
    expect feed("DEVICES ann") == "OK 2\nphone may_object removed\nthief doubtful"
    expect attempts() == ["4 waiting", "5 waiting"]
    expect feed("GRANT ann 4") == "ERR early"
    expect gist(listen("phone")) == ["3 removal object CODE by thief", "4 recovery object CODE"]
    expect gist(listen("thief")) == ["4 recovery bare", "5 recovery bare"]

    expect feed(attempt) == "OK 6 phone=object thief=bare"
    expect "{time_of_event(5)}".starts_with("2028-02-29T")
    expect "{time_of_event(6)}".starts_with("2027-03-01T")

    move_clock(73h)
    expect feed("GRANT ann 5") == "ERR early"
    expect feed("GRANT ann 6") == "OK 7 phone=bare thief=bare"
  })
}

test "waits and dates are judged by a clock that has been set back" {
  with_old_attempt(() => {
    expect feed(addition("ann", "tablet")) == "OK 5"
    move_clock(-48h)
    expect attempts() == ["4 waiting"]
    expect feed("GRANT ann 4") == "ERR early"

    expect feed("AT 2027-02-27T10:00:00Z REMOVE ann laptop") == "ERR future"
    expect feed("AT 2027-02-27T08:00:00Z REMOVE ann laptop") == "ERR order"
    expect feed("REMOVE ann laptop") == "OK 6 laptop=object"
    expect "{time_of_event(6)}".starts_with("2027-02-27T09:00:")
    expect feed("AT {time_of_event(6)} CONFIRM ann tablet") == "OK 7"

    move_clock(48h)
    expect attempts() == ["4 ready"]
  })
}

test "events and objections follow the clock back by even half a minute" {
  with_new_laptop(() => {
    move_clock(7 * 24h)
    expect feed(attempt) == "OK 3 phone=full laptop=full"
    expect gist(receive("laptop")) == ["3 {full_details}"]

    move_clock(-30s)
    expect send("laptop", "DISPUTE 3") == "ERR no_chance"
    expect feed("AT {time_of_event(3)} {attempt}") == "ERR future"
    expect feed(attempt) == "OK 4 phone=full laptop=bare"
    expect 25s < time_of_event(3) - time_of_event(4) <= 30s
  })
}
