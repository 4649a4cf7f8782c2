// What a thief may put on the line of an attempt or a removal.
import server/scenarios { wait }
import ../drawn_lines { Runs }
import ./helpers {
  attempt, bare_for_all, expect_last_reply, feed, feed_bytes, full_details, gist, receive,
  sign_in_feed_again, untimed_listing, with_new_laptop, with_old_attempt,
}

with scenarios

test "any long line but a feed's attempt or removal ends its connection" {
  with_new_laptop(() => {
    expect_last_reply("feed", "HISTORY {"a".repeat(3_000)}\nREMOVE ann phone", "ERR long")
    for connection in ["phone", "stranger"] {
      expect_last_reply(connection, "RECOVER ann x@example.com ".pad_end(3_000, 'a'), "ERR long")
    }
  })
}

// ## An attempt's details

fn expect_told(line: [u8], number: Int, details: Str) {
  expect feed_bytes(concat([line, "\n"])) == "OK {number} phone=full laptop=bare\n"
  expect receive("phone").cut_text(" recovery full ").1 == details
  expect gist(receive("laptop")) == ["{number} recovery bare"]
  expect feed("HISTORY ann {number - 1}").cut_text(" recover ").1 == details
}

test "an attempt is told with a question mark for whatever isn't safe to print" {
  with_new_laptop(() => {
    heading = "RECOVER ann x@example.com"
    expect_told("{heading} Firefox in \u{200e}Lisbon", 3, "x@example.com Firefox in ?Lisbon")
    latin_1 = concat(["RECOVER ann ann\u{0}@example.com S", [0xe3], "o Paulo"])
    expect_told(latin_1, 4, "ann?@example.com S?o Paulo")
    expect_told("{heading} São\tPaulo", 5, "x@example.com São Paulo")
    expect_told("RECOVER ann a\u{1b}b@example.com Lisbon", 6, "a?b@example.com Lisbon")
    expect_told("{heading} Lisbon\u{85}NOTICE", 7, "x@example.com Lisbon?NOTICE")
    expect_told("RECOVER ann zoë@example.com São\rPaulo", 8, "zoë@example.com São Paulo")
  })
}

test "an invisible character is told as a question mark in a contact, but not in an origin" {
  with_new_laptop(() => {
    for i, hidden in "\u{200b}\u{ad}\u{2060}\u{feff}\u{fe0f}\u{3164}\u{e0041}".char_list() {
      expect_told("RECOVER ann ann{hidden}@example.org Porto", 3 + i, "ann?@example.org Porto")
    }

    expect_told("RECOVER ann {"a".repeat(319)}\u{200b} Porto", 10, "{"a".repeat(319)}? Porto")
    expect_told("RECOVER ann joão@example.org a\u{200d}b", 11, "joão@example.org a\u{200d}b")
  })
}

test "an attempt is told with a dash for a missing detail" {
  with_new_laptop(() => {
    expect_told("RECOVER ann x@example.com", 3, "x@example.com -")
    expect feed("RECOVER nobody") == "ERR no_account"
    expect_told("RECOVER ann", 4, "- -")
  })
}

test "an attempt is told with a long detail cut short" {
  with_new_laptop(() => {
    expect_told("RECOVER ann x {"a".repeat(1_000)}", 3, "x {"a".repeat(1_000)}")
    expect_told("RECOVER ann x {"a".repeat(1_001)}", 4, "x {"a".repeat(997)}...")
    expect_told("RECOVER ann x {"é".repeat(501)}", 5, "x {"é".repeat(498)}...")
    expect_told("RECOVER ann x {"a".repeat(999)}\u{202e}", 6, "x {"a".repeat(999)}?")
    expect_told("RECOVER ann {"a".repeat(320)} Lisbon", 7, "{"a".repeat(320)} Lisbon")
    expect_told("RECOVER ann {"a".repeat(321)} Lisbon", 8, "{"a".repeat(317)}... Lisbon")
  })
}

test "what follows an attempt's first 2,048 bytes is dropped, and never runs" {
  with_new_laptop(() => {
    expect_told("RECOVER ann {"a".repeat(3_000)} Lisbon", 3, "{"a".repeat(317)}... ...")

    longest = "RECOVER ann x@example.com Lisbon".pad_end(2_048)
    expect_told("{longest}REMOVE ann phone", 4, "x@example.com Lisbon...")
    expect_told(longest, 5, "x@example.com Lisbon")
    expect feed("DEVICES ann") == "OK 2\nphone established\nlaptop doubtful"
  })
}

test "an event that's sent along with a huge attempt still runs" {
  with_new_laptop(() => {
    expect feed("RECOVER ann x@example.com {"a".repeat(1_000_000)}\nREMOVE ann laptop")
      == "OK 3 phone=full laptop=bare\nOK 4 laptop=object"
    expect gist(receive("phone")) == ["3 recovery full x@example.com {"a".repeat(997)}..."]
    expect gist(receive("laptop")) == ["3 recovery bare", "4 removal object CODE"]
  })
}

test "nothing on an attempt's line hides it or the next event, or reaches a doubtful device" (
  runs: Runs,
  split_at: u16,
) {
  with_new_laptop(() => {
    sent = concat([drawn_lines.line(runs), "\r\nREMOVE ann laptop\n"])
    first_part = sent.first_items(Int(split_at) % sent.size)
    expect feed_bytes(first_part) + feed_bytes(sent[first_part.size..])
      == "OK 3 phone=full laptop=bare\nOK 4 laptop=object\n"
    expect receive("phone").cut_text(" recovery full ").1 == drawn_lines.shown(runs)
    expect gist(receive("laptop")) == ["3 recovery bare", "4 removal object CODE"]
  })
}

test "a line ending isn't part of an attempt's 2,048 bytes, even if it arrives in halves" {
  with_new_laptop(() => {
    expect feed_bytes("{"RECOVER ann x Lisbon".pad_end(2_048)}\r") == ""
    expect_told("", 3, "x Lisbon")
  })
}

test "however long the rest of its line takes, an attempt is told at once and the next event runs" {
  with_new_laptop(() => {
    expect feed_bytes(attempt.pad_end(3_000)) == "OK 3 phone=full laptop=bare\n"
    expect gist(receive("phone")) == ["3 {full_details}..."]
    for _ in 0..10 {
      wait(20s)
      expect feed_bytes("REMOVE ann phone ") == ""
    }

    expect feed("\nREMOVE ann laptop") == "OK 4 laptop=object"
  })
}

test "a name that runs past byte 2,048 isn't taken for a shorter one" {
  with_new_laptop(() => {
    heading = "RECOVER ann".pad_start(2_048)
    expect_told("{heading} x@example.com Lisbon", 3, "- ...")
    expect_told("{heading[1..]} x@example.com Lisbon", 4, "- ...")
    expect_last_reply("feed", "{heading}a anna@example.com Oslo", "ERR long")
    expect receive("phone") == ""
  })
}

// ## A remover's name

// Expects this line to remove the listening phone as event 5, with no remover.
fn expect_removal_by_nobody(line: [u8]) {
  expect feed_bytes(concat([line, "\n"])) == "OK 5 phone=object\n"
  expect gist(receive("phone")) == ["5 removal object CODE"]
  expect untimed_listing("HISTORY ann 4") == ["5 remove phone"]
  expect feed_bytes(concat([line, "\n"])) == "ERR removed\n"
}

test "a removal whose remover isn't one valid name is told as if it had none" {
  with_old_attempt(() => {
    date = each("", "AT 2027-02-26T00:00:00Z ")
    remover = each(
      concat([" Thief"]),
      concat([" Ann's iPhone"]),
      concat([" thief two"]),
      concat([" ", "a".repeat(65)]),
      concat([" S", [0xe3], "o"]),
      List<u8>(),
    )

    expect_removal_by_nobody(concat(["{date}REMOVE ann phone BY", remover]))
  })
}

test "any other malformed name is still refused, and a valid remover is still named" {
  with_old_attempt(() => {
    for line in ["REMOVE ann Phone BY thief", "VOUCH ann thief BY Phone"] {
      expect feed(line) == "ERR bad"
    }

    expect feed("REMOVE ann phone BY thief") == "OK 5 phone=object"
    expect gist(receive("phone")) == ["5 removal object CODE by thief"]
  })
}

test "what follows a removal's first 2,048 bytes is dropped with its remover, and never runs" {
  with_old_attempt(() => {
    expect feed("{"REMOVE ann phone BY thief".pad_end(2_048)}REMOVE ann laptop\nDENY ann 4")
      == "OK 5 phone=object\nOK 6 {bare_for_all}"
    expect untimed_listing("HISTORY ann 4") == ["5 remove phone", "6 deny 4"]
    expect feed("DEVICES ann").contains("laptop established")
  })
}

test "a long line is a removal only if its BY ends within 2,048 bytes" {
  with_old_attempt(() => {
    heading = "REMOVE ann phone BY".pad_start(2_048)
    for line in ["{heading}E", " {heading} thief", "REMOVE ann phone".pad_end(2_049)] {
      expect_last_reply("feed", line, "ERR long")
      sign_in_feed_again()
    }

    expect_removal_by_nobody("{heading} thief")
  })
}

test "nothing after a removal's BY hides it or the next event" (runs: Runs, split_at: u16) {
  with_new_laptop(() => {
    heading = "REMOVE ann phone BY "
    sent = concat([drawn_lines.line(runs, heading), "\r\nREMOVE ann laptop\n"])
    first_part = sent.first_items(Int(split_at) % sent.size)
    expect feed_bytes(first_part) + feed_bytes(sent[first_part.size..])
      == "OK 3 phone=object\nOK 4 laptop=object\n"

    notice = receive("phone")
    expect gist(notice)[0].starts_with("3 removal object CODE")
    expect notice.cut_text(" by ").1 == drawn_lines.remover(runs, heading)
    expect gist(receive("laptop")) == ["4 removal object CODE"]
  })
}
