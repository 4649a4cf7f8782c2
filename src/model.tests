// Compares what devices are told with a slow, plain model, which is written from README.md's words
// and calls none of the broker's rules.
import ./events { Attempt, Event }
import ./examples { add, day, key_hash }
import ./state { State }

// With so few devices, random steps often name the same one.
type Device = phone | laptop | tablet | watch | thief

table Wait            | days: Int {
  a_day               | 1
  six_days            | 6
  a_week              | 7
  the_rest_of_a_month | 23
}

type Step =
  | add(Device, voucher: Device?)
  | vouch(Device, voucher: Device)
  | remove(Device)
  | confirm(Device)
  | suspect(Device)
  | recover
  | wait(Wait)

// The model starts again from the first fact after every step, so a longer run is slow.
type Steps = List<Step> where it.size <= 40

data Fact { day: Int, step: Step }

type Model { facts: List<Fact> = [], today: Int = 0 }

fn Model.has(self, step: Step) -> Bool { @facts.any(fact => fact.step == step) }

fn Model.has_device(self, device: Device) -> Bool {
  device is :phone or @facts.any(fact => fact.step is :add(added, _) and added == device)
}

fn Model.is_present(self, device: Device) -> Bool {
  @has_device(device) and not @has(:remove(device))
}

fn Model.is_confirmed(self, device: Device) -> Bool { device is :phone or @has(:confirm(device)) }

fn Model.days_since(self, step: Step) -> Int? {
  @today - (try @facts.first_where(fact => fact.step == step)).day
}

fn Model.age_of_vouch(self, device: Device, voucher: Device) -> Int? {
  @days_since(:add(device, voucher)) else @days_since(:vouch(device, voucher))
}

fn Model.accepts(self, step: Step) -> Bool {
  match step {
    :add(device, voucher) =>
      not @has_device(device) and @is_present(voucher else return not @has_device(device))
    :vouch(device, voucher) => device != voucher
      and @is_present(device)
      and @is_present(voucher)
      and @age_of_vouch(device, voucher) is none
    :remove(device) => @is_present(device)
    :confirm(device) =>
      @has_device(device) and not @is_confirmed(device) and not @has(:suspect(device))
    :suspect(device) => @has_device(device) and not @has(step)
    :recover | :wait(_) => true
  }
}

// No chain needs more vouches than there are devices.
fn Model.has_settled_chain(self, device: Device, length: Int = 5) -> Bool {
  if length == 0 or @has(:suspect(device)) { return false }
  @is_confirmed(device) or Device.all.any(voucher => {
    @age_of_vouch(device, voucher) is some(age)
      and age >= 7
      and @has_settled_chain(voucher, length - 1)
  })
}

fn Model.rests_on_suspects(self, device: Device, length: Int = 5) -> Bool {
  if length == 0 or @has(:suspect(device)) { return true }
  if @is_confirmed(device) or @has(:add(device, none)) { return false }
  Device.all.all(
    voucher => @age_of_vouch(device, voucher) is none or @rests_on_suspects(voucher, length - 1)
  )
}

fn Model.is_established(self, device: Device) -> Bool {
  @is_present(device) and @has_settled_chain(device)
}

fn Model.was_removed_recently(self, device: Device) -> Bool {
  @days_since(:remove(device)) is some(days) and days < 30
}

fn Model.may_object(self, device: Device) -> Bool {
  @was_removed_recently(device) and not @rests_on_suspects(device)
}

// What the device would be told today, of everything that it has heard of.
fn Model.told(self, device: Device) -> List<Text> {
  var told = List<Text>()
  for position, fact in @facts {
    then = Model { facts: copy @facts[..position + 1], today: fact.day }
    hears_of_attempts = then.is_present(device) or then.was_removed_recently(device)
    kind = if fact.step is :recover and hears_of_attempts {
      "recovery"
    } else if fact.step == :remove(device) {
      "removal"
    } else {
      continue
    }

    amount = if then.is_established(device) and @is_established(device) {
      "full"
    } else if (then.is_established(device) or then.may_object(device)) and @may_object(device) {
      "object"
    } else {
      "bare"
    }

    told.push("{kind} {amount}")
  }

  told
}

fn Step.event(self) -> Event? {
  match self {
    :add(device, none) => add(device.name, none)
    :add(device, some(voucher)) => add(device.name, voucher.name)
    :vouch(device, voucher) => :vouch(device.name, voucher.name)
    :remove(device) => :remove(device.name, none)
    :confirm(device) => :confirm(device.name)
    :suspect(device) => :suspect(device.name)
    :recover => :recover(Attempt { contact: "ann@example.com", origin: "Lisbon" })
    :wait(_) => none
  }
}

fn is_accepted(edit state: State, event: Event, today: Int) -> Bool {
  var draft = copy state
  _ = draft.record("ann", event, none, day(today)) catch _ { return false }
  state = draft
  true
}

fn told_by_broker(state: State, device: Device, today: Int) -> List<Text> {
  who = state.sign_in("ann", device.name, key_hash(device.name)) else return []
  var told = List<Text>(), after = 0
  loop {
    page = state.notices_after(who, after)
    after = page.last()?.number else return told
    told.append(
      state.lines_for(who, page, day(today)).map(line => line.words().list()[3..5].join(" "))
    )
  }
}

fn expect_agreement(steps: [Step]) {
  var state = State(), model = Model {}
  expect is_accepted(edit state, :open("phone", key_hash("phone")), 0)
  for step in steps {
    if step is :wait(wait) { model.today += wait.days }
    if step.event() is some(event) {
      expect is_accepted(edit state, event, model.today) == model.accepts(step)
      if model.accepts(step) { model.facts.push(Fact { day: model.today, step }) }
    }

    for device in Device.all {
      expect told_by_broker(state, device, model.today) == model.told(device)
    }
  }
}

test "from a new account, devices are told what the model says" (steps: Steps) {
  expect_agreement(steps)
}

test "they agree on more than a page of notices" {
  expect_agreement(List.filled(101, Step.recover))
}

// Random steps seldom build a long chain, so this starts with one.
test "from a chain of vouches, devices are told what the model says" (steps: Steps) {
  chain: List<Step> = [
    :add(:laptop, :phone),
    :add(:tablet, :laptop),
    :add(:watch, :tablet),
    :add(:thief, none),
    :wait(:six_days),
    :recover,
  ]
  expect_agreement(chain + steps + [:recover])
}
