// Compares what devices and the team are told with a slow, plain model, which is written from
// README.md's words and calls none of the broker's rules.
import ./events { Attempt, Event }
import ./examples { add, day, key_hash }
import ./refusal { Refusal }
import ./state { Objection, SignedIn, State }
import ./values { Code }

// With so few devices, random steps often name the same one.
type Device = phone | laptop | tablet | watch | thief

// How far the clock moves. It may have been wrong before, or be wrong afterward.
table Wait            | days: Int {
  a_day               | 1
  two_days            | 2
  six_days            | 6
  a_week              | 7
  the_rest_of_a_month | 23
  a_year              | 365
  two_days_back       | -2
  a_week_back         | -7
  a_year_back         | -365
}

// The accounts' devices have the same names and keys, so only the account tells them apart.
type Owner = ann | anna

// Which of the account's attempts or objections a step is about, or which of a device's notices.
type Pick = first | middle | last

fn Pick.among(self, numbers: [Int]) -> Int? {
  numbers.get(match self {
    :first => 0
    :middle => numbers.size / 2
    :last => numbers.size - 1
  })
}

type Step =
  | add(Device, voucher: Device?)
  | vouch(Device, voucher: Device)
  | remove(Device, remover: Device?)
  | confirm(Device)
  | suspect(Device)
  | recover
  | grant(Pick)
  | deny(Pick)
  | lift(Pick)
  | protest(Device, Pick)  // It objects to one notice, and disputes it.
  | wait(Wait)
  | object         // Every device objects to every event, with a right code and a wrong one.
  | dispute        // Every device disputes every event.
  | other_account  // The steps that follow are for the other account.

// The model starts again from the first fact after every step, so a longer run is slow.
type Steps = List<Step> where it.size <= 40

// `target` is the number of the attempt or the objection that the step picked.
data Fact { day: Int, step: Step, target: Int? }

data Protest { id: Int, device: Device, event: Int }

// One account. Its opening is event 1, so the fact at position 0 is event 2.
type Model { owner: Owner, facts: List<Fact> = [], protests: List<Protest> = [], today: Int = 0 }

fn Model.has(self, step: Step) -> Bool { @facts.any(fact => fact.step == step) }

fn Model.has_device(self, device: Device) -> Bool {
  device is :phone or @facts.any(fact => fact.step is :add(added, _) and added == device)
}

// What has a later time than the clock's counts as just made.
fn Model.age_of(self, fact: Fact) -> Int { max(@today - fact.day, 0) }

fn Model.days_since_removal(self, device: Device) -> Int? {
  @age_of(try @facts.first_where(fact => fact.step is :remove(it, _) and it == device))
}

fn Model.is_present(self, device: Device) -> Bool {
  @has_device(device) and @days_since_removal(device) is none
}

fn Model.is_confirmed(self, device: Device) -> Bool { device is :phone or @has(:confirm(device)) }

fn Model.days_since(self, step: Step) -> Int? {
  @age_of(try @facts.first_where(fact => fact.step == step))
}

fn Model.age_of_vouch(self, device: Device, voucher: Device) -> Int? {
  @days_since(:add(device, voucher)) else @days_since(:vouch(device, voucher))
}

fn Model.accepts(self, step: Step) -> Bool {
  match step {
    :add(device, voucher) =>
      not @has_device(device) and @is_present(voucher else return not @has_device(device))
    :vouch(device, voucher) => device != voucher
      and @is_present(device)
      and @is_present(voucher)
      and @age_of_vouch(device, voucher) is none
    :remove(device, _) => @is_present(device)
    :confirm(device) =>
      @has_device(device) and not @is_confirmed(device) and not @has(:suspect(device))
    :suspect(device) => @has_device(device) and not @has(step)
    :grant(_) | :deny(_) | :lift(_) => @event(step) is some(event) and @refusal_of(event) is none
    :recover | :protest(..) | :wait(_) | :object | :dispute | :other_account => true
  }
}

// No chain needs more vouches than there are devices.
fn Model.has_settled_chain(self, device: Device, length: Int = 5) -> Bool {
  if length == 0 or @has(:suspect(device)) { return false }
  @is_confirmed(device) or Device.all.any(voucher => {
    @age_of_vouch(device, voucher) is some(age)
      and age >= 7
      and @has_settled_chain(voucher, length - 1)
  })
}

fn Model.rests_on_suspects(self, device: Device, length: Int = 5) -> Bool {
  if length == 0 or @has(:suspect(device)) { return true }
  if @is_confirmed(device) or @has(:add(device, none)) { return false }
  Device.all.all(
    voucher => @age_of_vouch(device, voucher) is none or @rests_on_suspects(voucher, length - 1)
  )
}

fn Model.is_established(self, device: Device) -> Bool {
  @is_present(device) and @has_settled_chain(device)
}

fn Model.was_removed_recently(self, device: Device) -> Bool {
  @days_since_removal(device) is some(days) and days < 30
}

fn Model.may_object(self, device: Device) -> Bool {
  @was_removed_recently(device) and not @rests_on_suspects(device)
}

// No two attempts have the same details.
fn attempt_at(owner: Owner, number: Int) -> Attempt {
  Attempt { contact: "{owner.name}-{number}@example.com", origin: "desk {number} of {owner.name}" }
}

fn Model.details_of(self, number: Int) -> Text {
  attempt = attempt_at(@owner, number)
  "{attempt.contact} {attempt.origin}"
}

fn Model.step_at(self, number: Int) -> Step? { @facts.get(number - 2)?.step }

fn Model.numbers(self) -> List<Int> { List.filled_by(@next_number(), i => i + 1) }

fn Model.attempts(self) -> List<Int> { @numbers().filter(it => @step_at(it) is some(:recover)) }

fn Model.target_of(self, step: Step) -> Int? {
  match step {
    :grant(pick) | :deny(pick) => pick.among(@attempts())
    :lift(pick) => pick.among(@protests.map(it => it.id))
    else => none
  }
}

fn Model.is_lifted(self, id: Int) -> Bool {
  @facts.any(it => it.step is :lift(_) and it.target == id)
}

// What ATTEMPTS says of the attempt with this number.
fn Model.status(self, number: Int) -> Text {
  if @facts.any(it => it.step is :grant(_) and it.target == number) { return "granted" }
  if @facts.any(it => it.step is :deny(_) and it.target == number) { return "denied" }

  holding = @protests
    .filter(it => not @is_lifted(it.id) and not @has(:suspect(it.device)))
    .filter(it => it.event == number or @step_at(it.event) is some(:remove(..)))
    .map(it => " {it.id}:{it.device.name}")
  if not holding.is_empty() { return "held{holding.first_items(10).join("")}" }
  if @age_of(@facts[number - 2]) < 3 { "waiting" } else { "ready" }
}

fn Model.refusal_of(self, ruling: Event) -> Refusal? {
  match ruling {
    :grant(number) | :deny(number) if not @attempts().has(number) => :no_attempt
    :grant(number) | :deny(number) if @status(number)[..] is "granted" | "denied" => :ended
    :grant(number) if @status(number).starts_with("held") => :held
    :grant(number) if @status(number) == "waiting" => :early
    :lift(id) if not @protests.any(it => it.id == id) => :no_objection
    :lift(id) if @is_lifted(id) => :exists
    else => none
  }
}

// The account as that event left it.
fn Model.as_of(self, number: Int) -> Model {
  Model { owner: @owner, facts: copy @facts[..number - 1], today: @facts[number - 2].day }
}

// NOTES.md's rule 3.
fn Model.may_see_details(self, device: Device, attempt: Int) -> Bool {
  @as_of(attempt).is_established(device) and @is_established(device)
}

// The notice of that event that the device would be sent today, with CODE for its code.
fn Model.notice(self, device: Device, number: Int) -> Text? {
  fact = try @facts.get(number - 2)
  then = @as_of(number)
  has_code = (then.is_established(device) or then.may_object(device)) and @may_object(device)
  hears_of_attempts = then.is_present(device) or then.was_removed_recently(device)
  words = match fact.step {
    :recover if then.is_established(device) and @is_established(device) =>
      "recovery full {@details_of(number)}"
    :recover if hears_of_attempts => if has_code { "recovery object CODE" } else { "recovery bare" }
    :remove(removed, _) if removed == device and not has_code => "removal bare"
    :remove(removed, none) if removed == device => "removal object CODE"
    :remove(removed, some(by)) if removed == device => "removal object CODE by {by.name}"
    :grant(_)
      if fact.target is some(attempt)
        and then.is_established(device)
        and @may_see_details(device, attempt) => "granted {attempt} to {@details_of(attempt)}"
    :grant(_) if hears_of_attempts => "granted {try fact.target}"
    :deny(_) if hears_of_attempts => "denied {try fact.target}"
    else => return none
  }

  "NOTICE {number} {day(fact.day)} {words}"
}

fn Model.next_number(self) -> Int { @facts.size + 2 }

fn Model.told(self, device: Device) -> List<Text> {
  List.filled_by(@next_number(), number => number).filter_map(number => @notice(device, number))
}

fn Model.event(self, step: Step) -> Event? {
  match step {
    :add(device, none) => add(device.name, none)
    :add(device, some(voucher)) => add(device.name, voucher.name)
    :vouch(device, voucher) => :vouch(device.name, voucher.name)
    :remove(device, none) => :remove(device.name, none)
    :remove(device, some(remover)) => :remove(device.name, remover.name)
    :confirm(device) => :confirm(device.name)
    :suspect(device) => :suspect(device.name)
    :recover => :recover(attempt_at(@owner, @next_number()))
    :grant(_) => :grant(try @target_of(step))
    :deny(_) => :deny(try @target_of(step))
    :lift(_) => :lift(try @target_of(step))
    :protest(..) | :wait(_) | :object | :dispute | :other_account => none
  }
}

// ## The comparison

type Comparison {
  state: State = State(),
  models: List<Model> = Owner.all.map(owner => Model { owner }),
  codes: Map<(Text, Text, Int), Text> = Map(),  // All that have been sent, by their notice.
  objections: List<Objection> = [],             // Those that the model says were saved.
}

// As in the store, a change that's refused leaves nothing behind.
fn Comparison.change<T>(edit self, f: fn(edit State) -> T fails Refusal) -> T? {
  var draft = copy @state
  result = f(edit draft) catch _ { return none }
  @state = draft
  result
}

fn Comparison.sign_in(self, model: Model, device: Device) -> SignedIn? {
  @state.sign_in(model.owner.name, device.name, key_hash(device.name))
}

fn Comparison.record(edit self, owner: Owner, step: Step) {
  model = copy @models[Int(owner)]
  event = model.event(step) else return
  recorded = @change(state => state.record(owner.name, event, none, day(model.today)))
  expect (recorded is not none) == model.accepts(step)

  reply = recorded else return
  @models[Int(owner)].facts.push(Fact { day: model.today, step, target: model.target_of(step) })
  hearers = Device.all.filter_map(device => {
    "{device.name}={amount_in(try @models[Int(owner)].notice(device, reply.number))}"
  })

  expect reply.number == model.next_number()
  expect reply.audience.map(it => "{it.device}={it.disclosure.name}").sorted() == hearers.sorted()
}

fn amount_in(line: Str) -> Str {
  if line.contains("@example.com") {
    "full"
  } else if line.contains("CODE") {
    "object"
  } else {
    "bare"
  }
}

// Notes the line's code, which has to be its own and never change, and writes CODE in its place.
fn Comparison.without_code(edit self, who: SignedIn, line: Str) -> Text {
  ["NOTICE", number, _, _, "object", code, ..] = line.words().list()[..] else return line
  notice: (Text, Text, Int) = (who.account, who.device, number.to_int() else panic("no number"))
  expect @codes.all((other, other_code) => (other == notice) == (other_code == code))
  @codes[notice] = code
  line.replace(code, "CODE")
}

fn Comparison.told_by_broker(edit self, model: Model, device: Device) -> List<Text> {
  who = @sign_in(model, device) else return []
  var told = List<Text>(), after = 0
  loop {
    page = @state.notices_after(who, after)
    expect @state.has_notice_after(who, after) == not page.is_empty()
    after = page.last()?.number else return told
    for line in @state.lines_for(who, page, day(model.today)) {
      told.push(@without_code(who, line))
    }
  }
}

fn Comparison.object(edit self, model: Model, device: Device, numbers: [Int]) {
  who = @sign_in(model, device) else return
  now = day(model.today)
  for number in numbers {
    code = copy @codes.get((who.account, who.device, number)) else "a-guess"
    other_code = @codes.values().last_where(it => it != code) else "another-guess"
    expect @change(state => state.protest(who, number, :object(Code(other_code)), now)) is none

    is_offered = model.notice(device, number) is some(line) and line.contains("CODE")
    is_accepted = @change(state => state.protest(who, number, :object(Code(code)), now)) is not none
    expect is_accepted == is_offered
    if is_offered { @note_objection(model, device, number) }
  }
}

fn Comparison.dispute(edit self, model: Model, device: Device, numbers: [Int]) {
  who = @sign_in(model, device) else return
  now = day(model.today)
  for number in numbers {
    is_full = model.notice(device, number) is some(line) and line.contains(" full ")
    is_accepted = @change(state => state.protest(who, number, :dispute, now)) is not none
    expect is_accepted == is_full
    if is_full { @note_objection(model, device, number) }
  }
}

fn Comparison.protest(edit self, owner: Owner, device: Device, pick: Pick) {
  model = copy @models[Int(owner)]
  number =
    pick.among(model.numbers().filter(it => model.notice(device, it) is not none)) else return
  @object(model, device, [number])
  @dispute(model, device, [number])
}

fn Comparison.note_objection(edit self, model: Model, device: Device, event: Int) {
  edit protests = @models[Int(model.owner)].protests
  if protests.any(it => it.device == device and it.event == event) { return }

  @objections.push(Objection {
    at: day(model.today),
    account: model.owner.name,
    device: device.name,
    event,
  })

  protests.push(Protest { id: @objections.size, device, event })
}

fn Comparison.listed_attempts(self, model: Model) -> List<Text> {
  var listed = List<Text>(), after = 0
  loop {
    page = @state.attempts_after(model.owner.name, after, day(model.today))
    after = page.last()?.number else return listed
    for it in page { listed.push("{it.number} {it.at} {it.status.describe()}") }
  }
}

// Each is tried on a copy, and the objections include the other account's.
fn Comparison.try_every_ruling(self, model: Model) {
  var rulings = List.filled_by(@objections.size + 2, id => Event.lift(id))
  for number in model.numbers() { rulings.extend([:grant(number), :deny(number)]) }
  for ruling in rulings {
    expect refusal_by(copy @state, model.owner, ruling, day(model.today))
      == model.refusal_of(ruling)
  }
}

fn refusal_by(take state: State, owner: Owner, event: Event, now: Moment) -> Refusal? {
  _ = state.record(owner.name, event, none, now) catch reason { return reason }
  none
}

fn Comparison.listed_objections(self) -> List<Objection> {
  var listed = List<Objection>()
  loop {
    page = @state.objections_after(listed.size)
    if page.is_empty() { return listed }
    for (number, objection) in page {
      listed.push(objection)
      expect number == listed.size
    }
  }
}

fn expect_agreement(steps: [Step]) {
  var both = Comparison {}, owner = Owner.ann
  for it in Owner.all {
    _ = both.state.record(it.name, :open("phone", key_hash("phone")), none, day(0))
  }

  for step in steps {
    match step {
      :wait(wait) => for edit model in both.models { model.today += wait.days }
      :other_account => owner = if owner is :ann { :anna } else { :ann }
      :protest(device, pick) => both.protest(owner, device, pick)
      else => both.record(owner, step)
    }

    for model in copy both.models {
      for device in Device.all {
        expect both.told_by_broker(model, device) == model.told(device)
        if step is :object { both.object(model, device, model.numbers()) }
        if step is :dispute { both.dispute(model, device, model.numbers()) }
      }
    }

    expect both.listed_objections() == both.objections
    for model in both.models {
      expect both.listed_attempts(model)
        == model.attempts().map(it => "{it} {day(model.facts[it - 2].day)} {model.status(it)}")
    }
  }

  for model in both.models { both.try_every_ruling(model) }
}

test "from a new account, devices are told what the model says" (steps: Steps) {
  expect_agreement(steps)
}

test "they agree on more than a page of notices, and of objections" {
  expect_agreement(List.filled(101, Step.recover) + [:remove(:phone, none), :object])
}

// Random steps seldom build a long chain, so this starts with one.
test "from a chain of vouches, devices are told what the model says" (steps: Steps) {
  chain: List<Step> = [
    :add(:laptop, :phone),
    :add(:tablet, :laptop),
    :add(:watch, :tablet),
    :add(:thief, none),
    :wait(:six_days),
    :recover,
  ]
  expect_agreement(chain + steps + [:recover, :object, :dispute])
}

// They seldom remove a device either, so this starts with the same takeover in each account.
test "after a takeover, devices object as the model says" (steps: Steps) {
  takeover: List<Step> = [
    :add(:laptop, :phone),
    :add(:thief, none),
    :recover,
    :remove(:laptop, :thief),
    :remove(:phone, :thief),
    :other_account,
  ]
  expect_agreement(takeover + [:wait(:a_day)] + takeover + steps + [:object])
}

// And they seldom lift a hold, so each account starts with attempts that are held in both ways.
test "attempts are held and ended as the model says" (steps: Steps) {
  protests: List<Step> = [
    :add(:laptop, :phone),
    :add(:tablet, :phone),
    :wait(:a_week),
    :recover,
    :recover,
    :protest(:laptop, :first),
    :remove(:tablet, none),
    :protest(:tablet, :last),
    :recover,
    :other_account,
  ]
  expect_agreement(protests + protests + [:lift(:last), :wait(:two_days)] + steps)
}

// The tablet settles between the two attempts, and the watch joins after both.
test "a grant's details are told as the model says" (steps: Steps) {
  attempts: List<Step> = [
    :add(:laptop, :phone),
    :wait(:a_week),
    :add(:tablet, :laptop),
    :recover,
    :wait(:a_week),
    :recover,
    :add(:watch, :phone),
    :wait(:a_week),
    :other_account,
  ]
  expect_agreement(attempts + attempts + [:grant(:first)] + steps + [:grant(:middle)])
}

// Random steps seldom put the clock back just where it was, so this does.
test "once a wrong clock is put right, all is judged as the model says" (
  while_wrong: Steps,
  was_fast: Bool,
) {
  takeover: List<Step> = [
    :add(:laptop, :phone),
    :wait(:a_week),
    :add(:thief, :phone),
    :remove(:phone, :thief),
    :recover,
  ]
  (error, correction): (Wait, Wait) = if was_fast {
    (:a_year, :a_year_back)
  } else {
    (:a_year_back, :a_year)
  }

  events = while_wrong.filter(step => step is not :wait(_))
  afterward: List<Step> = [:wait(correction), :recover, :object, :dispute, :wait(:six_days)]
  expect_agreement(takeover + [:wait(error), :recover] + events + afterward)
}
