// Who may see and do what. The table of leaks is private, so queries and mutations get their rows
// from these functions, and don't test the caller themselves.
part of state

pub type Action =
  | open_leak
  | edit_leak
  | close_leak
  | record_reading
  | set_aside
  | record_test
  | set_test_aside
  | approve_or_withdraw
  | lift_hold
  | report_dig

// The page is sent its old name, since a new one would put every open page out of date.
pub Action is Json { approve_or_withdraw as "approve" }

// Returns why someone in this role may not do `action`, or none if they may.
table refusal(role: Role, action: Action) -> Str? {
  :crew | :open_leak           => "Only a supervisor can open a leak."
  :crew | :edit_leak           => "Only a supervisor can change a leak's pipe or settings."
  :crew | :close_leak          => "Only a supervisor can close a leak or reopen one."
  :crew | :set_aside           => "Only a supervisor can set a reading aside or bring it back."
  :crew | :set_test_aside      => "Only a supervisor can set a tap test aside or bring it back."
  :crew | :approve_or_withdraw => "Only a supervisor can approve a dig or withdraw one."
  :crew | :lift_hold           => "Only a supervisor can lift a hold."
  _     | _                    => none
}

// The page offers only these, so it doesn't test roles itself.
pub fn allowed(user: User) -> List<Action> {
  Action.all.filter(action => refusal(roles.with_rank(user.role), action) is none)
}

fn check_allowed(tx: saved_state.Tx, action: Action) {
  if refusal(roles.with_rank(tx.role), action) is some(reason) { fail calls.forbidden(reason) }
}

// ## Reading
// Everyone who is signed in may see every leak, so a User is all that it takes.

pub fn State.leak(self, _user: User, id: Str) -> Leak { @find_leak(id) }

pub fn State.open_leaks(self, _user: User) -> List<(Text, Leak)> {
  @leaks.all_by(it => it.open).to_list()
}

pub fn State.closed_leaks(self, _user: User) -> List<(Text, Leak)> {
  @leaks.all().to_list().filter(((_, saved)) => saved.is_closed)
}

fn State.find_leak(self, id: Str) -> Leak {
  @leaks.get(id) else fail calls.not_found("There's no such leak.")
}

// ## Changing

pub fn stamp(tx: saved_state.Tx) -> Stamp { Stamp { by: tx.user_id, at: tx.now } }

pub fn State.add_leak(edit self, edit tx: saved_state.Tx, pipe: Pipe, settings: Settings) -> Text {
  check_allowed(tx, :open_leak)
  opened = Leak(pipe, settings, stamp(tx))
  id = tx.new_id()
  @leaks.insert(id, opened)
  id
}

// Returns the leak if the caller may do `action` to it. Save it afterward with `put_leak`.
pub fn State.leak_to_change(self, tx: saved_state.Tx, id: Str, action: Action) -> Leak {
  check_allowed(tx, action)
  @find_leak(id)
}

// The same for a decision, which is refused if the leak has changed since the caller looked at it.
pub fn State.leak_as_seen(self, tx: saved_state.Tx, seen: Seen<Version>, action: Action) -> Leak {
  claim if succeeds {
    @leaks.row(seen.value.leak_id) == result and result.history.size == seen.value.revision
  }

  id = seen.value.leak_id
  saved = @leak_to_change(tx, id, action)
  seen.check_unchanged(
    Version { leak_id: id, revision: saved.revision() },
    "This leak has changed since you looked. Check its readings, and then decide again.",
  )

  saved
}

pub fn State.put_leak(edit self, id: Str, take changed: Leak) { @leaks.put(id, changed) }

// ## For claims, which can't see the private table

pub spec fn State.saved(self, id: Str) -> Leak? { @leaks.row(id) }

// Returns none unless the leak is at the revision that the request names.
pub spec fn State.saved_as(self, seen: Seen<Version>) -> Leak? {
  found = try @leaks.row(seen.value.leak_id)
  if found.history.size == seen.value.revision { found } else { none }
}

pub spec fn by_supervisor(tx: saved_state.Tx) -> Bool { tx.role >= Role.supervisor.rank() }

pub spec fn State.keeps_other_leaks(self, before: State, id: Str) -> Bool {
  @leaks.differs_only_at(before.leaks, id)
}

// This leak's history has gained this event, and no other leak has changed. `State.rules` ties an
// entry to its change, so that says all that happened.
pub spec fn State.only_adds(self, before: State, id: Str, event: Event) -> Bool {
  before.saved(id) is some(was)
    and @saved(id) is some(now)
    and now.history.get(was.history.size)?.event == event
    and @keeps_other_leaks(before, id)
}
