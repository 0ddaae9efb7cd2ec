// Who may see and do what. The table of leaks is private, so queries and mutations get their rows
// from these functions, and don't test the caller themselves.
part of state

pub type Action = open_leak

// Returns why someone in this role may not do `action`, or none if they may.
table refusal(role: Role, action: Action) -> Str? {
  :crew | :open_leak => "Only a supervisor can open a leak."
  _     | _          => none
}

fn permit(tx: saved_state.Tx, action: Action) {
  if refusal(roles.with_rank(tx.role), action) is some(reason) { fail calls.forbidden(reason) }
}

// Everyone who is signed in may see every leak, so a User is all that it takes to read them.
pub fn State.open_leaks(self, _user: User) -> List<(Text, Leak)> { @leaks.all().to_list() }

pub fn State.add_leak(edit self, edit tx: saved_state.Tx, take opened: Leak) -> Text {
  permit(tx, :open_leak)
  id = tx.new_id()
  @leaks.insert(id, opened)
  id
}
