// What people are called. Nobody is given a name that another account has.
import error
import unicode
import ./state { State, UserName }

// Only the server's settings add accounts under this name.
pub const admin_name = "Admin"

// Two names are the same if they have the same key, which ignores spaces and the case of A to Z.
pub fn key_of(name: Str) -> Text { unicode.words(name).join("").lower_ascii() }

// Names someone who is joining or being invited. An invitee may keep the name that they have.
pub fn give(edit db: State, member_id: Str, name: UserName) {
  // `State.rules` would hold if every name were refused. This doesn't trust the index.
  spec is_free = key_of(name) != key_of("Admin")
    and every id: Text { not is_called(old db, id, name) }
  claim succeeds == (is_free or is_called(old db, member_id, name))
  claim if succeeds { db.names.row(member_id) == name }

  key = key_of(name)
  is_own = db.names.get(member_id) is some(own) and key_of(own) == key
  is_taken = key == key_of(admin_name) or db.names.count_by(it => it.key, key) > 0
  if is_taken and not is_own {
    fail error.with_field(error.bad_request("That name is taken. Choose another."), "name")
  }

  db.names.put(member_id, name)
}

spec fn is_called(db: State, member_id: Str, name: Str) -> Bool {
  db.names.row(member_id) is some(saved) and key_of(saved) == key_of(name)
}
