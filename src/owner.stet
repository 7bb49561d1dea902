// The desk has one active owner, whom the setting OWNER_EMAIL names.
import settings
import server/account
import server/members { Member, PasswordHash }
import server/rules
import server/saved_state { Tx }
import ./access { Role }
import ./state { database }

// Call this before the desk answers any request. It's one change, so a failure changes nothing.
pub fn install() {
  setting = settings.text("OWNER_EMAIL") else return
  address = Str(setting).trim()  // as at sign-in
  if database.members().by_name(address) is some(member) {
    if member.role != Role.owner.rank {
      fail settings.invalid("OWNER_EMAIL", "it names an administrator or a reviewer")
    }

    return database.change(rules.no_caller(), (_, tx) => hand_over(edit tx, member))
  }

  if not account.is_email(address) {
    fail settings.invalid("OWNER_EMAIL", "it isn't an email address")
  }

  password = first_password()
  database.change(rules.no_caller(), (_, tx) => hand_over(edit tx, add(edit tx, address, password)))
}

fn first_password() -> PasswordHash {
  // Unlike `hash_password`, this says what's wrong with the setting, such as a stray line break.
  _ = account.hash_env_password("OWNER_PASSWORD", account.PasswordRules {})
  password = settings.secret("OWNER_PASSWORD") else panic("it was just checked")
  members.hash_password(password.expose(), database)
}

inline fn add(edit tx: Tx, address: Str, password: PasswordHash) -> Member {
  added = members.add_account(edit tx, address, password, database).to_member()
  members.confirm_address(edit tx, added.id, added.name, members.allowed_by_app(), database)
  members.set_role(edit tx, added.id, Role.owner.rank, members.allowed_by_app(), database)
  added
}

inline fn hand_over(edit tx: Tx, owner: Member) {
  tx.allow_when_full()  // so that a desk that's full of proposals can still be handed over
  if owner.disabled {
    members.enable(edit tx, owner.id, members.allowed_by_app(), database)
  }

  shut_out_other_owners(edit tx, tx.members.list().items, owner.id)
}

inline fn shut_out_other_owners(edit tx: Tx, people: [Member], owner_id: Str) {
  // No other owner is left active.
  claim if succeeds {
    every member in people {
      if member.role == Role.owner.rank and member.id != owner_id and not member.disabled {
        members.disable(id: member.id) returned _
      }
    }
  }

  // Nobody else is shut out.
  claim before members.disable(_, id, _, _) {
    id != owner_id and any member in people { member.id == id and member.role == Role.owner.rank }
  }

  for member in people {
    if member.role == Role.owner.rank and member.id != owner_id and not member.disabled {
      members.disable(edit tx, member.id, members.allowed_by_app(), database)
    }
  }
}
