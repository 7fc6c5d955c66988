// The people who use the service, and their roles.
import json { Json }

// The server library knows a role only by its rank. A higher rank doesn't include the lower ones
// here: access.stet lists what each role may do.
pub table Role | rank: Int {
  installer    | 0
  surveyor     | 1
  staff        | 2
  owner        | 3
}

pub Role is Json

pub fn Role.of_rank(rank: Int) -> Role {
  claim result.rank == rank

  match rank {
    0 => :installer
    1 => :surveyor
    2 => :staff
    3 => :owner
    else => panic("sign-in gives only the ranks of roles")
  }
}

// The owner isn't stored. They sign in with the token in the setting OWNER_TOKEN.
pub const owner_id = "owner"

pub type HiredRole = Role where it != :owner, "must be installer, surveyor or staff"

pub type Name = Text
  where not it.is_blank() and it.char_count() <= 100, "must have 1 to 100 characters"

// Someone whose token was revoked has no hash. They're kept, since records still name them.
pub data Person { name: Name, role: HiredRole, token_hash: Text? }

// Whoever is making a request.
pub data Actor { id: Text, role: Role }

// Someone who can be responsible for a size.
pub type Party = shop | person(Text)

// A person's id is 32 hex digits, so it can't be mistaken for the shop's.
pub fn Party.id(self) -> Text {
  match self {
    :shop => "shop"
    :person(id) => id
  }
}

pub fn Party.of_id(id: Str) -> Party {
  if id == Party.shop.id() { :shop } else { :person(id) }
}

// The shop answers for what its staff and its owner do.
pub fn Actor.party(self) -> Party {
  match @role {
    :installer | :surveyor => :person(@id)
    :staff | :owner => :shop
  }
}
