// Who is calling, and which rows they may reach. A statement takes each table from one of these
// functions, and the library adds the owner's condition, so a handler can't forget it.

import json { Json }
import keys
import sql { Row }
import server/auth
import server/http { SignedIn, Staff }
import server/tables
import server/verbs

// ## Callers

// In order of rank, since the library knows a role by its number.
pub type Role = student | teacher | admin
pub Role is Json
pub Role is Row

// A teacher, or the admin.
pub type Teacher = verbs.HasRole<Text, 1>

// The first migration adds this account.
const admin_id: Str = "1"

data TokenOwner is Row { id: Int, role: Role }

// The admin's token is a setting. Every other is stored, as its hash.
pub fn sign_in(request: http.SignInRequest, admin_token: keys.Key) -> auth.SignIn<Text> {
  proof = auth.verify_key("ADMIN_TOKEN", request.bearer(), admin_token) catch e {
    return auth.key_unavailable(e)
  }

  if proof is not none {
    return auth.by_proof_lookup(proof, _ => :found(copy admin_id, Int(Role.admin)))
  }

  auth.by_hash(request.bearer(), hash => {
    owner = Accounts.whole().find_by_token<TokenOwner>("token_hash", hash) else return :unknown
    :found("{owner.id}", Int(owner.role))
  })
}

// ## Tables

pub type Accounts {}

Accounts is tables.OfMember {
  name = "account"
  member_column = "id"
}

pub type Exercises {}

Exercises is tables.OfMember {
  name = "exercise"
  member_column = "teacher_id"
}

pub type Paintings {}

Paintings is tables.OfMember {
  name = "painting"
  member_column = "student_id"
  may_cross = ["exercise_id"]
}

pub type Strokes {}

Strokes is tables.OfParent {
  Parent = Paintings
  name = "stroke"
  parent_column = "painting_id"
}

pub fn accounts_for_staff(staff: Staff<Text>) -> sql.Writable<Accounts, sql.Everyone> {
  Accounts.whole().for_staff(staff)
}

pub fn own_exercises(teacher: Teacher) -> sql.Writable<Exercises> {
  Exercises.writable(teacher.caller.owner())
}

// The whole school reads every exercise.
pub fn all_exercises(_reader: SignedIn<Text>) -> sql.Rows<Exercises> {
  Exercises.whole().shared().read_only()
}

pub fn own_paintings(student: SignedIn<Text>) -> sql.Writable<Paintings> {
  tables.any_owner_references<Paintings>()  // A student may paint any teacher's exercise.
  Paintings.writable(student.owner())
}

pub fn own_strokes(
  student: SignedIn<Text>,
  painting_id: Int,
) -> sql.Writable<Strokes, sql.Children> {
  Strokes.under(own_paintings(student).as_parents()).writable().where("painting_id = {painting_id}")
}
