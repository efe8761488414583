// Proves that writing, changing or removing a note makes no difference to the reply or the refusal
// that's sent to someone who may not read it. Nothing calls this code. Add a function for each new
// export that opens a note.
import calls { Edit }
import server/backend { Now, User }
import server/private_rows { Private }
import ./access
import ./model/note { Note, NoteText }
import ./notes
import ./state { State }

pub data Rewrite { sheet_id: Text, farmer_id: Text, note: Private<Note>? }

fn Rewrite.apply(self, edit db: State) {
  key = (@sheet_id, @farmer_id)
  if @note is some(note) { db.notes.put(key, note) } else { db.notes.remove(key) }
}

spec fn Rewrite.is_shown_to(self, db: State, user: User, now: Moment) -> Bool {
  access.may_read_note(db, user.id, @sheet_id, @farmer_id, now)
}

type Outcome<T, E> = replied(T) | refused(E)

fn outcome<T, E>(call: fn() -> T fails E) -> Outcome<T, E> {
  :replied(call() catch refusal { return :refused(refusal) })
}

pub fn reading_tells_nothing(
  edit db: State,
  user: User,
  now: Now,
  rewrite: Rewrite,
  sheet_id: Text,
  farmer_id: Text,
) -> ProofOnly<Bool> fails nothing {
  claim result

  spec is_shown = rewrite.is_shown_to(db, user, now)
  before = outcome(() => notes.read(user, db, now, sheet_id, farmer_id))
  rewrite.apply(edit db)
  after = outcome(() => notes.read(user, db, now, sheet_id, farmer_id))
  proof_only(is_shown or identical(before, after))
}

pub fn copying_tells_nothing(
  edit db: State,
  user: User,
  now: Now,
  rewrite: Rewrite,
  sheet_id: Text,
) -> ProofOnly<Bool> fails nothing {
  claim result

  before = outcome(() => notes.from_last_time(user, db, now, sheet_id))
  rewrite.apply(edit db)
  after = outcome(() => notes.from_last_time(user, db, now, sheet_id))
  proof_only(rewrite.farmer_id == user.id or identical(before, after))
}

pub fn saving_tells_nothing(
  edit db: State,
  user: User,
  now: Now,
  rewrite: Rewrite,
  sheet_id: Text,
  change: Edit<NoteText>,
) -> ProofOnly<Bool> fails nothing {
  claim result

  var unchanged = copy db

  // allow(lost-edit): Only the two replies are compared.
  before = outcome(() => notes.save(user, edit unchanged, now, sheet_id, change))
  rewrite.apply(edit db)
  after = outcome(() => notes.save(user, edit db, now, sheet_id, change))
  proof_only(rewrite.farmer_id == user.id or identical(before, after))
}
