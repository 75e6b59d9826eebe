// What the server saves. Rows are held in memory, and each change is synced to a log on disk before
// the reply is sent. rules.stet has the rules that every change has to follow.
part rules

import time
import server/members
import server/saved_state { Tx }
import server/store
import ./roles { Role }

// A form shows the message that follows each `where`.
pub type UserName = Text
  where not it.is_blank() and it.char_count() <= 100, "Enter a name of up to 100 characters."

pub type Title = Text
  where not it.is_blank() and it.char_count() <= 120, "Enter a title of up to 120 characters."

pub type Side = student | supervisor

// Someone whom a coordinator has let take part. Their address tells apart two who share a name.
pub data Participant { side: Side, email: Text }

pub data Schedule { title: Title, due: time.Date }

pub data Round { schedule: Schedule, closed_at: Moment? = none }

pub type State {
  pub names: store.Table<Text, UserName> = store.Table(),            // by user id
  pub participants: store.Table<Text, Participant> = store.Table(),  // by user id
  pub rounds: store.Table<Int, Round> = store.Table(),               // by number, from 1
}

pub State is store.Tables

pub fn State.side_of(self, user_id: Str) -> Side? {
  claim result == @participants.row(user_id)?.side

  @participants.get(user_id)?.side
}

// This is 0 until the first round has been opened.
pub fn State.latest_round(self) -> Int { @rounds.size() }

pub fn State.is_open(self, round: Int) -> Bool {
  // The rules and the code both call this, so only this claim would notice a mistake in it.
  claim result == (@rounds.row(round) is some(saved) and saved.closed_at is none)

  @rounds.get(round) is some(saved) and saved.closed_at is none
}

pub const database = saved_state.Database<State>.new()

// Users sign in with an email address that they've shown is theirs. Their session is in a cookie.
pub const store_options: saved_state.Options = saved_state.Options {
  members: members.Options {
    token_transport: :cookie,
    names: :confirmed_emails,
    // So that a coordinator who leaves can be removed by another.
    top_role: Role.coordinator.rank(),
  },
}
