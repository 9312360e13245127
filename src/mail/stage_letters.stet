// The mail that tells heirs when wishes open, and when the estate has been divided. It never has
// any points or shares in it, since families often share a mailbox.
import calls
import json { Json }
import time
import server/backend { Tx }
import server/jobs
import ../access { Viewer }
import ../account
import ../state { Estate, Invitations, State, database }
import ./delivery { Message }
import ./mail_settings

// Anyone can be an executor and list any address, so this keeps the server from sending spam.
const max_invitations_per_day = 200

// The rest is read when it's sent, so that nothing goes to an heir who has been removed meanwhile.
// A reopening's letter has the round that was paused, so that it tells of that pause however late.
pub data Letter { estate_id: Text, heir_id: Text, paused_round: Int? = none }

pub Letter is Json { is_saved = true }

data Letters {}

Letters is jobs.Queue {
  name = "letters"  // Waiting letters are saved under this name.
  Value = Letter
}

pub fn invite_heirs(edit db: State, edit tx: Tx, executor: Viewer) {
  (today, executor_id) = (time.date(tx.now), executor.estate.executor_id)
  earlier = if db.invitations.get(executor_id) is some(sent) and sent.day == today {
    sent.count
  } else {
    0
  }

  count = earlier + executor.heirs(db).size
  if count > max_invitations_per_day {
    fail calls.invalid(
      "You've invited as many heirs as one account can in a day. Try again tomorrow."
    )
  }

  db.invitations.put(executor_id, Invitations { day: today, count })
  round = executor.estate.round
  write_to_heirs(db, edit tx, executor, paused_round: if round > 0 { round } else { none })
}

pub fn write_to_heirs(db: State, edit tx: Tx, executor: Viewer, paused_round: Int? = none) {
  for (heir_id, _) in executor.heirs(db) {
    Letters {}.add(edit tx, executor.estate.executor_id, Letter {
      estate_id: executor.estate_id,
      heir_id,
      paused_round,
    })
  }
}

pub fn send_queued() {
  site_url = mail_settings.site_url() catch _ { return }
  delivery.send_queued(Letters {}, letter => compose(database.state(), site_url, letter))
}

// This is none if the letter is no longer wanted.
pub fn compose(db: State, site_url: Href, letter: Letter) -> Message? {
  estate = try db.estates.get(letter.estate_id)
  heir = try db.heirs.get((letter.estate_id, letter.heir_id))
  corrected = letter.paused_round.map(round => corrected_in(db, letter.estate_id, round))
  (subject, news) = try news_of(estate, account.name_of(db, estate.executor_id), corrected)
  link: Href = "{site_url}/estates/{letter.estate_id}"
  var paragraphs: List<Text> = [news]
  if corrected is some(lists) { paragraphs.push(lists.sentence) }
  paragraphs.extend(["{link}", "Sign in with this address, or create an account with it."])
  Message { name: heir.name, address: heir.address, subject, paragraphs }
}

table Corrected | sentence: Str {
  neither       | "Nothing was corrected in the pause."
  heirs         | "The heirs were corrected in the pause. The estate's overview says how."
  belongings    | "The belongings were corrected in the pause. The estate's overview says how."
  both          | "Both the heirs and the belongings were corrected in the pause. The estate's overview says how."
}

fn corrected_in(db: State, estate_id: Str, round: Int) -> Corrected {
  pause = (Text(estate_id), round)
  match (db.heir_corrections.count_under(pause), db.item_corrections.count_under(pause)) {
    (0, 0) => :neither
    (_, 0) => :heirs
    (0, _) => :belongings
    else => :both
  }
}

// A subject and a paragraph. If wishes have been paused since the letter was queued, it's only sent
// to tell of a correction, which a quick second pause could otherwise keep out of the mail.
fn news_of(estate: Estate, executor_name: Str, corrected: Corrected?) -> (Text, Text)? {
  match estate.stage {
    :preparing if corrected is none | some(:neither) => none
    :preparing => (
      "The lists have been corrected",
      "{executor_name} reopened wishes in {estate.name} after a pause, and has now paused them again.",
    )
    :wishing(due) => (
      if estate.round == 1 {
        "You're invited to make a wish list"
      } else {
        "Please look over your wish list"
      },
      "{executor_name} has listed the belongings in {estate.name}. Please spread your 100 points over them, and save your list by {in_utc(due)}. Nobody else will see your points.",
    )
    :divided(_) => (
      "The belongings have been divided",
      "{executor_name} has closed {estate.name}, and you can now see your share.",
    )
  }
}

// The server doesn't know the reader's time zone.
fn in_utc(at: Moment) -> Text {
  minutes = at.ms().floor_mod(24h.ms()) / 60_000
  "{time.date(at)} at {(minutes / 60).zero_pad(2)}:{(minutes % 60).zero_pad(2)} UTC"
}
