// Sends mail. Each kind of letter has a file beside this one, which queues it and words it.
import error
import smtp
import server/jobs
import server/mail
import ../plain_text { on_one_line }
import ../state { database }
import ./mail_settings { Mailer }

// `name` and `address` are the reader's.
pub data Message { name: Text, address: Text, subject: Text, paragraphs: List<Text> }

// Sends a queue's letters until the server stops. With no mail settings they wait, and account_mail
// logs why. `compose` gives none for a letter that's no longer wanted. Set `never_changes` only if
// every try has the same message, since a mailbox may then hide a repeat.
pub fn send_queued<Q: jobs.Queue>(
  queue: Q,
  compose: concurrent fn(Q.Value) -> Message?,
  never_changes: Bool = false,
) {
  mailer = mail_settings.mailer() catch _ { return }
  queue.run_calls(database, :one_peer, job => {
    message = compose(job.value) else return
    deliver(mailer, message, if never_changes { job.idempotency_key } else { "" })
  })
}

fn deliver(mailer: Mailer, message: Message, key: Str) {
  address = smtp.Address.parse_international(message.address)
    else fail jobs.give_up(error.other("bad address"))

  // Anyone can be an executor, so the names that they chose mustn't add lines of their own.
  body = message.paragraphs.map(paragraph => on_one_line(paragraph)).join("\n\n")
  send(mailer, address, message.subject, "Dear {on_one_line(message.name)},\n\n{body}\n", key: key)
}

// Call this from a job, which is tried again later if it fails.
pub fn send(mailer: Mailer, address: smtp.Address, subject: Str, text: Str, key: Str = "") {
  email = smtp.Mail {
    sender: smtp.Mailbox { name: "", address: mailer.sender },
    to: [smtp.Mailbox { name: "", address }],
    subject,
    text,
  }

  with mail.Transport = mailer.relay { jobs.require_sent(mail.try_send(key, email)) }
}
