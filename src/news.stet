// The mail that tells someone to look at the app. Mail can't be taken back when an acceptance ends,
// so it has only a link, and nothing that anyone wrote.
import error
import json { Json }
import smtp
import server/jobs
import server/mail
import server/saved_state { Tx }
import ./mail_settings
import ./state { database, State }

pub table News | subject: Str {
  asked        | "Someone has asked about your room"
  accepted     | "Your request was accepted"
  declined     | "Your request was declined"
  invited      | "A host has invited you to ask about their room"
}

// A notice that an earlier release queued has no `room_id`.
data Notice { user_id: Text, news: News, room_id: Text? = none }

Notice is Json { is_saved = true }

data Mails {}

Mails is jobs.Queue {
  name = "news"
  Value = Notice
}

// The mail is queued by the change that it tells of, so a crash can't lose it.
pub fn tell(edit tx: Tx, user_id: Str, news: News, room_id: Str) {
  Mails {}.add(edit tx, user_id, Notice { user_id, news, room_id })
}

// Sends the queued mail until the server stops. A member's mails go one at a time, or a decline
// could overtake an acceptance that the relay is slow to take.
pub fn send_all() {
  Mails {}.run_calls(database, :one_peer, send, jobs.Options { max_concurrent_per_owner: 1 })
}

// A mail that the relay puts off is tried again after later ones, when its acceptance may have
// ended.
fn Notice.is_still_true(self, db: State) -> Bool {
  claim if @room_id is some(id) {
    result == (@news is not :accepted or db.requests.row((id, @user_id))?.status == :accepted)
  }

  if @news is not :accepted { return true }
  if @room_id is some(id) { return db.requests.get((id, @user_id))?.status == :accepted }
  db.requests.all_with_key(it => it.seeker, @user_id).values().any(it => it.status is :accepted)
}

fn send(job: jobs.Job<Notice>) {
  claim before mail.try_send(_, _) { last Notice.is_still_true(job.value, _) returned true }

  Notice { user_id, news, .. } = job.value
  member = database.members().get(user_id) else return
  if member.disabled or not job.value.is_still_true(database.state()) { return }
  address =
    smtp.Address.parse_international(member.name) else fail jobs.give_up(error.other("bad address"))

  (mailer, site_url) = (mail_settings.mailer(), mail_settings.site_url())
  link: Href = if news is :invited { site_url } else { "{site_url}/requests" }
  message = smtp.Mail {
    sender: smtp.Mailbox { name: "Rooms Without Dealbreakers", address: mailer.sender },
    to: [smtp.Mailbox { name: "", address }],
    subject: news.subject,
    text: "{news.subject}.\n\n{link}\n",
  }

  with mail.Transport = mailer.relay {
    jobs.require_sent(mail.try_send(job.idempotency_key, message))
  }
}
